// Exact money, and the one way in which a fund that's too small is shared.

pub type Money = Decimal(2)
pub type Amount = Money where it >= 0, "can't be negative"

// In cents on the dollar.
pub type Rate = Decimal(2) where 0 <= it <= 100, "has to be from 0 to 100"

pub fn show(amount: Money) -> Text { amount.text().with_commas() }

// In cents, and exact however large.
pub spec fn total(amounts: [Amount]) -> Int { amounts.sum(amount => amount.units) }

// Shares a fund among demands. Each is met in full if there's enough, and otherwise in proportion.
// Odd cents go to the shares that rounding cut most, and in a tie to the earlier one.
pub fn pro_rata(fund: Amount, demands: [Amount]) -> List<Amount> {
  spec whole = total(demands)
  claim result.size == demands.size
  claim total(result) == min(fund.units, whole)
  claim every i in 0..demands.size { result[i] <= demands[i] }
  claim if fund.units >= whole {
    every i in 0..demands.size { result[i] == demands[i] }
  }

  // Each share is less than a cent from the exact fraction.
  claim if fund.units < whole {
    every i in 0..demands.size {
      -whole < result[i].units * whole - fund.units * demands[i].units < whole
    }
  }

  claim every i in 0..demands.size {
    every j in 0..demands.size {
      at_one_rate(result[i].units, demands[i].units, result[j].units, demands[j].units)
    }
  }

  if demands.sum(demand => demand) <= fund { return copy demands }
  shares = Money(fund).split_by_weights(demands.map(demand => demand.units))
    else panic("demands that exceed a fund aren't all zero")
  shares.map(share => Amount(share))
}

// Of an amount that was recovered on `whole`, returns what belongs to `portion`, rounded down.
pub fn fraction(amount: Amount, portion: Amount, whole: Amount) -> Amount {
  require amount <= whole and portion <= whole
  claim result <= amount and result <= portion
  claim if portion == whole { result == amount }
  claim is_fraction(result.units, amount.units, portion.units, whole.units)

  if whole == 0 { return 0 }
  Money(amount).mul_div(portion.units, whole.units, :down) else never
}

// What a rate comes to on an amount, rounded up.
pub fn at_rate(owed: Amount, rate: Rate) -> Amount {
  claim result.units == cents_at(owed.units, rate) and result <= owed

  Money(owed).mul_div(rate.units, Rate(100).units, :up) else never
}

// The same in cents, of which a rate's units are ten-thousandths.
pub spec fn cents_at(owed: Int, rate: Rate) -> Int { (owed * rate.units + 9_999) / 10_000 }

// Whether a demand gets its due from a fund, when the demands add up to `whole`: all of it if
// there's enough, and otherwise less than a cent from its exact fraction.
pub spec fn is_share(share: Int, fund: Int, demand: Int, whole: Int) -> Bool {
  if fund >= whole { share == demand } else { -whole < share * whole - fund * demand < whole }
}

// Whether `part` is what belongs to `portion` of an amount that was recovered on `whole`.
pub spec fn is_fraction(part: Int, amount: Int, portion: Int, whole: Int) -> Bool {
  opaque
  if whole == 0 { part == 0 } else { part * whole <= amount * portion < (part + 1) * whole }
}

// Whether two recoveries, in cents, could come from one rate if each was rounded by up to a cent.
pub spec fn at_one_rate(a: Int, owed_a: Int, b: Int, owed_b: Int) -> Bool {
  (a - 1) * owed_b <= (b + 1) * owed_a and (b - 1) * owed_a <= (a + 1) * owed_b
}
