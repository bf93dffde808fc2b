// Pays the general funds down the ranking of classes.
import ./money { Amount, Money, Rate, at_one_rate, at_rate, cents_at, is_share, pro_rata, total }

// What one claim asks of the general funds. Rank 0 is the highest.
pub data Demand { rank: Size, amount: Amount }

pub data Dividends { shares: List<Amount>, left: Amount }

// In cents, what one class is owed.
pub spec fn owed_in(rank: Int, demands: [Demand]) -> Int {
  demands.sum(demand => if demand.rank == rank { demand.amount.units } else { 0 })
}

// And what the classes above it are.
pub spec fn owed_above(rank: Int, demands: [Demand]) -> Int {
  demands.sum(demand => if demand.rank < rank { demand.amount.units } else { 0 })
}

// Whether each demand has its share of what the classes above it leave.
pub spec fn are_shares_of(fund: Int, demands: [Demand], shares: [Amount]) -> Bool {
  shares.size == demands.size and every i, demand in demands {
    is_share(
      shares[i].units,
      max(fund - owed_above(demand.rank, demands), 0),
      demand.amount.units,
      owed_in(demand.rank, demands),
    )
  }
}

// Whether nothing goes to a lower rank, and nothing is left over, while a demand is short.
pub spec fn are_in_rank_order(demands: [Demand], shares: [Amount], left: Amount) -> Bool {
  shares.size == demands.size and every i in 0..demands.size {
    if shares[i] < demands[i].amount {
      left == 0 and every j in 0..demands.size {
        if demands[j].rank > demands[i].rank { shares[j] == 0 }
      }
    }
  }
}

pub spec fn are_at_one_rate(demands: [Demand], shares: [Amount]) -> Bool {
  shares.size == demands.size and every i in 0..demands.size {
    every j in 0..demands.size {
      if demands[i].rank == demands[j].rank {
        at_one_rate(
          shares[i].units,
          demands[i].amount.units,
          shares[j].units,
          demands[j].amount.units,
        )
      }
    }
  }
}

pub fn pay_by_rank(fund: Amount, demands: [Demand], rank_count: Size) -> Dividends {
  require demands.all(demand => demand.rank < rank_count)
  claim result.shares.size == demands.size
  claim total(result.shares) + result.left.units == fund.units
  claim every i in 0..demands.size { result.shares[i] <= demands[i].amount }
  claim are_shares_of(fund.units, demands, result.shares)
  claim result.left.units == max(fund.units - demands.sum(demand => demand.amount.units), 0)
  claim are_in_rank_order(demands, result.shares, result.left)
  claim are_at_one_rate(demands, result.shares)

  var shares = List.filled(demands.size, Amount(0)), left = fund
  for rank in 0..rank_count {
    invariant every i in 0..demands.size {
      if demands[i].rank >= rank { shares[i] == 0 }
    }

    invariant every i in 0..demands.size {
      if demands[i].rank < rank and shares[i] < demands[i].amount {
        left == 0 and every j in 0..demands.size {
          if demands[j].rank > demands[i].rank { shares[j] == 0 }
        }
      }
    }

    invariant left.units == max(fund.units - owed_above(rank, demands), 0)
    invariant every i, demand in demands {
      if demand.rank < rank {
        is_share(
          shares[i].units,
          max(fund.units - owed_above(demand.rank, demands), 0),
          demand.amount.units,
          owed_in(demand.rank, demands),
        )
      }
    }

    prove owed_above(rank + 1, demands) == owed_above(rank, demands) + owed_in(rank, demands)
    in_class = demands.map(demand => if demand.rank == rank { demand.amount } else { Amount(0) })
    prove total(in_class) == owed_in(rank, demands)
    class_shares = pro_rata(left, in_class)
    left -= class_shares.sum(share => share)
    shares = added(shares, class_shares)
  }

  Dividends { shares, left }
}

// The most that one class may get.
pub data Limit { rank: Size, rate: Rate }

// In cents, the most that all the classes may get between them.
pub spec fn Limit.most_for(self, demands: [Demand]) -> Int {
  owed = owed_in(@rank, demands)
  if cents_at(owed, @rate) < owed {
    owed_above(@rank, demands) + cents_at(owed, @rate)
  } else {
    demands.sum(demand => demand.amount.units)
  }
}

// The part of a fund that no class may have. Once it's taken off, `pay_by_rank` keeps to the limit.
pub fn beyond_limit(fund: Amount, demands: [Demand], limit: Limit) -> Amount {
  claim result.units == max(fund.units - limit.most_for(demands), 0)

  above = demands.sum(demand => if demand.rank < limit.rank { demand.amount } else { Amount(0) })
  owed = demands.sum(demand => if demand.rank == limit.rank { demand.amount } else { Amount(0) })
  allowed = at_rate(owed, limit.rate)

  // While the limit leaves its class short, no lower class may have anything.
  most = if allowed < owed { above + allowed } else { demands.sum(demand => demand.amount) }
  max(Money(fund) - most, 0)
}

fn added(a: [Amount], b: [Amount]) -> List<Amount> {
  require a.size == b.size
  claim result.size == a.size and every i in 0..a.size { result[i] == a[i] + b[i] }
  claim total(result) == total(a) + total(b)

  var sums = List<Amount>()
  for at, amount in a { sums.push(amount + b[at]) }
  sums
}
