// Decides how much of a claim's money can be paid now, and how much has to wait for a dispute.
import ./books { Books, Entry }
import ./collateral { Cover }
import ./estate { Claim, Estate }
import ./money { Amount, Money, fraction, is_fraction, total }

// Money that's set aside for a claim.
pub data Allotment { paid: Amount, reserved: Amount }

pub fn Allotment.total(self) -> Amount { @paid + @reserved }

// Where a claim stands after set-off and collateral.
data Standing {
  owed: Amount,     // if every dispute is upheld
  covered: Amount,  // how much of that its collateral covers
  certain: Amount,  // what it's owed however the disputes end
  assured: Amount,  // what its collateral covers however they end
  at_risk: Amount,  // how much of its collateral they could send to other claims
} where assured <= covered <= owed and assured <= certain <= owed and at_risk <= covered - assured

// What one claim gets, with every figure worked out as if all disputed amounts were upheld.
pub data ClaimLine {
  id: Text,
  creditor: Size,  // a position in the distribution's `creditors`
  rank: Size,      // a position in its `classes`
  claimed: Amount,
  disputed: Amount,
  set_off: Amount,        // canceled by the creditor's debt to the company
  certain: Amount,        // what's still owed after set-off if every dispute fails
  collateral: Allotment,  // from the assets that secure it
  at_risk: Amount,        // how much of that a dispute could take away while it's still owed
  dividend: Allotment,    // from the general funds
}

// Makes each claim's line. Only what would be due however the disputes end is paid now.
pub fn claim_lines(
  estate: Estate,
  opened: Books,
  cover: Cover,
  certain: [Amount],
  dividends: [Amount],
) -> List<ClaimLine> {
  spec count = estate.claims.size
  proved require opened.entries.size == count and cover.owed.size == count
  proved require certain.size == count and dividends.size == count
  proved require every at, owed in cover.owed {
    certain[at] <= owed <= estate.claims[at].amount and dividends[at] <= cover.shortfalls[at]
  }

  claim result.size == count and every at, line in result {
    line.id == estate.claims[at].id
      and line.claimed == estate.claims[at].amount
      and line.disputed == estate.claims[at].disputed
      and line.creditor == opened.entries[at].creditor
      and line.rank == opened.entries[at].rank
      and line.set_off.units == line.claimed.units - cover.owed[at].units
      and line.certain == certain[at]
      and line.collateral.paid.units + line.collateral.reserved.units
        == cover.owed[at].units - cover.shortfalls[at].units
      and line.dividend.paid.units + line.dividend.reserved.units == dividends[at].units
      and line.collateral.paid.units + line.dividend.paid.units <= line.certain.units
  }

  claim every line in result { line.splits_dividend() }
  claim result.sum(line => line.allotted())
    == total(cover.owed) - total(cover.shortfalls) + total(dividends)
  claim result.sum(line => line.dividend.paid.units + line.dividend.reserved.units)
    == total(dividends)
  claim if certain == cover.owed { are_final(result) }

  assurances = cover.assurances(certain)

  // So the check on a Standing can't fail.
  prove every at, owed in cover.owed {
    assurances[at].assured.units + assurances[at].at_risk.units
        <= owed.units - cover.shortfalls[at].units
      and assurances[at].assured <= certain[at] <= owed
  }

  List.filled_by(estate.claims.size, at => {
    standing = Standing {
      owed: cover.owed[at],
      certain: certain[at],
      covered: cover.covered(at),
      assured: assurances[at].assured,
      at_risk: assurances[at].at_risk,
    }

    ClaimLine.new(estate.claims[at], opened.entries[at], standing, dividends[at])
  })
}

fn ClaimLine.new(entered: Claim, entry: Entry, standing: Standing, dividend: Amount) -> ClaimLine {
  require standing.owed <= entered.amount and dividend <= standing.owed - standing.covered

  proved require standing.owed <= entered.amount
    and dividend.units <= standing.owed.units - standing.covered.units

  // Nothing is paid on an amount that may not be owed.
  claim result.collateral.paid + result.dividend.paid <= standing.certain

  claim result.splits_dividend()
  claim if standing.certain == standing.owed { result.dividend.reserved == 0 }

  ClaimLine {
    id: entered.id,
    creditor: entry.creditor,
    rank: entry.rank,
    claimed: entered.amount,
    disputed: entered.disputed,
    set_off: entered.amount - standing.owed,
    certain: standing.certain,
    collateral: Allotment { paid: standing.assured, reserved: standing.covered - standing.assured },
    at_risk: standing.at_risk,
    dividend: split(dividend, standing.owed, standing.certain, standing.covered),
  }
}

// The same claim, if its class got more or less.
pub fn ClaimLine.with_dividend(self, dividend: Amount) -> ClaimLine {
  proved require @is_within_claim()
  claim result.is_within_claim()

  ClaimLine {
    ..self,
    dividend: split(dividend, @claimed - @set_off, @certain, @collateral.total()),
  }
}

// Collateral goes to the certain part first. A dividend is at one rate on both parts.
fn split(dividend: Amount, owed: Amount, certain: Amount, covered: Amount) -> Allotment {
  paid = fraction(dividend, max(Money(certain) - covered, 0), owed - covered)
  Allotment { paid, reserved: dividend - paid }
}

// In cents, all that the claim gets, now or later, apart from set-off.
pub spec fn ClaimLine.allotted(self) -> Int {
  @collateral.paid.units
    + @collateral.reserved.units
    + @dividend.paid.units
    + @dividend.reserved.units
}

// In cents, what's left of it after set-off and collateral.
pub spec fn ClaimLine.shortfall(self) -> Int {
  @claimed.units - @set_off.units - @collateral.paid.units - @collateral.reserved.units
}

// Whether all that it's owed is certain, and nothing is reserved for it.
pub spec fn ClaimLine.is_final(self) -> Bool {
  @certain.units == @claimed.units - @set_off.units
    and @collateral.reserved == 0
    and @dividend.reserved == 0
}

pub spec fn are_final(claims: [ClaimLine]) -> Bool {
  every line in claims { line.is_final() }
}

// Whether it gets no more than it's owed, and no more now than is certain.
pub spec fn ClaimLine.is_within_claim(self) -> Bool {
  @set_off.units + @allotted() <= @claimed.units
    and @collateral.paid.units + @dividend.paid.units <= @certain.units
}

// Whether it's paid the dividend on the certain part of its shortfall, rounded down, and no more.
pub spec fn ClaimLine.splits_dividend(self) -> Bool {
  opaque
  is_fraction(
    @dividend.paid.units,
    @dividend.paid.units + @dividend.reserved.units,
    max(@certain.units - @collateral.paid.units - @collateral.reserved.units, 0),
    @shortfall(),
  )
}

// Whether a dispute bears on what it's owed.
pub fn ClaimLine.is_in_doubt(self) -> Bool { @certain < @claimed - @set_off }

// What the claim asks of its class.
pub fn ClaimLine.unsecured(self) -> Amount { @claimed - @set_off - @collateral.total() }

pub fn ClaimLine.paid(self) -> Amount { @collateral.paid + @dividend.paid }
pub fn ClaimLine.reserved(self) -> Amount { @collateral.reserved + @dividend.reserved }
