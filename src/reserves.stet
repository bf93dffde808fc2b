// Decides how much of a claim's money can be paid now, and how much has to wait for a dispute.
import ./books { Entry }
import ./estate { Claim }
import ./money { Amount, Money, fraction }

// Money that's set aside for a claim.
pub data Allotment { paid: Amount, reserved: Amount }

pub fn Allotment.total(self) -> Amount { @paid + @reserved }

// What a claim is owed after set-off, and how much of that its collateral covers.
pub data Standing { owed: Amount, covered: Amount } where covered <= owed

// What one claim gets, with every figure worked out as if all disputed amounts were upheld.
pub data ClaimLine {
  id: Text,
  creditor: Size,  // a position in the distribution's `creditors`
  rank: Size,      // a position in its `classes`
  claimed: Amount,
  disputed: Amount,
  set_off: Amount,        // canceled by the creditor's debt to the company
  certain: Amount,        // what's still owed after set-off if every dispute fails
  collateral: Allotment,  // from the assets that secure it
  dividend: Allotment,    // from the general funds
}

// `upheld` and `rejected` are the claim's standing if every disputed amount is, or isn't, allowed.
pub fn ClaimLine.new(
  entered: Claim,
  entry: Entry,
  upheld: Standing,
  rejected: Standing,
  dividend: Amount,
) -> ClaimLine {
  require upheld.owed <= entered.amount and dividend <= upheld.owed - upheld.covered

  // Nothing is paid on an amount that may not be owed.
  claim result.collateral.paid + result.dividend.paid <= rejected.owed

  // Collateral goes to the certain part first. A dividend is at one rate on both parts.
  certain = min(upheld.owed, rejected.owed)
  from_collateral = min(upheld.covered, rejected.covered)
  certain_shortfall = max(Money(certain) - upheld.covered, 0)
  from_dividend = fraction(dividend, certain_shortfall, upheld.owed - upheld.covered)
  ClaimLine {
    id: entered.id,
    creditor: entry.creditor,
    rank: entry.rank,
    claimed: entered.amount,
    disputed: entered.disputed,
    set_off: entered.amount - upheld.owed,
    certain,
    collateral: Allotment { paid: from_collateral, reserved: upheld.covered - from_collateral },
    dividend: Allotment { paid: from_dividend, reserved: dividend - from_dividend },
  }
}

// What the claim asks of its class.
pub fn ClaimLine.unsecured(self) -> Amount { @claimed - @set_off - @collateral.total() }

pub fn ClaimLine.paid(self) -> Amount { @collateral.paid + @dividend.paid }
pub fn ClaimLine.reserved(self) -> Amount { @collateral.reserved + @dividend.reserved }
