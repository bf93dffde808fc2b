// What `distribute` returns. These fields are also the JSON, so a new one needs a default.
import json { Json }
import ./collateral { Pledge }
import ./estate { Declared }
import ./money { Amount, Money }
import ./payees { Balance }
import ./reserves { ClaimLine }
import ./subordination { Handover }

pub data Distribution {
  company: Text,
  proceeds: Amount,
  assets: List<AssetLine>,
  pledges: List<Pledge>,      // with positions in `assets` and `claims`
  costs: List<CostLine>,      // those that fall on the general funds
  secured: ClassLine,         // the secured claims, and what they get from collateral
  classes: List<ClassLine>,   // highest first
  claims: List<ClaimLine>,    // in the estate's order
  handovers: List<Handover>,  // under agreements, with positions in `creditors`
  creditors: List<CreditorLine>,
  surplus: Amount,  // what's still to go to the company once every cost and claim is met

  // A distribution that was saved without these opens.
  declared: Declared? = none,   // as it was entered
  kept_back: Amount = 0,        // if so, the general funds that nobody gets, and there's no surplus
  sent_to_company: Amount = 0,  // what it has already had of its surplus
}

pub Distribution is Json

// The last three add up to the proceeds.
pub data AssetLine {
  name: Text,
  proceeds: Amount,
  sale_costs: Amount,
  to_secured: Amount,
  to_general_funds: Amount,
}

pub data CostLine {
  name: Text,
  amount: Amount,
  paid: Amount,  // what the liquidator sends now

  // A distribution that was saved without these opens.
  reserved: Amount = 0,  // what he holds for it, while it waits for collateral that's in doubt
  sent: Amount = 0,      // what he has already sent
  ahead: Amount = 0,     // how much more that is than the cost's share
}

// With this, a rule can speak of a cost's line in the same terms as of a creditor's.
internal spec fn CostLine.balance(self) -> Balance {
  Balance { owed: @amount, sent: @sent, paid: @paid, reserved: @reserved, ahead: @ahead }
}

pub type CentsOnTheDollar = Decimal(2)

pub data ClassLine {
  name: Text,
  owed: Amount,
  paid: Amount,
  reserved: Amount,
  cents_on_the_dollar: CentsOnTheDollar?,  // paid or reserved, or none if the class is owed nothing
}

pub data CreditorLine {
  name: Text,
  claimed: Amount,
  set_off: Amount,
  paid: Amount,        // what the liquidator sends now
  reserved: Amount,    // what he holds for this creditor until the disputes are decided
  still_owes: Amount,  // the rest of its debt to the company, which is yet to be collected

  // A distribution that was saved without these opens.
  may_also_owe: Amount = 0,  // how much more it owes if every dispute fails
  sent: Amount = 0,          // what it has already had
  ahead: Amount = 0,         // how much more that is than its share
}

// Its claims after set-off.
pub fn CreditorLine.owed(self) -> Amount { @claimed - @set_off }

// What the distribution gives this creditor in all, whether that was sent, is paid now or is
// reserved.
pub fn CreditorLine.whole_share(self) -> Amount { @sent + @paid + @reserved - @ahead }

internal spec fn CreditorLine.balance(self) -> Balance {
  Balance {
    owed: max(Money(@claimed) - @set_off, 0),
    sent: @sent,
    paid: @paid,
    reserved: @reserved,
    ahead: @ahead,
  }
}
