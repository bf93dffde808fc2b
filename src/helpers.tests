// What several files of tests use to enter an estate, and to read its distribution.
import json
import ./distribution { distribute }
import ./estate { Agreement, Asset, Claim, Declared, Estate, Name, Sent }
import ./money { Amount, Rate }
import ./output { Distribution }

const bakery_json: [u8] = embed "../examples/bakery.json"

pub fn bakery() -> Estate { json.decode<Estate>(bakery_json) }

pub fn cash(proceeds: Amount) -> Asset { Asset { name: "Cash", proceeds } }

// A claim that has its creditor's name as its id.
pub fn owed_to(creditor: Str, amount: Amount, class: Str = "ordinary") -> Claim {
  Claim { id: creditor, creditor, amount, class }
}

pub fn sent_to(creditor: Str, amount: Amount) -> Sent { Sent { creditor: some(creditor), amount } }

pub fn behind(creditor: Str, stands_behind: Str) -> Agreement {
  Agreement { creditor, stands_behind }
}

pub fn declaring(entered: Estate, rate: Rate, class: Str = "ordinary") -> Estate {
  Estate { ..entered, declared: Declared { class, cents_on_the_dollar: rate } }
}

// The same estate, once the payments of this distribution have been entered.
pub fn after_paying(entered: Estate, found: Distribution) -> Estate {
  to_costs = found.costs.map(line => Sent { cost: Name(line.name), amount: line.paid })
  to_creditors = found.creditors.map(line => sent_to(line.name, line.paid))
  to_company = Sent { company: entered.company, amount: found.surplus }
  Estate { ..entered, sent: entered.sent + to_costs + to_creditors + [to_company] }
}

pub fn paid_out(entered: Estate) -> Estate { after_paying(entered, distribute(entered)) }

// Each of these three lists the costs, and then the creditors.
pub fn payments_in(found: Distribution) -> List<Amount> {
  found.costs.map(line => line.paid) + found.creditors.map(line => line.paid)
}

pub fn reserves_in(found: Distribution) -> List<Amount> {
  found.costs.map(line => line.reserved) + found.creditors.map(line => line.reserved)
}

pub fn ahead_in(found: Distribution) -> List<Amount> {
  found.costs.map(line => line.ahead) + found.creditors.map(line => line.ahead)
}
