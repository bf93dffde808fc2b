// The library's entry point: `distribute` works out who gets what from an estate.
import json { Json }
import ./books { Books }
import ./estate { Estate }
import ./money { Amount, pro_rata }
import ./set_off
import ./waterfall { Demand }

pub data Distribution {
  company: Text,
  proceeds: Amount,
  costs: List<CostLine>,
  classes: List<ClassLine>,  // highest first
  claims: List<ClaimLine>,   // in the estate's order
  creditors: List<CreditorLine>,
  surplus: Amount,  // what's paid back to the company once every cost and claim is met
}

pub Distribution is Json

pub data CostLine { name: Text, amount: Amount, paid: Amount }

pub type CentsOnTheDollar = Decimal(2)

pub data ClassLine {
  name: Text,
  owed: Amount,
  paid: Amount,
  cents_on_the_dollar: CentsOnTheDollar?,  // none if the class is owed nothing
}

pub data ClaimLine {
  id: Text,
  creditor: Size,  // a position in `creditors`
  rank: Size,      // a position in `classes`
  claimed: Amount,
  set_off: Amount,   // canceled by the creditor's debt to the company
  dividend: Amount,  // from the general funds
}

// All of one creditor's claims together. `paid` is what the liquidator sends.
pub data CreditorLine {
  name: Text,
  claimed: Amount = 0,
  set_off: Amount = 0,
  paid: Amount = 0,
  still_owes: Amount,  // the rest of its debt to the company, which is yet to be collected
}

// Fails with a `books.Problem` if the estate contradicts itself.
pub fn distribute(estate: Estate) -> Distribution {
  opened = books.open(estate)
  proceeds = estate.assets.sum(asset => asset.proceeds)
  costs = pay_costs(estate, proceeds)

  offsets = set_off.offsets(opened.entries.map(entry => entry.amount), opened.mutual)
  demands = List.filled_by(opened.entries.size, at => Demand {
    rank: opened.entries[at].rank,
    amount: opened.entries[at].amount - offsets[at],
  })

  general_funds = proceeds - costs.sum(cost => cost.paid)
  dividends = waterfall.pay_by_rank(general_funds, demands, estate.ranking.size)

  claims = List.filled_by(opened.entries.size, at => ClaimLine {
    id: estate.claims[at].id,
    creditor: opened.entries[at].creditor,
    rank: opened.entries[at].rank,
    claimed: opened.entries[at].amount,
    set_off: offsets[at],
    dividend: dividends.shares[at],
  })

  Distribution {
    company: estate.company,
    proceeds,
    costs,
    classes: class_lines(estate, claims),
    creditors: creditor_lines(opened, claims),
    claims,
    surplus: dividends.left,
  }
}

fn pay_costs(estate: Estate, fund: Amount) -> List<CostLine> {
  paid = pro_rata(fund, estate.costs.map(cost => cost.amount))
  List.filled_by(paid.size, at => CostLine {
    name: estate.costs[at].name,
    amount: estate.costs[at].amount,
    paid: paid[at],
  })
}

fn class_lines(estate: Estate, claims: [ClaimLine]) -> List<ClassLine> {
  List.filled_by(estate.ranking.size, rank => {
    members = claims.filter(line => line.rank == rank)
    owed = members.sum(line => line.claimed - line.set_off)
    paid = members.sum(line => line.dividend)
    ClassLine { name: estate.ranking[rank], owed, paid, cents_on_the_dollar: rate(paid, owed) }
  })
}

// This rounds down, so that only a class that's met in full shows 100.
fn rate(recovered: Amount, owed: Amount) -> CentsOnTheDollar? {
  CentsOnTheDollar(100).mul_div(recovered.units, owed.units, :down)
}

fn creditor_lines(opened: Books, claims: [ClaimLine]) -> List<CreditorLine> {
  var creditors = List.filled_by(opened.creditors.size, at => CreditorLine {
    name: opened.creditors[at],
    still_owes: opened.mutual[at].debt,
  })

  for line in claims {
    edit creditor = creditors[line.creditor]
    creditor.claimed += line.claimed
    creditor.set_off += line.set_off
    creditor.still_owes -= line.set_off
    creditor.paid += line.dividend
  }

  creditors
}
