// The library's entry point: `distribute` works out who gets what from an estate.
import json { Json }
import ./books { Books }
import ./collateral { Cover, Pledge, Security }
import ./estate { Asset, Estate }
import ./money { Amount, pro_rata }
import ./set_off
import ./waterfall { Demand }

pub data Distribution {
  company: Text,
  proceeds: Amount,
  assets: List<AssetLine>,
  pledges: List<Pledge>,     // with positions in `assets` and `claims`
  costs: List<CostLine>,     // those that fall on the general funds
  secured: ClassLine,        // the secured claims, and what they get from collateral
  classes: List<ClassLine>,  // highest first
  claims: List<ClaimLine>,   // in the estate's order
  creditors: List<CreditorLine>,
  surplus: Amount,  // what's paid back to the company once every cost and claim is met
}

pub Distribution is Json

// The last three add up to the proceeds.
pub data AssetLine {
  name: Text,
  proceeds: Amount,
  sale_costs: Amount,
  to_secured: Amount,
  to_general_funds: Amount,
}

pub data CostLine { name: Text, amount: Amount, paid: Amount }

pub type CentsOnTheDollar = Decimal(2)

pub data ClassLine {
  name: Text,
  owed: Amount,
  paid: Amount,
  cents_on_the_dollar: CentsOnTheDollar?,  // none if the class is owed nothing
}

pub data ClaimLine {
  id: Text,
  creditor: Size,  // a position in `creditors`
  rank: Size,      // a position in `classes`
  claimed: Amount,
  set_off: Amount,     // canceled by the creditor's debt to the company
  collateral: Amount,  // from the assets that secure it
  dividend: Amount,    // from the general funds
}

// What the claim asks of its class.
pub fn ClaimLine.unsecured(self) -> Amount { @claimed - @set_off - @collateral }

// All of one creditor's claims together. `paid` is what the liquidator sends.
pub data CreditorLine {
  name: Text,
  claimed: Amount = 0,
  set_off: Amount = 0,
  paid: Amount = 0,
  still_owes: Amount,  // the rest of its debt to the company, which is yet to be collected
}

// Fails with a `books.Problem` if the estate contradicts itself.
pub fn distribute(estate: Estate) -> Distribution {
  opened = books.open(estate)
  offsets = set_off.offsets(opened.entries.map(entry => entry.amount), opened.mutual)
  owed = List.filled_by(offsets.size, at => Amount(opened.entries[at].amount - offsets[at]))

  securities = List.filled_by(estate.assets.size, at => Security {
    fund: estate.assets[at].proceeds - sale_costs_paid(estate.assets[at]),
    holders: opened.holders[at],
  })

  cover = collateral.cover(securities, owed)

  free = cover.spare.sum(spare => spare)
  costs = pay_costs(estate, free)

  demands = List.filled_by(owed.size, at => Demand {
    rank: opened.entries[at].rank,
    amount: cover.shortfalls[at],
  })

  general_funds = free - costs.sum(cost => cost.paid)
  dividends = waterfall.pay_by_rank(general_funds, demands, estate.ranking.size)

  claims = List.filled_by(opened.entries.size, at => ClaimLine {
    id: estate.claims[at].id,
    creditor: opened.entries[at].creditor,
    rank: opened.entries[at].rank,
    claimed: opened.entries[at].amount,
    set_off: offsets[at],
    collateral: owed[at] - cover.shortfalls[at],
    dividend: dividends.shares[at],
  })

  Distribution {
    company: estate.company,
    proceeds: estate.assets.sum(asset => asset.proceeds),
    assets: asset_lines(estate, cover),
    pledges: cover.pledges,
    costs,
    secured: secured_line(cover.pledges, claims),
    classes: class_lines(estate, claims),
    creditors: creditor_lines(opened, claims),
    claims,
    surplus: dividends.left,
  }
}

fn sale_costs_paid(asset: Asset) -> Amount { min(asset.sale_costs, asset.proceeds) }

fn asset_lines(estate: Estate, cover: Cover) -> List<AssetLine> {
  List.filled_by(estate.assets.size, at => {
    asset = estate.assets[at]
    AssetLine {
      name: asset.name,
      proceeds: asset.proceeds,
      sale_costs: sale_costs_paid(asset),
      to_secured: asset.proceeds - sale_costs_paid(asset) - cover.spare[at],
      to_general_funds: cover.spare[at],
    }
  })
}

// The general funds bear the liquidation's costs, and the loss on a sale that cost more than it
// made.
fn pay_costs(estate: Estate, fund: Amount) -> List<CostLine> {
  var costs = estate.costs.map(cost => CostLine { name: cost.name, amount: cost.amount, paid: 0 })
  for asset in estate.assets {
    loss = asset.sale_costs - sale_costs_paid(asset)
    if loss > 0 {
      costs.push(CostLine { name: "Loss on selling {asset.name}", amount: loss, paid: 0 })
    }
  }

  shares = pro_rata(fund, costs.map(cost => cost.amount))
  List.filled_by(costs.size, at => CostLine { ..costs[at], paid: shares[at] })
}

fn secured_line(pledges: [Pledge], claims: [ClaimLine]) -> ClassLine {
  members = Set.of(pledges.map(pledge => pledge.holder)).map(at => claims[at])
  owed = members.sum(line => line.claimed - line.set_off)
  paid = members.sum(line => line.collateral)
  ClassLine { name: "secured", owed, paid, cents_on_the_dollar: rate(paid, owed) }
}

fn class_lines(estate: Estate, claims: [ClaimLine]) -> List<ClassLine> {
  List.filled_by(estate.ranking.size, rank => {
    members = claims.filter(line => line.rank == rank)
    owed = members.sum(line => line.unsecured())
    paid = members.sum(line => line.dividend)
    ClassLine { name: estate.ranking[rank], owed, paid, cents_on_the_dollar: rate(paid, owed) }
  })
}

// This rounds down, so that only a class that's met in full shows 100.
fn rate(recovered: Amount, owed: Amount) -> CentsOnTheDollar? {
  CentsOnTheDollar(100).mul_div(recovered.units, owed.units, :down)
}

fn creditor_lines(opened: Books, claims: [ClaimLine]) -> List<CreditorLine> {
  var creditors = List.filled_by(opened.creditors.size, at => CreditorLine {
    name: opened.creditors[at],
    still_owes: opened.mutual[at].debt,
  })

  for line in claims {
    edit creditor = creditors[line.creditor]
    creditor.claimed += line.claimed
    creditor.set_off += line.set_off
    creditor.still_owes -= line.set_off
    creditor.paid += line.collateral + line.dividend
  }

  creditors
}
