// Builds a distribution's tables from what its steps worked out. Nothing here decides who's paid.
import ./books { Books }
import ./collateral { Cover, Pledge, drawn_from }
import ./estate { Estate, sale_costs_paid }
import ./money { Amount, total }
import ./output { AssetLine, CentsOnTheDollar, ClassLine, CostLine, CreditorLine }
import ./payees { Balance }
import ./payments { Totals }
import ./reserves { Allotment, ClaimLine }

pub fn asset_lines(estate: Estate, cover: Cover) -> List<AssetLine> {
  proved require cover.funds.size == estate.assets.size and every at, asset in estate.assets {
    cover.funds[at].units == asset.proceeds.units - sale_costs_paid(asset).units
  }

  claim are_drawn_on(estate, result, cover.pledges)
  claim result.map(line => line.to_general_funds) == cover.spare
  claim result.sum(line => line.to_general_funds.units) == total(cover.spare)
  claim result.size == estate.assets.size and every at, asset in estate.assets {
    result[at].sale_costs == min(asset.sale_costs, asset.proceeds)
  }

  claim result.sum(line => line.sale_costs.units)
    == estate.assets.sum(asset => sale_costs_paid(asset).units)

  List.filled_by(estate.assets.size, at => {
    asset = estate.assets[at]
    AssetLine {
      name: asset.name,
      proceeds: asset.proceeds,
      sale_costs: sale_costs_paid(asset),
      to_secured: asset.proceeds - sale_costs_paid(asset) - cover.spare[at],
      to_general_funds: cover.spare[at],
    }
  })
}

// Whether each asset's pledges draw on what's left after the costs of its sale, and the rest goes
// to the general funds.
pub spec fn are_drawn_on(estate: Estate, assets: [AssetLine], pledges: [Pledge]) -> Bool {
  opaque
  assets.size == estate.assets.size and every at, line in assets {
    line.to_secured.units == drawn_from(at, pledges)
      and line.sale_costs.units + line.to_secured.units + line.to_general_funds.units
        == estate.assets[at].proceeds.units
  }
}

pub fn cost_lines(opened: Books, balances: [Balance]) -> List<CostLine> {
  proved require balances.size == opened.costs.size
    and every at, cost in opened.costs { balances[at].owed == cost.amount }
  claim result.sum(line => line.amount.units) == opened.costs.sum(cost => cost.amount.units)
  claim result.size == balances.size and every at, line in result {
    line.name == opened.costs[at].name and line.balance() == balances[at]
  }

  claim result.sum(line => line.balance().share()) == balances.sum(each => each.share())
  claim result.sum(line => line.paid.units + line.reserved.units)
    == balances.sum(each => each.paid.units + each.reserved.units)

  List.filled_by(balances.size, at => CostLine {
    name: opened.costs[at].name,
    amount: balances[at].owed,
    paid: balances[at].paid,
    reserved: balances[at].reserved,
    sent: balances[at].sent,
    ahead: balances[at].ahead,
  })
}

pub fn creditor_lines(opened: Books, totals: [Totals], balances: [Balance]) -> List<CreditorLine> {
  proved require totals.size == opened.creditors.size and balances.size == totals.size
  proved require every at, each in totals {
    balances[at].owed.units == each.claimed.units - each.set_off.units
  }

  claim result.map(line => line.name) == opened.creditors
  claim result.size == totals.size and every at, line in result {
    line.claimed == totals[at].claimed
      and line.set_off == totals[at].set_off
      and line.still_owes.units == opened.mutual[at].debt.units - line.set_off.units
      and line.may_also_owe.units
        == max(line.set_off.units - (line.claimed.units - totals[at].disputed.units), 0)
      and line.balance() == balances[at]
  }

  claim result.sum(line => line.balance().share()) == balances.sum(each => each.share())
  claim result.sum(line => line.paid.units + line.reserved.units)
    == balances.sum(each => each.paid.units + each.reserved.units)

  List.filled_by(totals.size, at => CreditorLine {
    name: opened.creditors[at],
    claimed: totals[at].claimed,
    set_off: totals[at].set_off,
    paid: balances[at].paid,
    reserved: balances[at].reserved,
    still_owes: opened.mutual[at].debt - totals[at].set_off,
    may_also_owe: totals[at].set_off_in_dispute(),
    sent: balances[at].sent,
    ahead: balances[at].ahead,
  })
}

pub fn secured_line(pledges: [Pledge], claims: [ClaimLine]) -> ClassLine {
  members = Set.of(pledges.map(pledge => pledge.holder)).map(at => claims[at])
  owed = members.sum(line => line.claimed - line.set_off)
  class_line("secured", owed, members.map(line => line.collateral))
}

pub fn class_lines(estate: Estate, claims: [ClaimLine]) -> List<ClassLine> {
  List.filled_by(estate.ranking.size, rank => {
    members = claims.filter(line => line.rank == rank)
    owed = members.sum(line => line.unsecured())
    class_line(estate.ranking[rank], owed, members.map(line => line.dividend))
  })
}

fn class_line(name: Str, owed: Amount, allotments: [Allotment]) -> ClassLine {
  paid = allotments.sum(allotment => allotment.paid)
  reserved = allotments.sum(allotment => allotment.reserved)

  // This rounds down, so that only a class that's met in full shows 100.
  cents_on_the_dollar = CentsOnTheDollar(100).mul_div((paid + reserved).units, owed.units, :down)
  ClassLine { name, owed, paid, reserved, cents_on_the_dollar }
}
