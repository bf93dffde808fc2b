// Slow, plain models for rules.tests to compare with. They work from an estate's own names. The
// model of a cut calls `distribute`, but only with nothing sent, so that the code makes no cut.
import graph
import ./distribution { distribute }
import ./estate { Claim, Estate, Name }
import ./money { Amount, Money }
import ./output { Distribution }

// All whom a creditor stands behind, directly or through others.
pub fn seniors_of(entered: Estate, name: Str) -> List<Text> {
  reached = graph.reachable([Text(name)], junior => {
    entered.agreements.filter(each => each.creditor == junior).map(each => Text(each.stands_behind))
  })

  reached.keys().filter(senior => senior != name)
}

// The class of a creditor's claims, if it has just one and they're all undisputed and unsecured.
pub fn plain_class_of(entered: Estate, name: Str) -> Name? {
  claims = entered.claims.filter(each => each.creditor == name)
  are_plain = claims.all(each => {
    each.class == claims[0].class
      and each.disputed == 0
      and not entered.assets.any(asset => asset.secures.has(each.id))
  })

  if are_plain { claims[0].class } else { none }
}

// Enters one creditor's claims and debts as another's, who has the same agreements.
pub fn as_one(entered: Estate, name: Name, twin: Name) -> Estate {
  var joined = copy entered
  for edit each in joined.claims {
    if each.creditor == twin { each.creditor = name }
  }

  for edit debt in joined.debts_to_company {
    if debt.creditor == twin { debt.creditor = name }
  }

  joined.agreements.retain(each => each.creditor != twin and each.stands_behind != twin)
  joined
}

// Leaves each claim only its first pledge, so that no collateral depends on marshalling.
pub fn without_marshalling(entered: Estate) -> Estate {
  var plain = copy entered, secured = Set<Name>()
  for edit asset in plain.assets { asset.secures.retain(id => secured.add(id)) }
  plain
}

// A slow model of the shares after a cut. With nothing sent, the cut is claimed by a class above
// all others, and the costs by one just below it. The costs' lines come first, and the cut's last.
pub fn shares_after(entered: Estate, cut: Amount) -> Distribution {
  var model = Estate {
    ..entered,
    ranking: [Name("cut"), Name("costs")] + entered.ranking,
    sent: [],
  }

  costs = distribute(model).costs
  model.costs = []
  for edit asset in model.assets { asset.sale_costs = min(asset.sale_costs, asset.proceeds) }
  model.claims = costs.map(cost => Claim {
    id: cost.name,
    creditor: cost.name,
    amount: cost.amount,
    class: "costs",
  }) + entered.claims

  model.claims.push(Claim { id: "cut", creditor: "cut", amount: cut, class: "cut" })
  distribute(model)
}

pub fn sent_to_payee(entered: Estate, name: Name) -> Money {
  entered.sent.filter(each => each.cost == name or each.creditor == name).sum(each => each.amount)
}

// All that the payees were sent beyond these shares.
pub fn ahead_of(entered: Estate, shares: Distribution) -> Money {
  shares.creditors.sum(
    line => max(sent_to_payee(entered, line.name) - line.paid - line.reserved, 0)
  )
}

// The least cut that covers all that's ahead after it, found by plain halving.
pub fn slow_cut(entered: Estate, funds: Amount) -> Amount {
  if ahead_of(entered, shares_after(entered, 0)) == 0 { return 0 }
  var low = 0, high = funds.units
  while high - low > 1 {
    cut = Money.units((low + high) / 2)
    if ahead_of(entered, shares_after(entered, cut)) <= cut {
      high = cut.units
    } else {
      low = cut.units
    }
  }

  Money.units(high)
}

// The most that may wait: what's reserved once all the general funds are cut, unless no asset is
// pledged twice and no secured creditor stands behind another.
pub fn collateral_in_doubt(entered: Estate, funds: Amount) -> Money {
  secured = entered.claims.filter(each => entered.assets.any(asset => asset.secures.has(each.id)))
  can_pass = entered.assets.any(asset => asset.secures.size > 1)
    or secured.any(each => not seniors_of(entered, each.creditor).is_empty())
  if can_pass {
    shares_after(entered, funds).creditors.sum(line => line.reserved)
  } else {
    0
  }
}
