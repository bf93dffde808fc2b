// What `distribute` claims of every distribution that it returns. None of this is built.
part of distribution

// What was sent, new payments, costs, reserves and what's kept back equal the proceeds to the
// cent.
spec fn adds_up_to_proceeds(found: Distribution, estate: Estate) -> Bool {
  estate.sent.sum(each => each.amount.units)
      + found.creditors.sum(each => each.paid.units + each.reserved.units)
      + found.kept_back.units
      + found.surplus.units
      + found.assets.sum(asset => asset.sale_costs.units)
      + found.costs.sum(cost => cost.paid.units + cost.reserved.units)
    == estate.assets.sum(asset => asset.proceeds.units)
}

// Each creditor is shown with what was entered as sent to it. One who's ahead gets no new money.
spec fn creditors_show_what_was_sent(found: Distribution, estate: Estate) -> Bool {
  every each in found.creditors {
    each.sent.units == estate.sent_to_creditor(each.name) and each.balance().is_balanced()
  }
}

// Each cost is shown with what was entered as sent to it. One that's ahead gets no new money.
spec fn costs_show_what_was_sent(found: Distribution, estate: Estate) -> Bool {
  every cost in found.costs {
    cost.sent.units == estate.sent_to_cost(cost.name) and cost.balance().is_balanced()
  }
}

spec fn company_shows_what_was_sent(found: Distribution, estate: Estate) -> Bool {
  found.sent_to_company.units == estate.sent_to_company()
}

// With nothing sent, nothing is cut.
spec fn cuts_only_for_what_was_sent(found: Distribution, estate: Estate) -> Bool {
  if estate.sent.is_empty() { cut_in(found) == 0 }
}

// In cents, the general funds that are in no cost's share, dividend or surplus, and aren't kept
// back.
spec fn cut_in(found: Distribution) -> Int {
  found.assets.sum(asset => asset.to_general_funds.units)
    - found.costs.sum(cost => cost.balance().share())
    - found.claims.sum(line => line.dividend.paid.units + line.dividend.reserved.units)
    - found.kept_back.units
    - whole_surplus(found)
}

spec fn whole_surplus(found: Distribution) -> Int {
  found.sent_to_company.units + found.surplus.units
}

// An asset bears the costs of its own sale as they were entered, as far as its proceeds go.
spec fn assets_bear_their_sale_costs(found: Distribution, estate: Estate) -> Bool {
  found.assets.size == estate.assets.size and every at, asset in estate.assets {
    found.assets[at].sale_costs == min(asset.sale_costs, asset.proceeds)
  }
}

// The costs are those that were entered, and then the losses on sales. None is overpaid.
spec fn are_costs_of(estate: Estate, costs: [CostLine]) -> Bool {
  costs.size >= estate.costs.size
    and (every at, cost in estate.costs { costs[at].amount == cost.amount })
    and costs.sum(cost => cost.amount.units)
      == estate.costs.sum(cost => cost.amount.units)
        + estate.assets.sum(asset => max(asset.sale_costs.units - asset.proceeds.units, 0))
    and every cost in costs {
      cost.sent.units + cost.paid.units + cost.reserved.units <= cost.amount.units
    }
}

// No claim recovers more than its amount, or is paid on the part that's disputed.
spec fn no_claim_gets_too_much(found: Distribution, estate: Estate) -> Bool {
  found.claims.size == estate.claims.size and every at, line in found.claims {
    line.claimed == estate.claims[at].amount
      and line.set_off.units + line.allotted() <= line.claimed.units
      and line.collateral.paid + line.dividend.paid <= line.certain
      and line.certain <= line.claimed - estate.claims[at].disputed
  }
}

// No creditor recovers more than its claims, or is paid on a part that's disputed, whatever it was
// sent and whatever others hand over to it.
spec fn no_creditor_gets_too_much(found: Distribution) -> Bool {
  every at, each in found.creditors {
    each.set_off.units + each.balance().in_all()
        <= sum_for(at, found.claims, line => line.claimed.units)
      and (each.paid == 0
        or each.sent.units + each.paid.units
          <= sum_for(at, found.claims, line => line.certain.units))
  }
}

// Each claim's line has the creditor and the class that were entered for it.
spec fn claims_are_as_entered(found: Distribution, estate: Estate) -> Bool {
  found.claims.size == estate.claims.size and every at, line in found.claims {
    line.id == estate.claims[at].id
      and line.disputed == estate.claims[at].disputed
      and line.creditor < found.creditors.size
      and same_name(found.creditors[line.creditor].name, estate.claims[at].creditor)
      and line.rank < estate.ranking.size
      and same_name(estate.ranking[line.rank], estate.claims[at].class)
  }
}

// No name could stand for two creditors, classes or claims.
spec fn names_are_distinct(found: Distribution, estate: Estate) -> Bool {
  are_distinct(found.creditors.map(each => each.name)) and estate.has_distinct_names()
}

// A creditor's set-off is the lesser of what it claims and what it owes, and it owes the rest.
spec fn set_off_is_the_lesser_debt(found: Distribution, estate: Estate) -> Bool {
  every each in found.creditors {
    each.claimed.units == estate.claimed_by(each.name)
      and each.set_off.units == min(estate.claimed_by(each.name), estate.debt_of(each.name))
      and each.still_owes.units == estate.debt_of(each.name) - each.set_off.units
  }
}

// A creditor's set-off is spread over its claims in proportion.
spec fn set_off_is_in_proportion(found: Distribution, estate: Estate) -> Bool {
  every line in found.claims {
    found.creditors.get(line.creditor) is some(its)
      and is_share(
        line.set_off.units,
        estate.debt_of(its.name),
        line.claimed.units,
        its.claimed.units,
      )
  }
}

// A creditor's two debts add up to what it owes if every dispute fails.
spec fn debts_allow_for_disputes(found: Distribution, estate: Estate) -> Bool {
  every each in found.creditors {
    each.still_owes.units + each.may_also_owe.units == max(
      estate.debt_of(each.name) - (estate.claimed_by(each.name) - estate.disputed_of(each.name)),
      0,
    )
  }
}

// Each asset has the pledges that were entered, in their order.
spec fn pledges_are_as_entered(found: Distribution, estate: Estate) -> Bool {
  every at, asset in estate.assets { are_holders_of(asset, holders_on(at, found.pledges), estate) }
}

// A claim gets from collateral just what its own pledges drew.
spec fn collateral_is_what_was_drawn(found: Distribution) -> Bool {
  every at, line in found.claims {
    line.collateral.paid.units + line.collateral.reserved.units == drawn_by(at, found.pledges)
  }
}

// While collateral leaves a claim short, its assets give nothing to a later pledge or to the
// general funds.
spec fn are_in_priority(pledges: [Pledge], assets: [AssetLine], claims: [ClaimLine]) -> Bool {
  opaque
  every at, pledge in pledges {
    pledge.holder < claims.size
      and pledge.asset < assets.size
      and if claims[pledge.holder].shortfall() > 0 {
        assets[pledge.asset].to_general_funds == 0 and every later in at + 1..pledges.size {
          if pledges[later].asset == pledge.asset { pledges[later].drawn == 0 }
        }
      }
  }
}

// While a cost is short, neither a class nor the company gets any general funds.
spec fn costs_come_first(found: Distribution) -> Bool {
  every cost in found.costs {
    if cost.balance().share() < cost.amount.units {
      whole_surplus(found) == 0
        and every line in found.claims { line.dividend.paid == 0 and line.dividend.reserved == 0 }
    }
  }
}

// While a claim is short, neither a lower class nor the company gets any general funds.
spec fn classes_are_paid_in_order(found: Distribution) -> Bool {
  every line in found.claims {
    if line.set_off.units + line.allotted() < line.claimed.units {
      whole_surplus(found) == 0 and every lower in found.claims {
        if lower.rank > line.rank { lower.dividend.paid == 0 and lower.dividend.reserved == 0 }
      }
    }
  }
}

// Claims in one class get the same cents on the dollar.
spec fn each_class_has_one_rate(found: Distribution) -> Bool {
  every a in found.claims {
    every b in found.claims {
      if a.rank == b.rank {
        at_one_rate(
          a.dividend.paid.units + a.dividend.reserved.units,
          a.shortfall(),
          b.dividend.paid.units + b.dividend.reserved.units,
          b.shortfall(),
        )
      }
    }
  }
}

// Money is kept back only where a dividend is declared, and then there's no surplus.
spec fn keeps_back_only_if_declared(found: Distribution, estate: Estate) -> Bool {
  found.declared == estate.declared
    and if estate.declared is none { found.kept_back == 0 } else { whole_surplus(found) == 0 }
}

// Nothing is kept back while a cost is short.
spec fn keeps_nothing_from_costs(found: Distribution) -> Bool {
  if found.kept_back > 0 {
    every cost in found.costs { cost.balance().share() == cost.amount.units }
  }
}

// No claim in the declared class gets more than the declared rate, and nothing is kept back while
// one gets less, or while a higher class is short.
spec fn keeps_to_declared_rate(found: Distribution, estate: Estate) -> Bool {
  if estate.declared is some(declared) {
    every rank, class in estate.ranking {
      if same_name(class, declared.class) {
        keep_to_rate(found.claims, rank, declared.cents_on_the_dollar, found.kept_back)
      }
    }
  }
}

// A class's dividend is rounded up, and then each share of it is rounded, so a claim's may be under
// two cents above the rate, or under one cent below it.
spec fn keep_to_rate(claims: [ClaimLine], rank: Int, rate: Rate, kept_back: Amount) -> Bool {
  opaque
  every line in claims {
    dividend = line.dividend.paid.units + line.dividend.reserved.units
    exact = line.shortfall() * rate.units
    (if line.rank == rank { (dividend - 2) * 10_000 < exact })
      and (if line.rank == rank and kept_back > 0 { (dividend + 1) * 10_000 > exact })
      and (if (line.rank < rank or rate == 100) and kept_back > 0 { dividend == line.shortfall() })
  }
}

// One who agreed to stand behind another gets nothing while that one is short.
spec fn juniors_come_after_seniors(found: Distribution, estate: Estate) -> Bool {
  every junior in found.creditors {
    every senior in found.creditors {
      if estate.has_agreement(junior.name, senior.name) and senior.balance().is_short() {
        junior.paid == 0 and junior.reserved == 0
      }
    }
  }
}

// One who agreed to stand behind another isn't ahead, unless that one is whole without it.
spec fn no_junior_is_ahead_of_a_short_senior(found: Distribution, estate: Estate) -> Bool {
  every junior in found.creditors {
    every at, senior in found.creditors {
      if estate.has_agreement(junior.name, senior.name) and junior.ahead > 0 {
        is_whole_alone(senior.balance(), at, found.claims)
      }
    }
  }
}

// A creditor's share is what was allotted to its own claims: less only if it stands behind
// someone, and more only if someone stands behind it, or by a cut's odd cents.
spec fn only_seniors_gain(found: Distribution, estate: Estate) -> Bool {
  every at, each in found.creditors {
    (estate.is_junior(each.name) or gain_of(each.balance(), at, found.claims) >= 0)
      and (estate.is_senior(each.name)
        or cut_in(found) > 0
        or gain_of(each.balance(), at, found.claims) <= 0)
  }
}

// A creditor's share differs from what was allotted to its own claims by what the list of handovers
// says, and without a cut by no more.
spec fn gains_are_the_handovers(found: Distribution) -> Bool {
  every at, each in found.creditors {
    gain_of(each.balance(), at, found.claims) >= gained_by(at, found.handovers)
      and (cut_in(found) > 0
        or gain_of(each.balance(), at, found.claims) == gained_by(at, found.handovers))
  }
}

// No payment waits for collateral unless something was sent, and two could end up with the same
// collateral. So no cost has a reserve, and one who stands behind nobody has now had at least
// what's payable on its own claims.
spec fn waits_only_for_collateral(found: Distribution, estate: Estate) -> Bool {
  if estate.sent.is_empty() or not estate.has_rivals_for_collateral() {
    (every cost in found.costs { cost.reserved == 0 }) and every at, each in found.creditors {
      if not estate.is_junior(each.name) {
        each.sent.units + each.paid.units >= sum_for(
          at,
          found.claims,
          line => line.collateral.paid.units + line.dividend.paid.units,
        )
      }
    }
  }
}

// The dividend on what's certain is payable now, and the dividend on the rest is reserved.
spec fn reserves_uncertain_dividends(found: Distribution) -> Bool {
  every line in found.claims { line.splits_dividend() }
}

// If nothing is in dispute, nothing is reserved.
spec fn reserves_only_for_disputes(found: Distribution, estate: Estate) -> Bool {
  if estate.is_undisputed() {
    are_final(found.claims)
      and (every cost in found.costs { cost.reserved == 0 })
      and every each in found.creditors { each.reserved == 0 }
  }
}
