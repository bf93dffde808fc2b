// Runs each step in turn: `distribute` works out who gets what from an estate.
import ./books { Books, are_distinct, are_holders_of, is_queue_of, lists_claims }
import ./catch_up
import ./collateral { Cover, Pledge, drawn_by, holders_on }
import ./estate { Estate, sale_costs_paid, same_name }
import ./general_funds { GeneralFunds, Shares }
import ./money { Amount, Rate, at_one_rate, cents_at, is_share, total }
import ./output { AssetLine, CostLine, Distribution }
import ./payees { Balance }
import ./payments { gain_of, is_whole_alone, sum_for }
import ./reserves { ClaimLine, are_final }
import ./set_off
import ./subordination { gained_by }
import ./tables { are_drawn_on }
import ./wait { Run }
import ./waterfall { Demand, Limit, are_shares_of, owed_above, owed_in }

part distribution_lemmas

// Fails with a `books.Problem` if the estate contradicts itself.
pub fn distribute(estate: Estate) -> Distribution {
  // What was sent, new payments, costs, reserves and what's kept back equal the proceeds to the
  // cent.
  claim if succeeds {
    estate.sent.sum(each => each.amount.units)
        + result.creditors.sum(each => each.paid.units + each.reserved.units)
        + result.kept_back.units
        + result.surplus.units
        + result.assets.sum(asset => asset.sale_costs.units)
        + result.costs.sum(cost => cost.paid.units + cost.reserved.units)
      == estate.assets.sum(asset => asset.proceeds.units)
  }

  // Each payee is shown with what was entered as sent to it. One who's ahead gets no new money.
  claim if succeeds {
    every each in result.creditors {
      each.sent.units == estate.sent_to_creditor(each.name) and each.balance().is_balanced()
    }
  }

  claim if succeeds {
    every cost in result.costs {
      cost.sent.units == estate.sent_to_cost(cost.name) and cost.balance().is_balanced()
    }
  }

  claim if succeeds { result.sent_to_company.units == estate.sent_to_company() }

  // With nothing sent, nothing is cut.
  claim if succeeds and estate.sent.is_empty() { cut_in(result) == 0 }

  // An asset bears the costs of its own sale as they were entered, as far as its proceeds go.
  claim if succeeds {
    result.assets.size == estate.assets.size and every at, asset in estate.assets {
      result.assets[at].sale_costs == min(asset.sale_costs, asset.proceeds)
    }
  }

  claim if succeeds { are_costs_of(estate, result.costs) }

  // While a cost is short, neither a class nor the company gets any general funds.
  claim if succeeds {
    every cost in result.costs {
      if cost.balance().share() < cost.amount.units {
        whole_surplus(result) == 0 and every line in result.claims {
          line.dividend.paid == 0 and line.dividend.reserved == 0
        }
      }
    }
  }

  // Each claim's line has the creditor and the class that were entered for it.
  claim if succeeds {
    result.claims.size == estate.claims.size and every at, line in result.claims {
      line.id == estate.claims[at].id
        and line.disputed == estate.claims[at].disputed
        and line.creditor < result.creditors.size
        and same_name(result.creditors[line.creditor].name, estate.claims[at].creditor)
        and line.rank < estate.ranking.size
        and same_name(estate.ranking[line.rank], estate.claims[at].class)
    }
  }

  // So a secured claim's shortfall is in the ordinary class.
  claim if succeeds { estate.secures_only_ordinary() }

  // No name could stand for two creditors, classes or claims.
  claim if succeeds {
    are_distinct(result.creditors.map(each => each.name)) and estate.has_distinct_names()
  }

  // A creditor's set-off is the lesser of what it claims and what it owes, and it owes the rest.
  claim if succeeds {
    every each in result.creditors {
      each.claimed.units == estate.claimed_by(each.name)
        and each.set_off.units == min(estate.claimed_by(each.name), estate.debt_of(each.name))
        and each.still_owes.units == estate.debt_of(each.name) - each.set_off.units
    }
  }

  // That's spread over its claims in proportion.
  claim if succeeds {
    every line in result.claims {
      result.creditors.get(line.creditor) is some(its)
        and is_share(
          line.set_off.units,
          estate.debt_of(its.name),
          line.claimed.units,
          its.claimed.units,
        )
    }
  }

  // Its two debts add up to what it owes if every dispute fails.
  claim if succeeds {
    every each in result.creditors {
      each.still_owes.units + each.may_also_owe.units == max(
        estate.debt_of(each.name) - (estate.claimed_by(each.name) - estate.disputed_of(each.name)),
        0,
      )
    }
  }

  // No claim recovers more than its amount, or is paid on the part that's disputed.
  claim if succeeds {
    result.claims.size == estate.claims.size and every at, line in result.claims {
      line.claimed == estate.claims[at].amount
        and line.set_off.units + line.allotted() <= line.claimed.units
        and line.collateral.paid + line.dividend.paid <= line.certain
        and line.certain <= line.claimed - estate.claims[at].disputed
    }
  }

  // Nor does any creditor, whatever it was sent and whatever others hand over to it.
  claim if succeeds {
    every at, each in result.creditors {
      each.set_off.units + each.balance().in_all()
          <= sum_for(at, result.claims, line => line.claimed.units)
        and (each.paid == 0
          or each.sent.units + each.paid.units
            <= sum_for(at, result.claims, line => line.certain.units))
    }
  }

  // Each asset has the pledges that were entered, in their order. They draw on what's left after
  // the costs of its sale.
  claim if succeeds {
    every at, asset in estate.assets {
      are_holders_of(asset, holders_on(at, result.pledges), estate)
    }
  }

  claim if succeeds { are_drawn_on(estate, result.assets, result.pledges) }

  // A claim gets from collateral just what its own pledges drew.
  claim if succeeds {
    every at, line in result.claims {
      line.collateral.paid.units + line.collateral.reserved.units == drawn_by(at, result.pledges)
    }
  }

  // While collateral leaves a claim short, its assets give nothing to a later pledge or to the
  // general funds.
  claim if succeeds {
    are_in_priority(result.pledges, result.assets, result.claims)
  }

  // While a claim is short, neither a lower class nor the company gets any general funds.
  claim if succeeds {
    every line in result.claims {
      if line.set_off.units + line.allotted() < line.claimed.units {
        whole_surplus(result) == 0 and every lower in result.claims {
          if lower.rank > line.rank { lower.dividend.paid == 0 and lower.dividend.reserved == 0 }
        }
      }
    }
  }

  // Claims in one class get the same cents on the dollar.
  claim if succeeds {
    every a in result.claims {
      every b in result.claims {
        if a.rank == b.rank {
          at_one_rate(
            a.dividend.total().units,
            a.unsecured().units,
            b.dividend.total().units,
            b.unsecured().units,
          )
        }
      }
    }
  }

  // Money is kept back only where a dividend is declared, and then there's no surplus.
  claim if succeeds {
    result.declared == estate.declared
      and if estate.declared is none { result.kept_back == 0 } else { whole_surplus(result) == 0 }
  }

  // Nothing is kept back while a cost is short.
  claim if succeeds and result.kept_back > 0 {
    every cost in result.costs { cost.balance().share() == cost.amount.units }
  }

  // No claim in the declared class gets more than the declared rate, and nothing is kept back while
  // one gets less, or while a higher class is short.
  claim if succeeds and estate.declared is some(declared) {
    every rank, class in estate.ranking {
      if same_name(class, declared.class) {
        keep_to_rate(result.claims, rank, declared.cents_on_the_dollar, result.kept_back)
      }
    }
  }

  // One who agreed to stand behind another gets nothing while that one is short.
  claim if succeeds {
    every junior in result.creditors {
      every senior in result.creditors {
        if estate.has_agreement(junior.name, senior.name) and senior.balance().is_short() {
          junior.paid == 0 and junior.reserved == 0
        }
      }
    }
  }

  // Nor is it ahead, unless that one is whole without it.
  claim if succeeds {
    every junior in result.creditors {
      every at, senior in result.creditors {
        if estate.has_agreement(junior.name, senior.name) and junior.ahead > 0 {
          is_whole_alone(senior.balance(), at, result.claims)
        }
      }
    }
  }

  // No payment waits for collateral unless something was sent, and two could end up with the same
  // collateral. So no cost has a reserve, and one who stands behind nobody has now had at least
  // what's payable on its own claims.
  claim if succeeds and (estate.sent.is_empty() or not estate.has_rivals_for_collateral()) {
    (every cost in result.costs { cost.reserved == 0 }) and every at, each in result.creditors {
      if not estate.is_junior(each.name) {
        each.sent.units + each.paid.units >= sum_for(
          at,
          result.claims,
          line => line.collateral.paid.units + line.dividend.paid.units,
        )
      }
    }
  }

  // A creditor's share is what was allotted to its own claims: less only if it stands behind
  // someone, and more only if someone stands behind it, or by a cut's odd cents.
  claim if succeeds {
    every at, each in result.creditors {
      (estate.is_junior(each.name) or gain_of(each.balance(), at, result.claims) >= 0)
        and (estate.is_senior(each.name)
          or cut_in(result) > 0
          or gain_of(each.balance(), at, result.claims) <= 0)
    }
  }

  // The difference is what the list of handovers says, and without a cut it's no more.
  claim if succeeds {
    every at, each in result.creditors {
      gain_of(each.balance(), at, result.claims) >= gained_by(at, result.handovers)
        and (cut_in(result) > 0
          or gain_of(each.balance(), at, result.claims) == gained_by(at, result.handovers))
    }
  }

  // The dividend on what's certain is payable now, and the dividend on the rest is reserved.
  claim if succeeds {
    every line in result.claims { line.splits_dividend() }
  }

  // If nothing is in dispute, nothing is reserved.
  claim if succeeds and estate.is_undisputed() {
    are_final(result.claims)
      and (every cost in result.costs { cost.reserved == 0 })
      and every each in result.creditors { each.reserved == 0 }
  }

  opened = books.open(estate)

  // Money is allotted as if every dispute were upheld.
  amounts = estate.claims.map(each => each.amount)
  owed = set_off.balances(amounts, opened.mutual)
  cover = collateral.cover(books.securities(estate, opened), owed)
  funds = GeneralFunds.new(opened, cover)
  cut = catch_up.least_cut(opened, cover, funds)
  kept_back = funds.kept_back(cut.amount)
  Shares { to_costs, dividends, surplus } = funds.share_out(funds.after_cut(cut.amount))

  // Only what would be due however the disputes end is paid now.
  claims = reserves.claim_lines(estate, opened, cover, dividends)

  // The money is followed from the claims back to the assets.
  prove claims.sum(line => line.allotted())
    == total(owed) - total(cover.shortfalls) + total(dividends)
  prove total(cover.funds)
    == estate.assets.sum(asset => asset.proceeds.units)
      - estate.assets.sum(asset => sale_costs_paid(asset).units)
  prove total(cover.spare)
    == cut.amount.units + kept_back.units + total(to_costs) + total(dividends) + surplus.units
  spec to_classes = funds.after_cut(cut.amount).units - total(to_costs)
  prove if opened.limit is some(limit) {
    surplus == 0 and keep_to_rate(claims, limit.rank, limit.rate, kept_back)
  } by {
    if opened.limit is some(limit) {
      within_limit(limit, to_classes, kept_back, funds.demands, dividends, claims)
    }
  }

  proof claims_by_name(estate, opened.creditors, claims)
  proof set_offs_by_creditor(opened, amounts, owed, claims)
  proof agreements_by_name(estate, opened)
  settled = payments.settle(opened, to_costs, claims, cut.odd_cents)
  proof sent_within_claims(opened, owed, claims)
  catch_up.check_juniors(opened, claims, settled.balances.creditors)

  // Some payments may have to wait, in place of collateral that was sent while it's in doubt.
  balances = wait.for_collateral(opened, Run { claims, settled, funds, cut: cut.amount })

  proof rivals_by_name(estate, opened)
  prove if estate.sent.is_empty() {
    every sent in opened.sent.creditors { sent == 0 }
  }

  prove if estate.sent.is_empty() or not estate.has_rivals_for_collateral() {
    balances == settled.balances
  }

  costs = tables.cost_lines(opened, balances.costs)
  creditors = tables.creditor_lines(opened, settled.totals, balances.creditors)
  prove are_costs_of(estate, costs)
  if not estate.sent.is_empty() { catch_up.check_cut(cut, balances) }
  proof balances_add_up(balances.costs, opened.sent.costs)
  proof balances_add_up(balances.creditors, opened.sent.creditors)
  spec ahead = costs.sum(cost => cost.ahead.units) + creditors.sum(each => each.ahead.units)
  prove ahead + total(cut.odd_cents.costs) + total(cut.odd_cents.creditors) == cut.amount.units
  assets = tables.asset_lines(estate, cover)
  proof priority_of_lines(cover, assets, claims)

  // So where nothing is cut, no creditor has odd cents.
  prove assets.sum(asset => asset.to_general_funds.units) == total(cover.spare)
  prove claims.sum(line => line.dividend.paid.units + line.dividend.reserved.units)
    == total(dividends)
  prove every cents in cut.odd_cents.creditors {
    cents.units <= ahead + total(cut.odd_cents.creditors)
  }

  Distribution {
    company: estate.company,
    proceeds: estate.assets.sum(asset => asset.proceeds),
    assets,
    pledges: cover.pledges,
    costs,
    secured: tables.secured_line(cover.pledges, claims),
    classes: tables.class_lines(estate, claims),
    claims,
    handovers: settled.handovers,
    creditors,
    surplus: surplus - opened.sent_to_company,
    declared: estate.declared,
    kept_back,
    sent_to_company: opened.sent_to_company,
  }
}

// A class's dividend is rounded up, and then each share of it is rounded, so a claim's may be under
// two cents above the rate, or under one cent below it.
spec fn keep_to_rate(claims: [ClaimLine], rank: Int, rate: Rate, kept_back: Amount) -> Bool {
  opaque
  every line in claims {
    dividend = line.dividend.paid.units + line.dividend.reserved.units
    exact = line.shortfall() * rate.units
    (if line.rank == rank { (dividend - 2) * 10_000 < exact })
      and (if line.rank == rank and kept_back > 0 { (dividend + 1) * 10_000 > exact })
      and (if (line.rank < rank or rate == 100) and kept_back > 0 { dividend == line.shortfall() })
  }
}

// The costs are those that were entered, and then the losses on sales. None is overpaid.
spec fn are_costs_of(estate: Estate, costs: [CostLine]) -> Bool {
  costs.size >= estate.costs.size
    and (every at, cost in estate.costs { costs[at].amount == cost.amount })
    and costs.sum(cost => cost.amount.units)
      == estate.costs.sum(cost => cost.amount.units)
        + estate.assets.sum(asset => max(asset.sale_costs.units - asset.proceeds.units, 0))
    and every cost in costs {
      cost.sent.units + cost.paid.units + cost.reserved.units <= cost.amount.units
    }
}

// In cents, the general funds that are in no cost's share, dividend or surplus, and aren't kept
// back.
spec fn cut_in(found: Distribution) -> Int {
  found.assets.sum(asset => asset.to_general_funds.units)
    - found.costs.sum(cost => cost.balance().share())
    - found.claims.sum(line => line.dividend.paid.units + line.dividend.reserved.units)
    - found.kept_back.units
    - whole_surplus(found)
}

spec fn whole_surplus(found: Distribution) -> Int {
  found.sent_to_company.units + found.surplus.units
}

spec fn are_in_priority(pledges: [Pledge], assets: [AssetLine], claims: [ClaimLine]) -> Bool {
  opaque
  every at, pledge in pledges {
    pledge.holder < claims.size
      and pledge.asset < assets.size
      and if claims[pledge.holder].shortfall() > 0 {
        assets[pledge.asset].to_general_funds == 0 and every later in at + 1..pledges.size {
          if pledges[later].asset == pledge.asset { pledges[later].drawn == 0 }
        }
      }
  }
}
