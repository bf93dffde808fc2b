// Steps in the proof of `distribute`. None of this is built.
part of distribution

// A creditor's claims add up to the same, whether they're found by its name or by its position.
proof fn claims_by_name(estate: Estate, creditors: [Text], claims: [ClaimLine]) {
  require are_distinct(creditors)
  require claims.size == estate.claims.size and every at, line in claims {
    line.claimed == estate.claims[at].amount
      and line.disputed == estate.claims[at].disputed
      and line.creditor < creditors.size
      and same_name(creditors[line.creditor], estate.claims[at].creditor)
  }

  claim every at, name in creditors {
    sum_for(at, claims, line => line.claimed.units) == estate.claimed_by(name)
  }

  claim every at, name in creditors {
    sum_for(at, claims, line => line.disputed.units) == estate.disputed_of(name)
  }
}

// And so they do if they're found from the list in its account.
proof fn claims_by_account(
  opened: Books,
  creditor: Int,
  amounts: [Amount],
  claims: [ClaimLine],
  figure: fn(ClaimLine) -> Int,
) {
  require lists_claims(opened.mutual, opened.entries) and 0 <= creditor < opened.mutual.size
  require claims.size == opened.entries.size and claims.size == amounts.size
  require every at, line in claims {
    line.creditor == opened.entries[at].creditor and figure(line) == amounts[at].units
  }

  claim opened.mutual[creditor].total_of(amounts) == sum_for(creditor, claims, figure)

  prove opened.mutual[creditor].total_of(amounts)
    == opened.mutual[creditor].claims.map(at => Int(at)).sum(at => (amounts.get(at) else 0).units)

  filter_sum(
    range_list(0, claims.size),
    at => opened.entries[at].creditor == creditor,
    at => (amounts.get(at) else 0).units,
  )
  prove sum_for(creditor, claims, figure)
    == range_list(0, claims.size).sum(at => if opened.entries[at].creditor == creditor {
      (amounts.get(at) else 0).units
    } else {
      0
    })
}

// What `set_off.balances` says of the accounts is true of the claims' lines.
proof fn set_offs_by_creditor(
  opened: Books,
  amounts: [Amount],
  owed: [Amount],
  claims: [ClaimLine],
) {
  require lists_claims(opened.mutual, opened.entries)
  require every account in opened.mutual { account.leaves(amounts, owed) }
  require claims.size == opened.entries.size
    and claims.size == amounts.size
    and claims.size == owed.size
  require every at, line in claims {
    line.creditor == opened.entries[at].creditor
      and line.creditor < opened.mutual.size
      and line.claimed == amounts[at]
      and line.set_off.units == amounts[at].units - owed[at].units
  }

  claim every at, account in opened.mutual {
    sum_for(at, claims, line => line.set_off.units)
      == min(sum_for(at, claims, line => line.claimed.units), account.debt.units)
  } by {
    claims_by_account(opened, at, amounts, claims, line => line.claimed.units)
    claims_by_account(opened, at, owed, claims, line => line.claimed.units - line.set_off.units)
  }

  claim every at, line in claims {
    is_share(
      line.set_off.units,
      opened.mutual[line.creditor].debt.units,
      line.claimed.units,
      sum_for(line.creditor, claims, each => each.claimed.units),
    )
  } by {
    claims_by_account(opened, line.creditor, amounts, claims, each => each.claimed.units)
    prove opened.mutual[line.creditor].claims.map(i => Int(i)).has(at)
  }
}

// The queue has each creditor stand where the estate's agreements put it.
proof fn agreements_by_name(estate: Estate, opened: Books) {
  require is_queue_of(estate, opened.creditors, opened.queue)
  claim every at, name in opened.creditors {
    if opened.queue.is_junior(at) { estate.is_junior(name) }
  } by {
    prove any senior in 0..opened.creditors.size { opened.queue.has_agreement(at, senior) }
  }

  claim every at, name in opened.creditors {
    if opened.queue.is_senior(at) { estate.is_senior(name) }
  }

  claim every junior, name in opened.creditors {
    every senior, other in opened.creditors {
      if estate.has_agreement(name, other) { opened.queue.is_behind(junior, senior) }
    }
  }
}

// What's proved of the creditors' balances before any wait is true of their lines.
proof fn juniors_of_lines(found: Distribution, estate: Estate, opened: Books, before: [Balance]) {
  require is_queue_of(estate, opened.creditors, opened.queue)
  require before.size == opened.creditors.size and found.creditors.size == before.size
  require every at, each in found.creditors {
    each.name == opened.creditors[at]
      and each.balance().is_after_wait(before[at])
      and before[at].is_balanced()
  }

  require serve_seniors_first(before, opened.queue)
    and catch_up.has_no_junior_ahead(before, opened.queue, found.claims)
  claim juniors_come_after_seniors(found, estate)
  claim no_junior_is_ahead_of_a_short_senior(found, estate)
}

// The books have rivals for collateral only where the estate does.
proof fn rivals_by_name(estate: Estate, opened: Books) {
  require opened.holders.size == estate.assets.size
    and every at, holders in opened.holders { are_holders_of(estate.assets[at], holders, estate) }
  require opened.entries.size == estate.claims.size and every at, entry in opened.entries {
    entry.creditor < opened.creditors.size
      and same_name(opened.creditors[entry.creditor], estate.claims[at].creditor)
  }

  require every at, name in opened.creditors {
    if opened.queue.is_junior(at) { estate.is_junior(name) }
  }

  claim if opened.could_pass_collateral() { estate.has_rivals_for_collateral() }
}

// What's proved of a Cover's priorities is true of the lines that are made from it.
proof fn priority_of_lines(cover: Cover, assets: [AssetLine], claims: [ClaimLine]) {
  require cover.is_settled() and assets.map(line => line.to_general_funds) == cover.spare
  require claims.size == cover.owed.size
    and every at, line in claims { line.shortfall() == cover.shortfalls[at].units }
  claim are_in_priority(cover.pledges, assets, claims)
}

// What was sent to a creditor is within its claims' lines, as it's within its account.
proof fn sent_within_claims(opened: Books, owed: [Amount], claims: [ClaimLine]) {
  require lists_claims(opened.mutual, opened.entries) and catch_up.are_within_claims(opened, owed)
  require claims.size == opened.entries.size and claims.size == owed.size
  require every at, line in claims {
    line.creditor == opened.entries[at].creditor
      and line.claimed.units - line.set_off.units == owed[at].units
  }

  claim every at, sent in opened.sent.creditors {
    sent.units + sum_for(at, claims, line => line.set_off.units)
      <= sum_for(at, claims, line => line.claimed.units)
  } by {
    claims_by_account(opened, at, owed, claims, line => line.claimed.units - line.set_off.units)
  }
}

// A wait changes no share. What was sent and all the new money still come to the shares and all
// that's ahead.
proof fn wait_keeps_shares(balances: [Balance], before: [Balance], sent: [Amount]) {
  spec ahead = balances.sum(each => each.ahead.units)

  require are_after_wait(balances, before)
  require before.size == sent.size
    and every at, each in before { each.sent == sent[at] and each.is_balanced() }

  claim balances.size == before.size and every at, each in balances {
    each.owed == before[at].owed
      and each.sent == before[at].sent
      and each.ahead == before[at].ahead
      and each.paid <= before[at].paid
      and each.share() == before[at].share()
      and each.is_balanced()
  }

  claim balances.sum(each => each.share()) == before.sum(each => each.share())
  claim 0 <= ahead <= total(sent)
  claim total(sent) + balances.sum(each => each.paid.units + each.reserved.units)
    == balances.sum(each => each.share()) + ahead
}

// The tables leave out just what's ahead and the creditors' odd cents. So where they leave out
// nothing, no creditor has odd cents.
proof fn cut_of_lines(
  found: Distribution,
  cut: Cut,
  funds: GeneralFunds,
  after_cut: Amount,
  shares: Shares,
  balances: PerPayee<Balance>,
) {
  spec ahead =
    balances.costs.sum(each => each.ahead.units) + balances.creditors.sum(each => each.ahead.units)

  require found.assets.sum(asset => asset.to_general_funds.units) == funds.before_cut.units
  require funds.before_cut.units == cut.amount.units + found.kept_back.units + after_cut.units
  require after_cut.units == total(shares.to_costs) + total(shares.dividends) + whole_surplus(found)
  require found.costs.sum(cost => cost.balance().share())
    == total(shares.to_costs) + total(cut.odd_cents.costs)
  require found.claims.sum(line => line.dividend.paid.units + line.dividend.reserved.units)
    == total(shares.dividends)
  require cut.amount.units == ahead + total(cut.odd_cents.costs) + total(cut.odd_cents.creditors)

  claim cut_in(found) == ahead + total(cut.odd_cents.creditors)
  claim every cents in cut.odd_cents.creditors { cents.units <= cut_in(found) }
}

// What's proved of the shares of the general funds is true of the lines that show them.
proof fn order_of_lines(
  found: Distribution,
  estate: Estate,
  limit: Limit?,
  funds: GeneralFunds,
  after_cut: Amount,
  shares: Shares,
) {
  spec fund = max(after_cut.units - total(funds.costs), 0)
  spec most = funds.before_cut.units - funds.withheld.units

  require is_limit_of(estate, limit) and estate.has_distinct_names()
  require funds.withholds_for(limit) and funds.is_shared_as(after_cut, shares)
  require after_cut.units <= most
  require found.kept_back == 0 or (funds.withheld > 0 and after_cut.units == most)
  require found.declared == estate.declared and whole_surplus(found) == shares.surplus.units
  require found.costs.size == funds.costs.size and every at, cost in found.costs {
    cost.amount == funds.costs[at]
      and shares.to_costs[at].units <= cost.balance().share() <= cost.amount.units
  }

  require found.claims.size == funds.demands.size and every at, line in found.claims {
    line.rank == funds.demands[at].rank
      and line.shortfall() == funds.demands[at].amount.units
      and line.dividend.paid.units + line.dividend.reserved.units == shares.dividends[at].units
  }

  claim costs_come_first(found)
  claim classes_are_paid_in_order(found)
  claim each_class_has_one_rate(found)
  claim keeps_back_only_if_declared(found, estate)
  claim keeps_nothing_from_costs(found)
  claim keeps_to_declared_rate(found, estate)

  if limit is some(its) {
    within_limit(its, fund, found.kept_back, funds.demands, shares.dividends, found.claims)
  }
}

// Where the classes share no more than a limit allows, its class keeps to its rate.
proof fn within_limit(
  limit: Limit,
  fund: Int,
  kept_back: Amount,
  demands: [Demand],
  shares: [Amount],
  claims: [ClaimLine],
) {
  spec owed = owed_in(limit.rank, demands)
  spec reaching = max(fund - owed_above(limit.rank, demands), 0)

  require are_shares_of(fund, demands, shares)
  require fund <= limit.most_for(demands) and (kept_back == 0 or fund == limit.most_for(demands))
  require claims.size == demands.size and every at, line in claims {
    line.rank == demands[at].rank
      and line.shortfall() == demands[at].amount.units
      and line.dividend.paid.units + line.dividend.reserved.units == shares[at].units
  }

  claim keep_to_rate(claims, limit.rank, limit.rate, kept_back)
  claim fund <= demands.sum(demand => demand.amount.units)

  prove every at, demand in demands {
    if demand.rank == limit.rank {
      (shares[at].units - 2) * 10_000 < demand.amount.units * limit.rate.units
        and (kept_back == 0
          or (shares[at].units + 1) * 10_000 > demand.amount.units * limit.rate.units)
    }
  } by {
    if demand.rank == limit.rank {
      share_at_rate(shares[at].units, min(reaching, owed), demand.amount.units, owed, limit.rate)
    }
  }
}

// A share of what a rate comes to on the whole is close to what it comes to on the one demand.
proof fn share_at_rate(share: Int, fund: Int, demand: Int, whole: Int, rate: Rate) {
  require 0 <= demand <= whole and 0 <= fund <= cents_at(whole, rate)
  require is_share(share, fund, demand, whole)
  claim (share - 2) * 10_000 < demand * rate.units
  claim if fund == cents_at(whole, rate) { (share + 1) * 10_000 > demand * rate.units }
}
