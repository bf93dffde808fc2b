// Steps in the proof of `distribute`. None of this is built.
part of distribution

// A creditor's claims add up to the same, whether they're found by its name or by its position.
proof fn claims_by_name(estate: Estate, creditors: [Text], claims: [ClaimLine]) {
  require are_distinct(creditors)
  require claims.size == estate.claims.size and every at, line in claims {
    line.claimed == estate.claims[at].amount
      and line.disputed == estate.claims[at].disputed
      and line.creditor < creditors.size
      and same_name(creditors[line.creditor], estate.claims[at].creditor)
  }

  claim every at, name in creditors {
    sum_for(at, claims, line => line.claimed.units) == estate.claimed_by(name)
  }

  claim every at, name in creditors {
    sum_for(at, claims, line => line.disputed.units) == estate.disputed_of(name)
  }
}

// And so they do if they're found from the list in its account.
proof fn claims_by_account(
  opened: Books,
  creditor: Int,
  amounts: [Amount],
  claims: [ClaimLine],
  figure: fn(ClaimLine) -> Int,
) {
  require lists_claims(opened.mutual, opened.entries) and 0 <= creditor < opened.mutual.size
  require claims.size == opened.entries.size and claims.size == amounts.size
  require every at, line in claims {
    line.creditor == opened.entries[at].creditor and figure(line) == amounts[at].units
  }

  claim opened.mutual[creditor].total_of(amounts) == sum_for(creditor, claims, figure)

  prove opened.mutual[creditor].total_of(amounts)
    == opened.mutual[creditor].claims.map(at => Int(at)).sum(at => (amounts.get(at) else 0).units)

  filter_sum(
    range_list(0, claims.size),
    at => opened.entries[at].creditor == creditor,
    at => (amounts.get(at) else 0).units,
  )
  prove sum_for(creditor, claims, figure)
    == range_list(0, claims.size).sum(at => if opened.entries[at].creditor == creditor {
      (amounts.get(at) else 0).units
    } else {
      0
    })
}

// What `set_off.balances` says of the accounts is true of the claims' lines.
proof fn set_offs_by_creditor(
  opened: Books,
  amounts: [Amount],
  owed: [Amount],
  claims: [ClaimLine],
) {
  require lists_claims(opened.mutual, opened.entries)
  require every account in opened.mutual { account.leaves(amounts, owed) }
  require claims.size == opened.entries.size
    and claims.size == amounts.size
    and claims.size == owed.size
  require every at, line in claims {
    line.creditor == opened.entries[at].creditor
      and line.creditor < opened.mutual.size
      and line.claimed == amounts[at]
      and line.set_off.units == amounts[at].units - owed[at].units
  }

  claim every at, account in opened.mutual {
    sum_for(at, claims, line => line.set_off.units)
      == min(sum_for(at, claims, line => line.claimed.units), account.debt.units)
  } by {
    claims_by_account(opened, at, amounts, claims, line => line.claimed.units)
    claims_by_account(opened, at, owed, claims, line => line.claimed.units - line.set_off.units)
  }

  claim every at, line in claims {
    is_share(
      line.set_off.units,
      opened.mutual[line.creditor].debt.units,
      line.claimed.units,
      sum_for(line.creditor, claims, each => each.claimed.units),
    )
  } by {
    claims_by_account(opened, line.creditor, amounts, claims, each => each.claimed.units)
    prove opened.mutual[line.creditor].claims.map(i => Int(i)).has(at)
  }
}

// The queue has each creditor stand where the estate's agreements put it.
proof fn agreements_by_name(estate: Estate, opened: Books) {
  require is_queue_of(estate, opened.creditors, opened.queue)
  claim every at, name in opened.creditors {
    if opened.queue.is_junior(at) { estate.is_junior(name) }
  } by {
    prove any senior in 0..opened.creditors.size { opened.queue.has_agreement(at, senior) }
  }

  claim every at, name in opened.creditors {
    if opened.queue.is_senior(at) { estate.is_senior(name) }
  }

  claim every junior, name in opened.creditors {
    every senior, other in opened.creditors {
      if estate.has_agreement(name, other) { opened.queue.is_behind(junior, senior) }
    }
  }
}

// The books have rivals for collateral only where the estate does.
proof fn rivals_by_name(estate: Estate, opened: Books) {
  require opened.holders.size == estate.assets.size
    and every at, holders in opened.holders { are_holders_of(estate.assets[at], holders, estate) }
  require opened.entries.size == estate.claims.size and every at, entry in opened.entries {
    entry.creditor < opened.creditors.size
      and same_name(opened.creditors[entry.creditor], estate.claims[at].creditor)
  }

  require every at, name in opened.creditors {
    if opened.queue.is_junior(at) { estate.is_junior(name) }
  }

  claim if opened.has_rivals_for_collateral() { estate.has_rivals_for_collateral() }
}

// What's proved of a Cover's priorities is true of the lines that are made from it.
proof fn priority_of_lines(cover: Cover, assets: [AssetLine], claims: [ClaimLine]) {
  require cover.is_settled() and assets.map(line => line.to_general_funds) == cover.spare
  require claims.size == cover.owed.size
    and every at, line in claims { line.shortfall() == cover.shortfalls[at].units }
  claim are_in_priority(cover.pledges, assets, claims)
}

// What was sent to a creditor is within its claims' lines, as it's within its account.
proof fn sent_within_claims(opened: Books, owed: [Amount], claims: [ClaimLine]) {
  require lists_claims(opened.mutual, opened.entries) and catch_up.are_within_claims(opened, owed)
  require claims.size == opened.entries.size and claims.size == owed.size
  require every at, line in claims {
    line.creditor == opened.entries[at].creditor
      and line.claimed.units - line.set_off.units == owed[at].units
  }

  claim every at, sent in opened.sent.creditors {
    sent.units + sum_for(at, claims, line => line.set_off.units)
      <= sum_for(at, claims, line => line.claimed.units)
  } by {
    claims_by_account(opened, at, owed, claims, line => line.claimed.units - line.set_off.units)
  }
}

// What was sent and all the new money come to the shares and all that's ahead.
proof fn balances_add_up(balances: [Balance], sent: [Amount]) {
  spec ahead = balances.sum(each => each.ahead.units)

  require balances.size == sent.size
    and every at, each in balances { each.sent == sent[at] and each.is_balanced() }

  claim 0 <= ahead <= total(sent)
  claim total(sent) + balances.sum(each => each.paid.units + each.reserved.units)
    == balances.sum(each => each.share()) + ahead
}

// Where the classes share no more than a limit allows, its class keeps to its rate.
proof fn within_limit(
  limit: Limit,
  fund: Int,
  kept_back: Amount,
  demands: [Demand],
  shares: [Amount],
  claims: [ClaimLine],
) {
  spec owed = owed_in(limit.rank, demands)
  spec reaching = max(fund - owed_above(limit.rank, demands), 0)

  require are_shares_of(fund, demands, shares)
  require fund <= limit.most_for(demands) and (kept_back == 0 or fund == limit.most_for(demands))
  require claims.size == demands.size and every at, line in claims {
    line.rank == demands[at].rank
      and line.shortfall() == demands[at].amount.units
      and line.dividend.paid.units + line.dividend.reserved.units == shares[at].units
  }

  claim keep_to_rate(claims, limit.rank, limit.rate, kept_back)
  claim fund <= demands.sum(demand => demand.amount.units)

  prove every at, demand in demands {
    if demand.rank == limit.rank {
      (shares[at].units - 2) * 10_000 < demand.amount.units * limit.rate.units
        and (kept_back == 0
          or (shares[at].units + 1) * 10_000 > demand.amount.units * limit.rate.units)
    }
  } by {
    if demand.rank == limit.rank {
      share_at_rate(shares[at].units, min(reaching, owed), demand.amount.units, owed, limit.rate)
    }
  }
}

// A share of what a rate comes to on the whole is close to what it comes to on the one demand.
proof fn share_at_rate(share: Int, fund: Int, demand: Int, whole: Int, rate: Rate) {
  require 0 <= demand <= whole and 0 <= fund <= cents_at(whole, rate)
  require is_share(share, fund, demand, whole)
  claim (share - 2) * 10_000 < demand * rate.units
  claim if fund == cents_at(whole, rate) { (share + 1) * 10_000 > demand * rate.units }
}
