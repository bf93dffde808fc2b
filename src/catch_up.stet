// Allows for what was already sent. One who was sent more than its share keeps it, so the others
// share general funds that are cut by as much.
import ./books { Books, Problem }
import ./collateral { Cover }
import ./cut { Cut, Search }
import ./general_funds { GeneralFunds }
import ./money { Amount, Money, total }
import ./payees { Balance, Payee, PerPayee, sum_of }
import ./payments { is_whole_alone }
import ./reserves { ClaimLine }
import ./subordination { Account, Queue }

// Fails if anyone was sent too much, or if cutting all the general funds isn't enough.
pub fn least_cut(opened: Books, cover: Cover, funds: GeneralFunds) -> Cut {
  claim if succeeds { result.odd_cents.has_payees_of(opened.sent) }
  claim if succeeds { are_within_claims(opened, cover.owed) }
  claim if succeeds
      and total(opened.sent.costs) + total(opened.sent.creditors) + opened.sent_to_company.units
        == 0 {
    result.amount == 0 and total(result.odd_cents.costs) + total(result.odd_cents.creditors) == 0
  }

  if not opened.sent.any(amount => amount > 0) and opened.sent_to_company == 0 {
    return Cut { amount: 0, odd_cents: opened.sent.zeros() }
  }

  secured = opened.mutual.map(mutual => Account {
    owed: mutual.claims.sum(at => cover.owed[at]),
    held: mutual.claims.sum(at => cover.covered(at)),
  })

  check_within_claims(opened, secured)
  check_within_surplus(opened, funds)

  in_order = opened.queue.in_order()
  search = Search {
    sent: opened.sent,

    // Seniors get their odd cents first, since a junior may have none while they're short.
    order: List.filled_by(opened.costs.size, at => Payee.cost(at))
      + in_order.map(at => Payee.creditor(at)),
    juniors: in_order.filter(at => opened.queue.is_junior(at)).map(at => Payee.creditor(at)),

    // That's a cent of each cost and each dividend, and one more as a dividend is handed over.
    rounding: Money.units(opened.costs.size + 2 * funds.demands.size),
  }

  cut.least(
    funds.before_cut,
    funds.withheld,
    search,
    amount => shares_after(amount, opened, funds, secured),
  ) catch missing {
    fail Problem.money_missing(missing.amount)
  }
}

// Each payee's share after a cut. The accounts hold just collateral.
fn shares_after(
  amount: Amount,
  opened: Books,
  funds: GeneralFunds,
  secured: [Account],
) -> PerPayee<Amount> {
  require secured.size == opened.creditors.size

  shares = funds.share_out(funds.after_cut(amount))
  var accounts = copy secured
  for at, entry in opened.entries { accounts[entry.creditor].held += shares.dividends[at] }
  _ = opened.queue.turn_over(edit accounts)
  PerPayee { costs: shares.to_costs, creditors: accounts.map(account => account.held) }
}

// Whether nobody was sent more than its cost, or than what's owed on its claims.
pub spec fn are_within_claims(opened: Books, owed: [Amount]) -> Bool {
  (every at, cost in opened.costs { opened.sent.costs[at] <= cost.amount })
    and every at, mutual in opened.mutual {
      opened.sent.creditors[at].units <= mutual.total_of(owed)
    }
}

fn check_within_claims(opened: Books, accounts: [Account]) {
  for at, cost in opened.costs {
    excess = Money(opened.sent.costs[at]) - cost.amount
    if excess > 0 { fail Problem.sent_too_much(:cost, cost.name, excess) }
  }

  for at, account in accounts {
    excess = Money(opened.sent.creditors[at]) - account.owed
    if excess > 0 {
      fail Problem.sent_too_much(:creditor, opened.creditors[at], excess)
    }
  }
}

// Nobody is ahead where there's a surplus, so the company's is the same whatever was sent.
fn check_within_surplus(opened: Books, funds: GeneralFunds) {
  excess = Money(opened.sent_to_company) - funds.surplus()
  if excess > 0 { fail Problem.sent_too_much(:company, opened.company, excess) }
}

// Whether a junior is ahead only where each of its seniors is whole without it.
pub spec fn has_no_junior_ahead(creditors: [Balance], queue: Queue, claims: [ClaimLine]) -> Bool {
  every junior, each in creditors {
    every senior, other in creditors {
      if queue.is_behind(junior, senior) and each.ahead > 0 {
        is_whole_alone(other, senior, claims)
      }
    }
  }
}

// What a junior is ahead by belongs to a senior who isn't whole, so outsiders mustn't bear it.
pub fn check_juniors(opened: Books, claims: [ClaimLine], creditors: [Balance]) {
  proved require creditors.size == opened.creditors.size
  claim if succeeds { has_no_junior_ahead(creditors, opened.queue, claims) }

  if creditors.all(each => each.ahead == 0) { return }

  var is_short_alone = List.filled(creditors.size, false)
  for done, line in claims {
    invariant is_short_alone.size == creditors.size and every each in claims[..done] {
      if each.creditor < creditors.size and not is_short_alone[each.creditor] {
        each.set_off.units + each.allotted() >= each.claimed.units
      }
    }

    if line.dividend.total() < line.unsecured() { is_short_alone[line.creditor] = true }
  }

  for pair in opened.queue.pairs() {
    junior = creditors[pair.junior]
    senior = creditors[pair.senior]
    is_whole = senior.sent >= senior.owed or not is_short_alone[pair.senior]
    if junior.ahead > 0 and not is_whole {
      fail Problem.junior_ahead(
        opened.creditors[pair.junior],
        opened.creditors[pair.senior],
        junior.ahead,
      )
    }
  }
}

// The search for the cut works the shares out by a shorter way, so the balances have to bear it
// out.
pub fn check_cut(found: Cut, balances: PerPayee<Balance>) {
  claim balances.costs.sum(each => each.ahead.units)
      + balances.creditors.sum(each => each.ahead.units)
      + total(found.odd_cents.costs)
      + total(found.odd_cents.creditors)
    == found.amount.units

  if sum_of(balances.map(each => each.ahead)) + sum_of(found.odd_cents) != found.amount {
    panic("a cut goes to those who are ahead, apart from its odd cents")
  }
}
