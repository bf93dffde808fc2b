// Allows for what was already sent. One who was sent more than its share keeps it, so the others
// share general funds that are cut by as much.
import ./books { Books, Problem }
import ./collateral { Cover }
import ./cut { Cut, Payees }
import ./general_funds { GeneralFunds }
import ./money { Amount, Money, total }
import ./payments { CreditorLine }
import ./reserves { ClaimLine }
import ./subordination { Account }

// What a payee still gets of its share, or else how far it's ahead.
pub data Balance { paid: Amount, reserved: Amount, ahead: Amount }

// What was sent counts first against the payable part of the share, and then against the rest.
pub fn Balance.new(share: Amount, payable: Amount, sent: Amount) -> Balance {
  proved require payable <= share
  claim sent.units + result.paid.units + result.reserved.units - result.ahead.units == share.units
  claim sent.units + result.paid.units == max(payable.units, sent.units)
  claim result.ahead.units == max(sent.units - share.units, 0)

  Balance {
    paid: max(Money(payable) - sent, 0),
    reserved: max(Money(share) - max(payable, sent), 0),
    ahead: max(Money(sent) - share, 0),
  }
}

// The payees are the general costs, and then the creditors.
pub fn least_cut(opened: Books, cover: Cover, funds: GeneralFunds) -> Cut {
  claim if succeeds {
    result.odd_cents.size == opened.costs.size + opened.creditors.size
  }

  claim if succeeds { are_within_claims(opened, cover.owed) }
  claim if succeeds
      and total(opened.sent_to_costs)
          + total(opened.sent_to_creditors)
          + opened.sent_to_company.units
        == 0 {
    result.amount == 0 and total(result.odd_cents) == 0
  }

  sent = opened.sent_to_costs + opened.sent_to_creditors
  if sent.all(amount => amount == 0) and opened.sent_to_company == 0 {
    return Cut.nothing(sent.size)
  }

  secured = opened.mutual.map(mutual => Account {
    owed: mutual.claims.sum(at => cover.owed[at]),
    held: mutual.claims.sum(at => cover.covered(at)),
  })

  check_within_claims(opened, secured)
  check_within_surplus(opened, funds)

  cost_count = opened.costs.size
  in_order = opened.queue.in_order()
  payees = Payees {
    sent,

    // Seniors get their odd cents first, since a junior may have none while they're short.
    order: List.filled_by(cost_count, at => Size(at)) + in_order.map(at => Size(cost_count + at)),
    juniors: in_order.filter(at => opened.queue.is_junior(at)).map(at => Size(cost_count + at)),

    // That's a cent of each cost and each dividend, and one more as a dividend is handed over.
    rounding: Money.units(cost_count + 2 * funds.demands.size),
  }

  cut.least(
    funds.before_cut,
    funds.withheld,
    payees,
    amount => shares_after(amount, opened, funds, secured),
  ) catch missing {
    fail Problem.money_missing(missing.amount)
  }
}

// Each payee's share after a cut. The accounts hold just collateral.
fn shares_after(
  amount: Amount,
  opened: Books,
  funds: GeneralFunds,
  secured: [Account],
) -> List<Amount> {
  require secured.size == opened.creditors.size

  shares = funds.share_out(funds.after_cut(amount))
  var accounts = copy secured
  for at, entry in opened.entries { accounts[entry.creditor].held += shares.dividends[at] }
  _ = opened.queue.turn_over(edit accounts)
  shares.to_costs + accounts.map(account => account.held)
}

// Whether nobody was sent more than its cost, or than what's owed on its claims.
pub spec fn are_within_claims(opened: Books, owed: [Amount]) -> Bool {
  (every at, cost in opened.costs { opened.sent_to_costs[at] <= cost.amount })
    and every at, mutual in opened.mutual {
      opened.sent_to_creditors[at].units <= mutual.total_of(owed)
    }
}

fn check_within_claims(opened: Books, accounts: [Account]) {
  for at, cost in opened.costs {
    excess = Money(opened.sent_to_costs[at]) - cost.amount
    if excess > 0 { fail Problem.sent_too_much(:cost, cost.name, excess) }
  }

  for at, account in accounts {
    excess = Money(opened.sent_to_creditors[at]) - account.owed
    if excess > 0 {
      fail Problem.sent_too_much(:creditor, opened.creditors[at], excess)
    }
  }
}

// Nobody is ahead where there's a surplus, so the company's is the same whatever was sent.
fn check_within_surplus(opened: Books, funds: GeneralFunds) {
  excess = Money(opened.sent_to_company) - funds.surplus()
  if excess > 0 { fail Problem.sent_too_much(:company, opened.company, excess) }
}

// What a junior is ahead by belongs to a senior who isn't whole, so outsiders mustn't bear it.
pub fn check_juniors(opened: Books, claims: [ClaimLine], creditors: [CreditorLine]) {
  proved require creditors.size == opened.creditors.size
  claim if succeeds {
    every junior, each in creditors {
      every senior, other in creditors {
        if opened.queue.is_behind(junior, senior) and each.ahead > 0 {
          other.is_whole_alone(senior, claims)
        }
      }
    }
  }

  if creditors.all(each => each.ahead == 0) { return }

  var is_short_alone = List.filled(creditors.size, false)
  for done, line in claims {
    invariant is_short_alone.size == creditors.size and every each in claims[..done] {
      if each.creditor < creditors.size and not is_short_alone[each.creditor] {
        each.set_off.units + each.allotted() >= each.claimed.units
      }
    }

    if line.dividend.total() < line.unsecured() { is_short_alone[line.creditor] = true }
  }

  for pair in opened.queue.pairs() {
    junior = creditors[pair.junior]
    senior = creditors[pair.senior]
    is_whole = senior.sent >= senior.claimed - senior.set_off or not is_short_alone[pair.senior]
    if junior.ahead > 0 and not is_whole {
      fail Problem.junior_ahead(junior.name, senior.name, junior.ahead)
    }
  }
}
