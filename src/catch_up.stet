// Allows for what was already sent. One who was sent more than its share keeps it, so the others
// share general funds that are cut by as much.
import ./books { Books, Problem }
import ./collateral { Cover }
import ./cut { Cut, Payees }
import ./money { Amount, Money, pro_rata }
import ./payments { CreditorLine }
import ./reserves { ClaimLine }
import ./subordination { Account }
import ./waterfall { Demand }

// What a payee still gets of its share, or else how far it's ahead.
pub data Balance { paid: Amount, reserved: Amount, ahead: Amount }

// What was sent counts first against the payable part of the share, and then against the rest.
pub fn Balance.new(share: Amount, payable: Amount, sent: Amount) -> Balance {
  Balance {
    paid: max(Money(payable) - sent, 0),
    reserved: max(Money(share) - max(payable, sent), 0),
    ahead: max(Money(sent) - share, 0),
  }
}

// The payees are the general costs, and then the creditors.
pub fn least_cut(opened: Books, cover: Cover, demands: [Demand], rank_count: Size) -> Cut {
  sent = opened.sent_to_costs + opened.sent_to_creditors
  if sent.all(amount => amount == 0) { return Cut.nothing(sent.size) }

  secured = opened.mutual.map(mutual => Account {
    owed: mutual.claims.sum(at => cover.owed[at]),
    held: mutual.claims.sum(at => cover.covered(at)),
  })

  check_within_claims(opened, secured)

  costs = opened.costs.map(cost => cost.amount)
  in_order = opened.queue.in_order()
  payees = Payees {
    sent,

    // Seniors get their odd cents first, since a junior may have none while they're short.
    order: List.filled_by(costs.size, at => Size(at)) + in_order.map(at => Size(costs.size + at)),
    juniors: in_order.filter(at => opened.queue.is_junior(at)).map(at => Size(costs.size + at)),

    // That's a cent of each cost and each dividend, and one more as a dividend is handed over.
    rounding: Money.units(costs.size + 2 * demands.size),
  }

  free = cover.spare.sum(spare => spare)
  cut.least(free, payees, amount => {
    to_costs = pro_rata(free - amount, costs)
    to_classes = free - amount - to_costs.sum(share => share)
    dividends = waterfall.pay_by_rank(to_classes, demands, rank_count)
    var accounts = copy secured
    for at, entry in opened.entries { accounts[entry.creditor].held += dividends.shares[at] }
    _ = opened.queue.turn_over(edit accounts)
    to_costs + accounts.map(account => account.held)
  }) catch missing {
    fail Problem.money_missing(missing.amount)
  }
}

fn check_within_claims(opened: Books, accounts: [Account]) {
  for at, cost in opened.costs {
    excess = Money(opened.sent_to_costs[at]) - cost.amount
    if excess > 0 { fail Problem.sent_too_much(:cost, cost.name, excess) }
  }

  for at, account in accounts {
    excess = Money(opened.sent_to_creditors[at]) - account.owed
    if excess > 0 {
      fail Problem.sent_too_much(:creditor, opened.creditors[at], excess)
    }
  }
}

// What a junior is ahead by belongs to a senior who isn't whole, so outsiders mustn't bear it.
pub fn check_juniors(opened: Books, claims: [ClaimLine], creditors: [CreditorLine]) {
  if creditors.all(each => each.ahead == 0) { return }

  var is_short_alone = List.filled(creditors.size, false)
  for line in claims {
    if line.dividend.total() < line.unsecured() { is_short_alone[line.creditor] = true }
  }

  for pair in opened.queue.pairs() {
    junior = creditors[pair.junior]
    senior = creditors[pair.senior]
    is_whole = senior.sent >= senior.claimed - senior.set_off or not is_short_alone[pair.senior]
    if junior.ahead > 0 and not is_whole {
      fail Problem.junior_ahead(junior.name, senior.name, junior.ahead)
    }
  }
}
