// Adds up each creditor's claims, and applies the agreements, to get one balance for each payee.
import ./books { Books }
import ./money { Amount, Money }
import ./payees { Balance, PerPayee }
import ./reserves { ClaimLine, are_final }
import ./subordination { Account, Handover, Prospect, Queue, gained_by }

pub data Settlement {
  balances: PerPayee<Balance>,
  totals: List<Totals>,   // one for each creditor
  payable: List<Amount>,  // the part of each creditor's share that no dispute holds up
  handovers: List<Handover>,
}

// One creditor's claim lines, added up.
pub data Totals {
  claimed: Amount = 0,
  disputed: Amount = 0,
  set_off: Amount = 0,
  certain: Amount = 0,
  paid: Amount = 0,
  reserved: Amount = 0,
  at_risk: Amount = 0,
}

// Adds up a figure over one creditor's claims.
pub spec fn sum_for(creditor: Int, claims: [ClaimLine], figure: fn(ClaimLine) -> Int) -> Int {
  claims.sum(line => if line.creditor == creditor { figure(line) } else { 0 })
}

// Whether the creditor at this position is whole by what it was sent, or else before handovers.
pub spec fn is_whole_alone(balance: Balance, at: Int, claims: [ClaimLine]) -> Bool {
  balance.sent >= balance.owed or every line in claims {
    if line.creditor == at { line.set_off.units + line.allotted() >= line.claimed.units }
  }
}

// In cents, the share of the creditor at this position, less what was allotted to its own claims.
pub spec fn gain_of(balance: Balance, at: Int, claims: [ClaimLine]) -> Int {
  balance.share() - sum_for(at, claims, line => line.allotted())
}

// Whether one who stands behind another, directly or through others, gets nothing while that one is
// short.
pub spec fn serve_seniors_first(creditors: [Balance], queue: Queue) -> Bool {
  every junior, each in creditors {
    every senior, other in creditors {
      if queue.is_behind(junior, senior) and other.is_short() { each.share() == 0 }
    }
  }
}

pub fn settle(
  opened: Books,
  to_costs: [Amount],
  claims: [ClaimLine],
  odd_cents: PerPayee<Amount>,
) -> Settlement {
  proved require every line in claims { line.is_within_claim() }
  proved require odd_cents.has_payees_of(opened.sent)
  require to_costs.size == opened.costs.size
  claim are_cost_balances(result.balances.costs, opened, to_costs, odd_cents.costs)
  claim result.balances.costs.sum(each => each.share())
    == money.total(to_costs) + money.total(odd_cents.costs)

  claim result.totals.size == opened.creditors.size and every at, each in result.totals {
    each.claimed.units == sum_for(at, claims, line => line.claimed.units)
      and each.set_off.units == sum_for(at, claims, line => line.set_off.units)
      and each.disputed.units == sum_for(at, claims, line => line.disputed.units)
  }

  claim result.balances.creditors.size == result.totals.size
    and every at, each in result.balances.creditors {
      each.owed.units == result.totals[at].claimed.units - result.totals[at].set_off.units
        and each.sent == opened.sent.creditors[at]
        and each.is_balanced()
    }

  // The creditors' shares are exactly what was allotted to the claims, and the odd cents.
  claim result.balances.creditors.sum(each => each.share())
    == claims.sum(line => line.allotted()) + money.total(odd_cents.creditors)

  claim every at, each in result.balances.creditors {
    each.share() <= each.owed.units
      and (each.paid == 0
        or each.sent.units + each.paid.units <= sum_for(at, claims, line => line.certain.units))
  }

  // One who stands behind nobody has now had at least what it would with no agreements.
  claim every at, each in result.balances.creditors {
    if not opened.queue.is_junior(at) {
      each.sent.units + each.paid.units
        >= sum_for(at, claims, line => line.collateral.paid.units + line.dividend.paid.units)
    }
  }

  // Only a junior loses by the agreements, and only a senior gains.
  claim every at, each in result.balances.creditors {
    (opened.queue.is_junior(at) or gain_of(each, at, claims) >= 0)
      and (opened.queue.is_senior(at) or gain_of(each, at, claims) <= odd_cents.creditors[at].units)
  }

  // Its gain or loss is just what the handovers say, and those go only to a junior's own seniors.
  claim every at, each in result.balances.creditors {
    gain_of(each, at, claims) == gained_by(at, result.handovers) + odd_cents.creditors[at].units
  }

  claim every each in result.handovers { opened.queue.is_behind(each.junior, each.senior) }

  claim serve_seniors_first(result.balances.creditors, opened.queue)

  claim if are_final(claims) {
    every each in result.balances.creditors { each.reserved == 0 }
  }

  totals = totals_by_creditor(opened.creditors.size, claims)

  var allotted = totals.map(each => Account {
    owed: each.claimed - each.set_off,
    held: each.paid + each.reserved,
  })

  prove allotted.sum(each => each.held.units) == claims.sum(line => line.allotted())
  handovers = opened.queue.turn_over(edit allotted)
  opened.queue.top_up(edit allotted, odd_cents.creditors)
  classes = plain_classes(opened, claims)
  safe =
    opened.queue.safe_to_pay(List.filled_by(totals.size, at => totals[at].prospect(classes[at])))

  payable: List<Amount> = List.filled_by(totals.size, at => min(safe[at], allotted[at].held))
  creditors = List.filled_by(totals.size, at => {
    Balance.new(allotted[at].owed, allotted[at].held, payable[at], opened.sent.creditors[at])
  })

  costs = cost_balances(opened, to_costs, odd_cents.costs)
  Settlement { balances: PerPayee { costs, creditors }, totals, payable, handovers }
}

// No dispute bears on a cost, so all of its share is payable.
fn cost_balances(opened: Books, shares: [Amount], odd_cents: [Amount]) -> List<Balance> {
  proved require shares.size == opened.costs.size and odd_cents.size == opened.costs.size
  claim are_cost_balances(result, opened, shares, odd_cents)
  claim result.sum(each => each.share()) == money.total(shares) + money.total(odd_cents)

  List.filled_by(opened.costs.size, at => {
    share = shares[at] + odd_cents[at]
    Balance.new(opened.costs[at].amount, share, share, opened.sent.costs[at])
  })
}

// Whether each cost has its share and its odd cents, within its amount, and nothing reserved.
pub spec fn are_cost_balances(
  balances: [Balance],
  opened: Books,
  shares: [Amount],
  odd_cents: [Amount],
) -> Bool {
  balances.size == opened.costs.size
    and shares.size == balances.size
    and odd_cents.size == balances.size
    and every at, each in balances {
      each.owed == opened.costs[at].amount
        and each.sent == opened.sent.costs[at]
        and each.share() == shares[at].units + odd_cents[at].units
        and each.share() <= each.owed.units
        and each.is_balanced()
        and each.reserved == 0
    }
}

// The part of the set-off that the undisputed claims don't cover.
pub fn Totals.set_off_in_dispute(self) -> Amount {
  max(Money(@set_off) - (@claimed - @disputed), 0)
}

spec fn Totals.is_within_claims(self) -> Bool {
  @set_off.units + @paid.units + @reserved.units <= @claimed.units and @paid <= @certain
}

spec fn Totals.is_final(self) -> Bool {
  @certain.units == @claimed.units - @set_off.units and @reserved == 0
}

// A reserve lessens the need, as the creditor either gets it or turns out not to be owed it. Only
// collateral that's at risk can go elsewhere while it's still owed.
fn Totals.prospect(self, plain_class: Size?) -> Prospect {
  owed = @claimed - @set_off
  Prospect {
    certain: @certain,
    own: @paid,
    need: owed - @paid - @reserved + @at_risk,
    is_in_doubt: @certain < owed or @reserved > 0,
    plain_class,
  }
}

// For each creditor, the class of all its claims, if none of them is disputed or secured.
fn plain_classes(opened: Books, claims: [ClaimLine]) -> List<Size?> {
  secured = Set.of(opened.holders.flat_map(holders => copy holders))
  opened.mutual.map(account => {
    rank = claims[account.claims[0]].rank
    are_plain = account.claims.all(
      at => claims[at].rank == rank and claims[at].disputed == 0 and not secured.has(at)
    )
    if are_plain { some(rank) } else { none }
  })
}

fn totals_by_creditor(creditor_count: Size, claims: [ClaimLine]) -> List<Totals> {
  proved require every line in claims { line.is_within_claim() }

  // So the checks on an Account and on a Prospect can't fail.
  claim every each in result { each.is_within_claims() }
  claim result.size == creditor_count
  claim result.sum(each => each.paid.units + each.reserved.units)
    == claims.sum(line => line.allotted())
  claim every at, each in result {
    each.claimed.units == sum_for(at, claims, line => line.claimed.units)
      and each.set_off.units == sum_for(at, claims, line => line.set_off.units)
      and each.certain.units == sum_for(at, claims, line => line.certain.units)
      and each.paid.units
        == sum_for(at, claims, line => line.collateral.paid.units + line.dividend.paid.units)
  }

  claim every at, each in result {
    each.disputed.units == sum_for(at, claims, line => line.disputed.units)
  }

  claim every at, each in result {
    each.paid.units + each.reserved.units == sum_for(at, claims, line => line.allotted())
  }

  claim if are_final(claims) {
    every each in result { each.is_final() }
  }

  var totals = List.filled(creditor_count, Totals {})
  for line in claims {
    edit total = totals[line.creditor]
    total.claimed += line.claimed
    total.disputed += line.disputed
    total.set_off += line.set_off
    total.certain += line.certain
    total.paid += line.paid()
    total.reserved += line.reserved()
    total.at_risk += line.at_risk
  }

  totals
}
