// Adds up each creditor's claims, and applies the agreements, to get one payment and one reserve.
import ./books { Books }
import ./catch_up { Balance }
import ./money { Amount, Money }
import ./reserves { ClaimLine }
import ./subordination { Account, Handover, Prospect, gained_by }

pub data CreditorLine {
  name: Text,
  claimed: Amount,
  set_off: Amount,
  paid: Amount,        // what the liquidator sends now
  reserved: Amount,    // what he holds for this creditor until the disputes are decided
  still_owes: Amount,  // the rest of its debt to the company, which is yet to be collected

  // A distribution that was saved without these opens.
  may_also_owe: Amount = 0,  // how much more it owes if every dispute fails
  sent: Amount = 0,          // what it has already had
  ahead: Amount = 0,         // how much more that is than its share
}

// In cents, all that it has had, is paid now and has reserved.
pub spec fn CreditorLine.in_all(self) -> Int { @sent.units + @paid.units + @reserved.units }

pub spec fn CreditorLine.share(self) -> Int { @in_all() - @ahead.units }

// Whether its share is less than it's owed.
pub spec fn CreditorLine.is_short(self) -> Bool { @set_off.units + @share() < @claimed.units }

// Whether it can only be ahead by money that it was sent, and then gets no more.
pub spec fn CreditorLine.is_balanced(self) -> Bool {
  @ahead <= @sent and (@ahead == 0 or (@paid == 0 and @reserved == 0))
}

// Whether the creditor at this position is whole by what it was sent, or else before handovers.
pub spec fn CreditorLine.is_whole_alone(self, at: Int, claims: [ClaimLine]) -> Bool {
  @set_off.units + @sent.units >= @claimed.units or every line in claims {
    if line.creditor == at { line.set_off.units + line.allotted() >= line.claimed.units }
  }
}

// In cents, the share of the creditor at this position, less what was allotted to its own claims.
pub spec fn CreditorLine.gain(self, at: Int, claims: [ClaimLine]) -> Int {
  @share() - sum_for(at, claims, line => line.allotted())
}

pub fn CreditorLine.owed(self) -> Amount { @claimed - @set_off }

// As `share` is for claims.
pub fn CreditorLine.whole_share(self) -> Amount { @sent + @paid + @reserved - @ahead }

pub data Settlement {
  creditors: List<CreditorLine>,
  handovers: List<Handover>,
  payable: List<Amount>,  // the part of each creditor's share that no dispute holds up
}

// One creditor's claim lines, added up.
data Totals {
  claimed: Amount = 0,
  disputed: Amount = 0,
  set_off: Amount = 0,
  certain: Amount = 0,
  paid: Amount = 0,
  reserved: Amount = 0,
  at_risk: Amount = 0,
}

// Adds up a figure over one creditor's claims.
pub spec fn sum_for(creditor: Int, claims: [ClaimLine], figure: fn(ClaimLine) -> Int) -> Int {
  claims.sum(line => if line.creditor == creditor { figure(line) } else { 0 })
}

pub spec fn are_final(claims: [ClaimLine]) -> Bool {
  every line in claims { line.is_final() }
}

pub fn settle(opened: Books, claims: [ClaimLine], odd_cents: [Amount]) -> Settlement {
  proved require every line in claims { line.is_within_claim() }
  proved require odd_cents.size == opened.creditors.size
  claim result.creditors.map(each => each.name) == opened.creditors
  claim result.creditors.map(each => each.sent) == opened.sent_to_creditors
  claim every each in result.creditors { each.is_balanced() }

  claim every at, each in result.creditors {
    each.claimed.units == sum_for(at, claims, line => line.claimed.units)
      and each.set_off.units == sum_for(at, claims, line => line.set_off.units)
      and at < opened.mutual.size
      and each.still_owes.units == opened.mutual[at].debt.units - each.set_off.units
  }

  claim every at, each in result.creditors {
    each.may_also_owe.units == max(
      each.set_off.units - (each.claimed.units - sum_for(at, claims, line => line.disputed.units)),
      0,
    )
  }

  // The creditors' shares are exactly what was allotted to the claims, and the odd cents.
  claim result.creditors.sum(each => each.share())
    == claims.sum(line => line.allotted()) + money.total(odd_cents)

  claim every at, each in result.creditors {
    each.set_off.units + each.share() <= sum_for(at, claims, line => line.claimed.units)
      and (each.paid == 0
        or each.sent.units + each.paid.units <= sum_for(at, claims, line => line.certain.units))
  }

  // One who stands behind nobody has now had at least what it would with no agreements.
  claim every at, each in result.creditors {
    if not opened.queue.is_junior(at) {
      each.sent.units + each.paid.units
        >= sum_for(at, claims, line => line.collateral.paid.units + line.dividend.paid.units)
    }
  }

  // Only a junior loses by the agreements, and only a senior gains.
  claim every at, each in result.creditors {
    (opened.queue.is_junior(at) or each.gain(at, claims) >= 0)
      and (opened.queue.is_senior(at) or each.gain(at, claims) <= odd_cents[at].units)
  }

  // Its gain or loss is just what the handovers say, and those go only to a junior's own seniors.
  claim every at, each in result.creditors {
    each.gain(at, claims) == gained_by(at, result.handovers) + odd_cents[at].units
  }

  claim every each in result.handovers { opened.queue.is_behind(each.junior, each.senior) }

  // One who stands behind another, directly or through others, gets nothing while that one is
  // short.
  claim every junior, each in result.creditors {
    every senior, other in result.creditors {
      if opened.queue.is_behind(junior, senior) and other.is_short() { each.share() == 0 }
    }
  }

  claim if are_final(claims) {
    every each in result.creditors { each.reserved == 0 }
  }

  totals = totals_by_creditor(opened.creditors.size, claims)

  var allotted = totals.map(each => Account {
    owed: each.claimed - each.set_off,
    held: each.paid + each.reserved,
  })

  prove allotted.sum(each => each.held.units) == claims.sum(line => line.allotted())
  handovers = opened.queue.turn_over(edit allotted)
  opened.queue.top_up(edit allotted, odd_cents)
  classes = plain_classes(opened, claims)
  safe =
    opened.queue.safe_to_pay(List.filled_by(totals.size, at => totals[at].prospect(classes[at])))

  payable: List<Amount> = List.filled_by(totals.size, at => min(safe[at], allotted[at].held))
  creditors = List.filled_by(totals.size, at => {
    balance = Balance.new(allotted[at].held, payable[at], opened.sent_to_creditors[at])
    CreditorLine {
      name: opened.creditors[at],
      claimed: totals[at].claimed,
      set_off: totals[at].set_off,
      paid: balance.paid,
      reserved: balance.reserved,
      still_owes: opened.mutual[at].debt - totals[at].set_off,
      may_also_owe: totals[at].set_off_in_dispute(),
      sent: opened.sent_to_creditors[at],
      ahead: balance.ahead,
    }
  })

  Settlement { creditors, handovers, payable }
}

// Moves what waits from each payment to the reserve.
pub fn after_wait(creditors: [CreditorLine], waits: [Amount]) -> List<CreditorLine> {
  proved require waits.size == creditors.size
  claim result.size == creditors.size and every at, line in result {
    line.name == creditors[at].name
      and line.claimed == creditors[at].claimed
      and line.set_off == creditors[at].set_off
      and line.still_owes == creditors[at].still_owes
      and line.may_also_owe == creditors[at].may_also_owe
      and line.sent == creditors[at].sent
      and line.ahead == creditors[at].ahead
      and line.paid.units == creditors[at].paid.units - waits[at].units
      and line.reserved.units == creditors[at].reserved.units + waits[at].units
  }

  claim result.map(line => line.name) == creditors.map(line => line.name)
  claim result.sum(line => line.share()) == creditors.sum(line => line.share())

  List.filled_by(creditors.size, at => CreditorLine {
    ..creditors[at],
    paid: creditors[at].paid - waits[at],
    reserved: creditors[at].reserved + waits[at],
  })
}

// The part of the set-off that the undisputed claims don't cover.
fn Totals.set_off_in_dispute(self) -> Amount { max(Money(@set_off) - (@claimed - @disputed), 0) }

spec fn Totals.is_within_claims(self) -> Bool {
  @set_off.units + @paid.units + @reserved.units <= @claimed.units and @paid <= @certain
}

spec fn Totals.is_final(self) -> Bool {
  @certain.units == @claimed.units - @set_off.units and @reserved == 0
}

// A reserve lessens the need, as the creditor either gets it or turns out not to be owed it. Only
// collateral that's at risk can go elsewhere while it's still owed.
fn Totals.prospect(self, plain_class: Size?) -> Prospect {
  owed = @claimed - @set_off
  Prospect {
    certain: @certain,
    own: @paid,
    need: owed - @paid - @reserved + @at_risk,
    is_in_doubt: @certain < owed or @reserved > 0,
    plain_class,
  }
}

// For each creditor, the class of all its claims, if none of them is disputed or secured.
fn plain_classes(opened: Books, claims: [ClaimLine]) -> List<Size?> {
  secured = Set.of(opened.holders.flat_map(holders => copy holders))
  opened.mutual.map(account => {
    rank = claims[account.claims[0]].rank
    are_plain = account.claims.all(
      at => claims[at].rank == rank and claims[at].disputed == 0 and not secured.has(at)
    )
    if are_plain { some(rank) } else { none }
  })
}

fn totals_by_creditor(creditor_count: Size, claims: [ClaimLine]) -> List<Totals> {
  proved require every line in claims { line.is_within_claim() }

  // So the checks on an Account and on a Prospect can't fail.
  claim every each in result { each.is_within_claims() }
  claim result.size == creditor_count
  claim result.sum(each => each.paid.units + each.reserved.units)
    == claims.sum(line => line.allotted())
  claim every at, each in result {
    each.claimed.units == sum_for(at, claims, line => line.claimed.units)
      and each.set_off.units == sum_for(at, claims, line => line.set_off.units)
      and each.certain.units == sum_for(at, claims, line => line.certain.units)
      and each.paid.units
        == sum_for(at, claims, line => line.collateral.paid.units + line.dividend.paid.units)
  }

  claim every at, each in result {
    each.disputed.units == sum_for(at, claims, line => line.disputed.units)
  }

  claim every at, each in result {
    each.paid.units + each.reserved.units == sum_for(at, claims, line => line.allotted())
  }

  claim if are_final(claims) {
    every each in result { each.is_final() }
  }

  var totals = List.filled(creditor_count, Totals {})
  for line in claims {
    edit total = totals[line.creditor]
    total.claimed += line.claimed
    total.disputed += line.disputed
    total.set_off += line.set_off
    total.certain += line.certain
    total.paid += line.paid()
    total.reserved += line.reserved()
    total.at_risk += line.at_risk
  }

  totals
}
