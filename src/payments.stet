// Adds up each creditor's claims, and applies the agreements, to get one payment and one reserve.
import ./books { Books }
import ./money { Amount, fraction }
import ./reserves { ClaimLine }
import ./subordination { Account, Handover }

pub data CreditorLine {
  name: Text,
  claimed: Amount,
  set_off: Amount,
  paid: Amount,        // what the liquidator sends now
  reserved: Amount,    // what he holds for this creditor until the disputes are decided
  still_owes: Amount,  // the rest of its debt to the company, which is yet to be collected
}

pub data Settlement { creditors: List<CreditorLine>, handovers: List<Handover> }

// One creditor's claim lines, added up.
data Totals {
  claimed: Amount = 0,
  set_off: Amount = 0,
  certain: Amount = 0,
  paid: Amount = 0,
  reserved: Amount = 0,
}

pub fn settle(opened: Books, claims: [ClaimLine]) -> Settlement {
  totals = totals_by_creditor(opened.creditors.size, claims)

  var allotted = totals.map(each => Account {
    owed: each.claimed - each.set_off,
    kept: each.paid + each.reserved,
  })

  handovers = opened.queue.turn_over(edit allotted)

  // A reserve may never reach its creditor, and another junior would then have to hand over more.
  // So what can be paid now is found by applying the agreements again, without the reserves.
  var cash = totals.map(each => Account {
    owed: each.claimed - each.set_off - each.reserved,
    kept: each.paid,
  })

  _ = opened.queue.turn_over(edit cash)

  creditors = List.filled_by(totals.size, at => {
    paid = min(payable(cash[at], totals[at].certain), allotted[at].total())
    CreditorLine {
      name: opened.creditors[at],
      claimed: totals[at].claimed,
      set_off: totals[at].set_off,
      paid,
      reserved: allotted[at].total() - paid,
      still_owes: opened.mutual[at].debt - totals[at].set_off,
    }
  })

  Settlement { creditors, handovers }
}

// What a senior is handed is treated like a dividend: the disputed part's share of it has to wait.
fn payable(cash: Account, certain: Amount) -> Amount {
  require cash.kept <= certain
  claim result <= certain

  cash.kept + fraction(cash.received, min(certain, cash.owed) - cash.kept, cash.owed - cash.kept)
}

fn totals_by_creditor(creditor_count: Size, claims: [ClaimLine]) -> List<Totals> {
  var totals = List.filled(creditor_count, Totals {})
  for line in claims {
    edit total = totals[line.creditor]
    total.claimed += line.claimed
    total.set_off += line.set_off
    total.certain += line.certain
    total.paid += line.paid()
    total.reserved += line.reserved()
  }

  totals
}
