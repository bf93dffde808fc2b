// What a creditor was sent counts against its reserve, so collateral that's in doubt may no longer
// be in hand. A dispute could still give it to another creditor, so new payments wait in its place.
import graph
import ./books { Books }
import ./general_funds { GeneralFunds }
import ./money { Amount, Money }
import ./payees { Balance, PerPayee, gains, pro_rata, sum_of }
import ./payments { Settlement }
import ./reserves { ClaimLine, are_final }

// A run as it would be if nothing waited.
pub data Run {
  claims: [ClaimLine],
  settled: read Settlement,
  funds: read GeneralFunds,
  cut: Amount,
}

// Returns the run's balances, with each payment that has to wait moved to its payee's reserve.
pub fn for_collateral(opened: Books, run: Run) -> PerPayee<Balance> {
  proved require every line in run.claims { line.is_within_claim() }
  claim are_after_wait(result.costs, run.settled.balances.costs)
  claim are_after_wait(result.creditors, run.settled.balances.creditors)
  claim if are_final(run.claims)
      or not opened.could_pass_collateral()
      or run.sent_only_what_is_payable() {
    result == run.settled.balances
  }

  balances = run.settled.balances
  if not run.is_overdrawn() or not opened.has_rivals_for_collateral() { return balances }
  if not run.claims.any(line => line.is_in_doubt()) { return balances }

  // Where everyone is whole, no outcome gives anyone more. So a surplus never has to wait.
  if balances.creditors.all(each => each.whole_share() == each.owed) { return balances }

  balances.zip(waits(opened, run), (balance, wait) => balance.after_wait(wait))
}

pub spec fn are_after_wait(balances: [Balance], before: [Balance]) -> Bool {
  balances.size == before.size and every at, each in balances { each.is_after_wait(before[at]) }
}

// How much of each new payment waits.
fn waits(opened: Books, run: Run) -> PerPayee<Amount> {
  proved require every line in run.claims { line.is_within_claim() }

  due = run.settled.balances.map(each => each.paid)
  groups = linked_by_collateral(opened)
  stakes = stakes_in(opened, run, groups)
  rivals = groups.filter(group => group.size > 1).map(group => group.map(at => stakes[at]))
  lacking = Money(rivals.sum(group => most_lacking(group))) - spare(opened, run, stakes)

  // More than is in doubt can only be lacking where the rounds give someone less as the funds grow.
  in_doubt = rivals.sum(group => group.sum(stake => stake.collateral - stake.assured))
  waiting = min(lacking, in_doubt)
  if waiting <= 0 { return due.zeros() }

  safe = PerPayee { ..due.zeros(), creditors: stakes.map(stake => stake.safe_payment()) }
  paid = cut_by(waiting, due, safe, run.funds.after_cut(run.cut), fund => {
    settled_from(fund, opened, run).balances.map(each => each.paid)
  })

  gains(paid, due)
}

// Whether any creditor was sent more than is payable to it. If not, it's as safe as a first run.
fn Run.is_overdrawn(self) -> Bool {
  claim if result { not @sent_only_what_is_payable() }

  for at, each in @settled.balances.creditors {
    if each.sent > @settled.payable[at] { return true }
  }

  false
}

pub spec fn Run.sent_only_what_is_payable(self) -> Bool {
  every at, each in @settled.balances.creditors { each.sent <= (@settled.payable.get(at) else 0) }
}

// Lists the creditors between whom collateral can pass, by sharing an asset or by an agreement. One
// who's linked to nobody is a group of one.
fn linked_by_collateral(opened: Books) -> List<List<Size>> {
  var linked = graph.UnionFind.new(), secured = Set<Size>()
  for holders in opened.holders {
    for at in holders {
      secured.add(opened.entries[at].creditor)
      _ = linked.union(opened.entries[holders[0]].creditor, opened.entries[at].creditor)
    }
  }

  for pair in opened.queue.pairs() {
    if secured.has(pair.junior) { _ = linked.union(pair.junior, pair.senior) }
  }

  labels = linked.labels(opened.creditors.size)
  List.filled_by(labels.size, at => Size(at)).group_by(at => labels[at]).values()
}

// Where one creditor stands in the run, and what it has of the collateral after handovers. Nothing
// that decides the wait changes when a payment is entered as sent, so the next run waits as much.
data Stake {
  balance: Balance,
  payable: Amount,
  collateral: Amount,  // its share if there were no general funds
  assured: Amount,     // the least of that, however the disputes end
} where assured <= collateral

fn stakes_in(opened: Books, run: Run, groups: [List<Size>]) -> List<Stake> {
  proved require every line in run.claims { line.is_within_claim() }

  bare = settled_from(0, opened, run)
  var stakes = List.filled_by(bare.balances.creditors.size, at => Stake {
    balance: run.settled.balances.creditors[at],
    payable: run.settled.payable[at],
    collateral: bare.balances.creditors[at].whole_share(),
    assured: bare.payable[at],
  })

  // With no dividends to change, an outsider's dispute has no bearing on a group.
  in_doubt = Set.of(run.claims.filter(line => line.is_in_doubt()).map(line => line.creditor))
  for group in groups {
    if group.any(at => in_doubt.has(at)) { continue }
    for at in group { stakes[at].assured = stakes[at].collateral }
  }

  stakes
}

// How much it will have had of the collateral that's its own in any outcome.
fn Stake.delivered(self) -> Amount { min(@assured, @balance.sent + @balance.paid) }

// So this much of its new payment never waits.
fn Stake.safe_payment(self) -> Amount { max(Money(@delivered()) - @balance.sent, 0) }

// How much more its reserve is than the rest of its collateral. Below zero, collateral was spent.
fn Stake.margin(self) -> Money { Money(@balance.reserved) - (@collateral - @delivered()) }

fn Stake.spent(self) -> Amount { max(-@margin(), 0) }

// If it's the one who ends up with the collateral, it has already had this much of it.
fn Stake.advanced(self) -> Amount {
  min(@spent() + @balance.ahead, max(Money(@balance.sent) - max(@payable, @assured), 0))
}

// The most that an outcome could give a group of its collateral, beyond what's in hand for it.
fn most_lacking(group: [Stake]) -> Amount {
  could_gain = group.filter(stake => stake.balance.owed > stake.delivered())
  advanced = could_gain.map(stake => stake.advanced()).min() else return 0
  max(Money(group.sum(stake => stake.spent())) - advanced, 0)
}

// The other money in hand that an outcome could give to the secured claims. Taking reserved
// dividends means a deeper cut, which could put a junior ahead and make it give money back.
fn spare(opened: Books, run: Run, stakes: [Stake]) -> Amount {
  kept_back = run.funds.kept_back(run.cut)
  for at, stake in stakes {
    if opened.queue.is_junior(at) and stake.balance.sent + stake.balance.paid > 0 {
      return kept_back
    }
  }

  kept_back + stakes.sum(stake => max(stake.margin(), 0))
}

// Takes `waiting` off the payments that are `due` from `fund`, as a cut in that fund would. None
// goes below its `safe` part.
fn cut_by(
  waiting: Amount,
  due: PerPayee<Amount>,
  safe: PerPayee<Amount>,
  fund: Amount,
  payments_from: fn(Amount) -> PerPayee<Amount>,
) -> PerPayee<Amount> {
  to_pay = Money(sum_of(due)) - waiting
  if to_pay <= sum_of(safe) { return copy safe }

  // The gap is halved between a fund that pays no more than that, and one that pays more.
  var low: Amount = 0, from_low = copy safe
  var high = fund, from_high = copy due
  while high - low > 0.01 {
    middle = low + Money(high - low).div(2, :down)
    from_middle = payments_from(middle)
      .zip(safe, (found, least) => max(found, least))
      .zip(due, (found, most) => Amount(min(found, most)))
    if sum_of(from_middle) <= to_pay {
      low = middle
      from_low = from_middle
    } else {
      high = middle
      from_high = from_middle
    }
  }

  // The odd cents are paid too, so that the next run finds none due.
  odd_cents = pro_rata(to_pay - sum_of(from_low), gains(from_low, from_high))
  from_low.zip(odd_cents, (payment, cents) => Amount(payment + cents))
}

// What the run would come to, if the cut left `fund` of the general funds.
fn settled_from(fund: Amount, opened: Books, run: Run) -> Settlement {
  proved require every line in run.claims { line.is_within_claim() }

  shares = run.funds.share_out(fund)
  claims = List.filled_by(run.claims.size, at => run.claims[at].with_dividend(shares.dividends[at]))
  payments.settle(opened, shares.to_costs, claims, opened.sent.zeros())
}
