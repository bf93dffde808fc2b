// What a creditor was sent counts against its reserve, so collateral that's in doubt may no longer
// be in hand. A dispute could still give it to another creditor, so new payments wait in its place.
import graph
import ./books { Books }
import ./general_funds { GeneralFunds, Shares }
import ./money { Amount, Money, gains, pro_rata }
import ./payments { CreditorLine, Settlement, are_final }
import ./reserves { ClaimLine }

// A run as it would be if nothing waited.
pub data Run {
  claims: [ClaimLine],
  to_costs: List<Amount>,  // the new payments
  settled: read Settlement,
  funds: read GeneralFunds,
  cut: Amount,
}

// Returns how much of each new payment waits, for the general costs and then for the creditors.
pub fn for_collateral(opened: Books, run: Run) -> List<Amount> {
  proved require every line in run.claims { line.is_within_claim() }
  claim result.size == run.to_costs.size + run.settled.creditors.size
  claim if are_final(run.claims)
      or not opened.has_rivals_for_collateral()
      or not run.is_overdrawn() {
    every amount in result { amount == 0 }
  }

  due = run.to_costs + run.settled.creditors.map(line => line.paid)
  nothing = List.filled(due.size, Amount(0))
  if not run.is_overdrawn() or not opened.has_rivals_for_collateral() { return nothing }
  if not run.claims.any(line => line.is_in_doubt()) { return nothing }

  // Where everyone is whole, no outcome gives anyone more. So a surplus never has to wait.
  if run.settled.creditors.all(line => line.whole_share() == line.owed()) { return nothing }

  groups = linked_by_collateral(opened)
  stakes = stakes_in(opened, run, groups)
  rivals = groups.filter(group => group.size > 1).map(group => group.map(at => stakes[at]))
  lacking = Money(rivals.sum(group => most_lacking(group))) - spare(opened, run, stakes)

  // More than is in doubt can only be lacking where the rounds give someone less as the funds grow.
  in_doubt = rivals.sum(group => group.sum(stake => stake.collateral - stake.assured))
  waiting = min(lacking, in_doubt)
  if waiting <= 0 { return nothing }

  safe = List.filled(run.to_costs.size, Amount(0)) + stakes.map(stake => stake.safe_payment())
  paid = cut_by(
    waiting,
    due,
    safe,
    run.funds.after_cut(run.cut),
    fund => payments_from(fund, opened, run),
  )
  gains(paid, due)
}

// Whether any creditor was sent more than is payable to it. If not, it's as safe as a first run.
pub fn Run.is_overdrawn(self) -> Bool {
  gains(@settled.payable, @settled.creditors.map(line => line.sent)).any(gain => gain > 0)
}

// Lists the creditors between whom collateral can pass, by sharing an asset or by an agreement. One
// who's linked to nobody is a group of one.
fn linked_by_collateral(opened: Books) -> List<List<Size>> {
  var linked = graph.UnionFind.new(), secured = Set<Size>()
  for holders in opened.holders {
    for at in holders {
      secured.add(opened.entries[at].creditor)
      _ = linked.union(opened.entries[holders[0]].creditor, opened.entries[at].creditor)
    }
  }

  for pair in opened.queue.pairs() {
    if secured.has(pair.junior) { _ = linked.union(pair.junior, pair.senior) }
  }

  labels = linked.labels(opened.creditors.size)
  List.filled_by(labels.size, at => Size(at)).group_by(at => labels[at]).values()
}

// Where one creditor stands in the run, and what it has of the collateral after handovers. Nothing
// that decides the wait changes when a payment is entered as sent, so the next run waits as much.
data Stake {
  line: CreditorLine,
  payable: Amount,
  collateral: Amount,  // its share if there were no general funds
  assured: Amount,     // the least of that, however the disputes end
} where assured <= collateral

fn stakes_in(opened: Books, run: Run, groups: [List<Size>]) -> List<Stake> {
  proved require every line in run.claims { line.is_within_claim() }

  bare = settled_from(run.funds.share_out(0), opened, run)
  var stakes = List.filled_by(bare.creditors.size, at => Stake {
    line: run.settled.creditors[at],
    payable: run.settled.payable[at],
    collateral: bare.creditors[at].whole_share(),
    assured: bare.payable[at],
  })

  // With no dividends to change, an outsider's dispute has no bearing on a group.
  in_doubt = Set.of(run.claims.filter(line => line.is_in_doubt()).map(line => line.creditor))
  for group in groups {
    if group.any(at => in_doubt.has(at)) { continue }
    for at in group { stakes[at].assured = stakes[at].collateral }
  }

  stakes
}

// How much it will have had of the collateral that's its own in any outcome.
fn Stake.delivered(self) -> Amount { min(@assured, @line.sent + @line.paid) }

// So this much of its new payment never waits.
fn Stake.safe_payment(self) -> Amount { max(Money(@delivered()) - @line.sent, 0) }

// How much more its reserve is than the rest of its collateral. Below zero, collateral was spent.
fn Stake.margin(self) -> Money { Money(@line.reserved) - (@collateral - @delivered()) }

fn Stake.spent(self) -> Amount { max(-@margin(), 0) }

// If it's the one who ends up with the collateral, it has already had this much of it.
fn Stake.advanced(self) -> Amount {
  min(@spent() + @line.ahead, max(Money(@line.sent) - max(@payable, @assured), 0))
}

// The most that an outcome could give a group of its collateral, beyond what's in hand for it.
fn most_lacking(group: [Stake]) -> Amount {
  could_gain = group.filter(stake => stake.line.owed() > stake.delivered())
  advanced = could_gain.map(stake => stake.advanced()).min() else return 0
  max(Money(group.sum(stake => stake.spent())) - advanced, 0)
}

// The other money in hand that an outcome could give to the secured claims. Taking reserved
// dividends means a deeper cut, which could put a junior ahead and make it give money back.
fn spare(opened: Books, run: Run, stakes: [Stake]) -> Amount {
  kept_back = run.funds.kept_back(run.cut)
  for at, stake in stakes {
    if opened.queue.is_junior(at) and stake.line.sent + stake.line.paid > 0 { return kept_back }
  }

  kept_back + stakes.sum(stake => max(stake.margin(), 0))
}

// Takes `waiting` off the payments that are `due` from `fund`, as a cut in that fund would. None
// goes below its `safe` part.
fn cut_by(
  waiting: Amount,
  due: [Amount],
  safe: [Amount],
  fund: Amount,
  payments_from: fn(Amount) -> List<Amount>,
) -> List<Amount> {
  to_pay = Money(due.sum(amount => amount)) - waiting
  if to_pay <= safe.sum(amount => amount) { return copy safe }

  // The gap is halved between a fund that pays no more than that, and one that pays more.
  var low: Amount = 0, from_low = copy safe
  var high = fund, from_high = copy due
  while high - low > 0.01 {
    middle = low + Money(high - low).div(2, :down)
    found = payments_from(middle)
    from_middle: List<Amount> =
      List.filled_by(due.size, at => min(max(found[at], safe[at]), due[at]))
    if from_middle.sum(amount => amount) <= to_pay {
      low = middle
      from_low = from_middle
    } else {
      high = middle
      from_high = from_middle
    }
  }

  // The odd cents are paid too, so that the next run finds none due.
  odd_cents = pro_rata(to_pay - from_low.sum(amount => amount), gains(from_low, from_high))
  List.filled_by(due.size, at => from_low[at] + odd_cents[at])
}

// The new payments to the costs and then the creditors, if the general funds were `fund`.
fn payments_from(fund: Amount, opened: Books, run: Run) -> List<Amount> {
  proved require every line in run.claims { line.is_within_claim() }

  shares = run.funds.share_out(fund)
  gains(opened.sent_to_costs, shares.to_costs)
    + settled_from(shares, opened, run).creditors.map(line => line.paid)
}

// What the creditors would get, with these shares of the general funds.
fn settled_from(shares: Shares, opened: Books, run: Run) -> Settlement {
  proved require every line in run.claims { line.is_within_claim() }

  claims = List.filled_by(run.claims.size, at => run.claims[at].with_dividend(shares.dividends[at]))
  payments.settle(opened, claims, List.filled(opened.creditors.size, Amount(0)))
}
