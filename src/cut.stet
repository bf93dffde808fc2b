// Finds the least cut in the general funds that covers what some payees were sent too much.
import ./money { Amount, Money }
import ./payees { Payee, PerPayee, gains, sum_of }

// Rounded shares can't always use up the money in hand exactly, so each payee gets its share after
// the cut, and then its `odd_cents`.
pub data Cut { amount: Amount, odd_cents: PerPayee<Amount> }

// What's still not covered when all the general funds are cut.
pub data Missing { amount: Amount }

// What the search needs to know of the payees.
pub data Search {
  sent: PerPayee<Amount>,  // what each has had
  order: List<Payee>,      // all of them, in the order in which they get odd cents
  juniors: List<Payee>,    // those who stand behind another
  rounding: Amount,        // the most that rounding can move between them in all
}

// A cut that was tried, the share that each payee would have, and what that would leave in hand.
data Trial { cut: Amount, shares: PerPayee<Amount>, left: Money }

// `shares_after` gives each payee's share after a cut, which can take all that's there
// `before_cut`. What's `withheld` is in nobody's share, so a cut that's no deeper than that changes
// none.
pub fn least(
  before_cut: Amount,
  withheld: Amount,
  search: Search,
  shares_after: fn(Amount) -> PerPayee<Amount>,
) -> Cut {
  claim if succeeds { result.odd_cents.has_payees_of(search.sent) }

  uncut = shares_after(0)
  in_hand = Money(sum_of(uncut)) + withheld - sum_of(search.sent)
  var too_small = search.trial(in_hand, 0, uncut)

  // If what's withheld covers all that's ahead, the cut is just that sum.
  if too_small.left >= 0 {
    return Cut { amount: withheld - too_small.left, odd_cents: search.sent.zeros() }
  }

  // The gap up to the last of these is halved, until it's a cent or has no cut that's enough.
  var deeper: List<Trial> = [search.trial(in_hand, before_cut, shares_after(before_cut))]
  var guesses = 0
  loop {
    next = deeper.last() else fail Missing { amount: -too_small.left }
    gap = Money(next.cut) - too_small.cut
    is_worth_halving = next.left >= 0
      or (guesses < most_guesses and search.could_be_enough_between(too_small, next, before_cut))
    if gap > 0.01 and is_worth_halving {
      if next.left < 0 { guesses += 1 }
      cut = too_small.cut + gap.div(2, :down)
      shares = keeping_odd_cents(shares_after(cut), next.shares, search.rounding)
      deeper.push(search.trial(in_hand, cut, shares))
    } else if next.left >= 0 {
      shares = search.topped_up(next, too_small)
      plain = shares_after(next.cut)
      odd_cents = shares.zip(plain, (share, without) => Amount(share - without))
      return Cut { amount: next.cut, odd_cents }
    } else {
      too_small = deeper.remove(deeper.size - 1)
    }
  }
}

fn Search.trial(self, in_hand: Money, cut: Amount, take shares: PerPayee<Amount>) -> Trial {
  Trial { cut, left: in_hand - sum_of(gains(@sent, shares)), shares }
}

// Rounding can give a payee a cent more after a deeper cut, and it keeps that cent. So every cut
// that was enough is still enough once the payments are entered, and the next run tries the same
// cuts and ends at the same one. Otherwise it could find a junior a cent ahead, and refuse.
fn keeping_odd_cents(
  shares: PerPayee<Amount>,
  after_deeper_cut: PerPayee<Amount>,
  rounding: Amount,
) -> PerPayee<Amount> {
  // More than that comes from the rounds of handovers, and isn't the payee's to keep.
  if sum_of(gains(shares, after_deeper_cut)) > rounding { return copy shares }
  shares.zip(after_deeper_cut, (share, deeper) => Amount(max(share, deeper)))
}

// A junior's share may fall and rise again between two cuts, and that's looked for unless they're
// within this part of the funds. A finer search takes longer. docs/limits.md says what this one
// misses.
const finest_part = 64

// The most cuts that are tried between two that aren't enough. That's room for each of those parts,
// and for halving one of them down to a cent. Without it, the time would grow with the sums.
const most_guesses = 128

// In a tangle of agreements, a deeper cut can raise a junior's share by more than odd cents. So a
// cut can be enough although a deeper one isn't, if shares that rose account for what's lacking.
fn Search.could_be_enough_between(self, low: Trial, high: Trial, before_cut: Amount) -> Bool {
  lacking = -high.left
  gap = Money(high.cut) - low.cut
  is_wide = gap > Money(before_cut).div(finest_part, :down)
  due = gains(@sent, high.shares)

  // A share that rises but stays within what was sent accounts for nothing.
  is_more_due = gains(gains(@sent, low.shares), due).any(gain => gain > 0)
  if not is_wide and not is_more_due { return false }

  // Rounding the dividends alone can raise each by a cent, which comes to about half of `rounding`.
  // A rise within that is taken for odd cents, so that those don't use up the guesses. A larger one
  // is worth following if it explains what's lacking, give or take all that rounding can move.
  risen = sum_of(gains(low.shares, high.shares))
  if risen > Money(@rounding).div(2, :down) and lacking - risen <= @rounding { return true }

  // A junior's share may also dip inside a wide gap, which neither end shows. A dip frees no more
  // than the juniors are still due, and it's taken to be no deeper than the gap is wide.
  is_wide and lacking <= min(gap, @juniors.sum(junior => due.of(junior)))
}

// Raises the shares toward ones that there isn't the money for, until none is left.
fn Search.topped_up(self, enough: Trial, too_small: Trial) -> PerPayee<Amount> {
  require enough.shares.has_payees_of(@sent)
  claim result.has_payees_of(@sent)

  var shares = copy enough.shares, left = enough.left
  for payee in @order {
    edit share = shares.of(payee)
    has = max(share, @sent.of(payee))
    wanted = max(Money(too_small.shares.of(payee)) - has, 0)
    if wanted > left {
      share = has + left
      break
    }

    left -= wanted
    share = max(share, too_small.shares.of(payee))
  }

  shares
}
