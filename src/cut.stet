// Finds the least cut in the general funds that covers what some payees were sent too much.
import ./money { Amount, Money, gains }

// Rounded shares can't always use up the money in hand exactly, so each payee gets its share after
// the cut, and then its `odd_cents`.
pub data Cut { amount: Amount, odd_cents: List<Amount> }

pub fn Cut.nothing(payee_count: Size) -> Cut {
  Cut { amount: 0, odd_cents: List.filled(payee_count, Amount(0)) }
}

// What's still not covered when all the general funds are cut.
pub data Missing { amount: Amount }

pub data Payees {
  sent: List<Amount>,   // what each has had
  order: List<Size>,    // all of them, in the order in which they get odd cents
  juniors: List<Size>,  // those who stand behind another
  rounding: Amount,     // the most that rounding can move between them in all
}

// A cut that was tried, the share that each payee would have, and what that would leave in hand.
data Trial { cut: Amount, shares: List<Amount>, left: Money }

// `shares_after` gives each payee's share after a cut, which can take all that's there
// `before_cut`. What's `withheld` is in nobody's share, so a cut that's no deeper than that changes
// none.
pub fn least(
  before_cut: Amount,
  withheld: Amount,
  payees: Payees,
  shares_after: fn(Amount) -> List<Amount>,
) -> Cut {
  claim if succeeds { result.odd_cents.size == payees.sent.size }

  uncut = shares_after(0)
  in_hand = Money(uncut.sum(share => share)) + withheld - payees.sent.sum(amount => amount)
  var too_small = payees.trial(in_hand, 0, uncut)

  // If what's withheld covers all that's ahead, the cut is just that sum.
  if too_small.left >= 0 {
    return Cut { ..Cut.nothing(payees.sent.size), amount: withheld - too_small.left }
  }

  // The gap up to the last of these is halved, until it's a cent or has no cut that's enough.
  var deeper: List<Trial> = [payees.trial(in_hand, before_cut, shares_after(before_cut))]
  var guesses = 0
  loop {
    next = deeper.last() else fail Missing { amount: -too_small.left }
    gap = Money(next.cut) - too_small.cut
    is_worth_halving = next.left >= 0
      or (guesses < most_guesses and payees.could_be_enough_between(too_small, next, before_cut))
    if gap > 0.01 and is_worth_halving {
      if next.left < 0 { guesses += 1 }
      cut = too_small.cut + gap.div(2, :down)
      shares = keeping_odd_cents(shares_after(cut), next.shares, payees.rounding)
      deeper.push(payees.trial(in_hand, cut, shares))
    } else if next.left >= 0 {
      shares = payees.topped_up(next, too_small)
      plain = shares_after(next.cut)
      odd_cents: List<Amount> = List.filled_by(payees.sent.size, at => shares[at] - plain[at])
      return Cut { amount: next.cut, odd_cents }
    } else {
      too_small = deeper.remove(deeper.size - 1)
    }
  }
}

fn Payees.trial(self, in_hand: Money, cut: Amount, take shares: List<Amount>) -> Trial {
  Trial { cut, left: in_hand - gains(@sent, shares).sum(due => due), shares }
}

// Rounding can give a payee a cent more after a deeper cut, and it keeps that cent. So every cut
// that was enough is still enough once the payments are entered, and the next run tries the same
// cuts and ends at the same one. Otherwise it could find a junior a cent ahead, and refuse.
fn keeping_odd_cents(
  shares: [Amount],
  after_deeper_cut: [Amount],
  rounding: Amount,
) -> List<Amount> {
  // More than that comes from the rounds of handovers, and isn't the payee's to keep.
  if gains(shares, after_deeper_cut).sum(gain => gain) > rounding { return copy shares }
  List.filled_by(shares.size, at => max(shares[at], after_deeper_cut[at]))
}

// A junior's share may fall and rise again between two cuts, and that's looked for unless they're
// within this part of the funds. A finer search takes longer. README.md says what this one misses.
const finest_part = 64

// The most cuts that are tried between two that aren't enough. That's room for each of those parts,
// and for halving one of them down to a cent. Without it, the time would grow with the sums.
const most_guesses = 128

// In a tangle of agreements, a deeper cut can raise a junior's share by more than odd cents. So a
// cut can be enough although a deeper one isn't, if shares that rose account for what's lacking.
fn Payees.could_be_enough_between(self, low: Trial, high: Trial, before_cut: Amount) -> Bool {
  lacking = -high.left
  gap = Money(high.cut) - low.cut
  is_wide = gap > Money(before_cut).div(finest_part, :down)
  due = gains(@sent, high.shares)

  // A share that rises but stays within what was sent accounts for nothing.
  is_more_due = gains(gains(@sent, low.shares), due).any(gain => gain > 0)
  if not is_wide and not is_more_due { return false }

  risen = gains(low.shares, high.shares).sum(gain => gain)
  if risen > Money(@rounding).div(2, :down) and lacking - risen <= @rounding { return true }
  is_wide and lacking <= min(gap, @juniors.sum(at => due[at]))
}

// Raises the shares toward ones that there isn't the money for, until none is left.
fn Payees.topped_up(self, enough: Trial, too_small: Trial) -> List<Amount> {
  var shares = copy enough.shares, left = enough.left
  for at in @order {
    has = max(shares[at], @sent[at])
    wanted = max(Money(too_small.shares[at]) - has, 0)
    if wanted > left {
      shares[at] = has + left
      break
    }

    left -= wanted
    shares[at] = max(shares[at], too_small.shares[at])
  }

  shares
}
