// Finds the least cut in the general funds that covers what some payees were sent too much.
import ./money { Amount, Money }

// Rounded shares can't always use up the money in hand exactly, so each payee gets its share after
// the cut, and then its `odd_cents`.
pub data Cut { amount: Amount, odd_cents: List<Amount> }

pub fn Cut.nothing(payee_count: Size) -> Cut {
  Cut { amount: 0, odd_cents: List.filled(payee_count, Amount(0)) }
}

// What's still not covered when all the general funds are cut.
pub data Missing { amount: Amount }

// A cut that was tried, and the share that each payee would have.
data Trial { cut: Amount, shares: List<Amount> }

// `shares_after` gives each payee's share after a cut of up to `funds`. `rounding` is the most that
// rounding can move between them in all, and `order` says who's first to get an odd cent.
pub fn least(
  funds: Amount,
  sent: [Amount],
  rounding: Amount,
  order: [Size],
  shares_after: fn(Amount) -> List<Amount>,
) -> Cut {
  var too_small = Trial { cut: 0, shares: shares_after(0) }
  in_hand = Money(too_small.shares.sum(share => share)) - sent.sum(amount => amount)
  if left_after(in_hand, too_small.shares, sent) >= 0 { return Cut.nothing(sent.size) }

  var enough = Trial { cut: funds, shares: shares_after(funds) }
  left = left_after(in_hand, enough.shares, sent)
  if left < 0 { fail Missing { amount: -left } }

  while enough.cut - too_small.cut > 0.01 {
    cut = too_small.cut + Money(enough.cut - too_small.cut).div(2, :down)
    trial = Trial { cut, shares: keeping_odd_cents(shares_after(cut), enough.shares, rounding) }
    if left_after(in_hand, trial.shares, sent) >= 0 { enough = trial } else { too_small = trial }
  }

  shares = topped_up(in_hand, enough.shares, too_small.shares, sent, order)
  plain = shares_after(enough.cut)
  Cut { amount: enough.cut, odd_cents: List.filled_by(sent.size, at => shares[at] - plain[at]) }
}

// What's left in hand once every payee has the rest of its share.
fn left_after(in_hand: Money, shares: [Amount], sent: [Amount]) -> Money {
  var left = in_hand
  for at, share in shares { left -= max(Money(share) - sent[at], 0) }
  left
}

// Rounding can give a payee a cent more after a deeper cut, and it keeps that cent. So every cut
// that was enough is still enough once the payments are entered, and the next run tries the same
// cuts and ends at the same one. Otherwise it could find a junior a cent ahead, and refuse.
fn keeping_odd_cents(
  shares: [Amount],
  after_deeper_cut: [Amount],
  rounding: Amount,
) -> List<Amount> {
  kept: List<Amount> = List.filled_by(shares.size, at => max(shares[at], after_deeper_cut[at]))
  gained = List.filled_by(shares.size, at => kept[at] - shares[at]).sum(gain => gain)

  // More than that comes from the rounds of handovers, and isn't the payee's to keep.
  if gained <= rounding { kept } else { copy shares }
}

// Raises the shares toward ones that there isn't the money for, until none is left.
fn topped_up(
  in_hand: Money,
  shares: [Amount],
  too_large: [Amount],
  sent: [Amount],
  order: [Size],
) -> List<Amount> {
  var raised = copy shares, left = left_after(in_hand, shares, sent)
  for at in order {
    if too_large[at] <= raised[at] { continue }
    has = max(raised[at], sent[at])
    if Money(too_large[at]) - has > left {
      raised[at] = has + left
      break
    }

    left -= max(Money(too_large[at]) - has, 0)
    raised[at] = too_large[at]
  }

  raised
}
