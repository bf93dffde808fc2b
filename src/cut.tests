import random
import ./money { pro_rata }

fn creditors_only(take amounts: List<Amount>) -> PerPayee<Amount> {
  PerPayee { costs: [], creditors: amounts }
}

// Returns the cut, and each share with its odd cents, where all the claims are in one class.
fn in_one_class(
  funds: Amount,
  claims: [Amount],
  sent: [Amount],
  withheld: Amount = 0,
) -> (Amount, List<Amount>) {
  search = Search {
    sent: creditors_only(copy sent),
    order: List.filled_by(claims.size, at => Payee.creditor(at)),
    juniors: [],
    rounding: Money.units(claims.size),
  }

  found = least(
    funds,
    withheld,
    search,
    cut => creditors_only(pro_rata(funds - max(cut, withheld), claims)),
  )
  plain = pro_rata(funds - max(found.amount, withheld), claims)
  (found.amount, List.filled_by(claims.size, at => plain[at] + found.odd_cents.creditors[at]))
}

test "nothing is cut while nobody is ahead" {
  expect in_one_class(90, [100, 200], [30, 0]) == (0, [30, 60])
}

test "the cut covers what's ahead of the shares after it" {
  expect in_one_class(100, [100, 100], [60, 0]) == (19.99, [40.01, 40])
}

test "what's withheld bears a cut before any share does" {
  expect in_one_class(100, [100, 100], [30, 0], withheld: 40) == (0, [30, 30])
  expect in_one_class(100, [100, 100], [45, 0], withheld: 40) == (15, [30, 30])
  expect in_one_class(100, [100, 100], [70, 0], withheld: 40) == (40, [30, 30])
  expect in_one_class(100, [100, 100], [80, 0], withheld: 40) == (59.99, [20.01, 20])
  expect in_one_class(100, [100, 100], [70, 45], withheld: 40) fails Missing { amount: 15 }
}

test "what cutting all the funds doesn't cover is missing" {
  expect in_one_class(100, [100, 100], [70, 45]) fails Missing { amount: 15 }
}

// 0.09 is shared as 4, 4, 1 and 0 cents, which leaves the last ahead, and 0.08 as 3, 3, 1 and 1.
test "no cent is left over where the cut is more than all that's ahead" {
  expect in_one_class(0.09, [6, 6, 1, 1], [0, 0, 0.01, 0.01]) == (0.01, [0.04, 0.03, 0.01, 0.01])
}

test "the money in hand is used exactly, and paying it out changes no share" (seed: u64) {
  // Amounts of a few cents make for ties.
  var rng = random.new(seed)
  most = [4, 30, 100_000][rng.below(3)]
  claims = List.filled_by(1 + rng.below(8), _ => Amount(Money.units(rng.below(most))))
  sent = claims.map(each => Amount(Money.units(rng.below(2) * rng.below(each.units + 1))))
  unpaid = claims.sum(each => each) - sent.sum(each => each)
  funds = sent.sum(each => each) + Money.units(rng.below(unpaid.units + 1))

  (cut, shares) = in_one_class(funds, claims, sent)
  in_all: List<Amount> = List.filled_by(claims.size, at => max(shares[at], sent[at]))
  expect in_all.sum(each => each) == funds
  expect in_one_class(funds, claims, in_all) == (cut, shares)
  for at, plain in pro_rata(funds - cut, claims) {
    expect plain <= shares[at] <= min(plain + 0.01, claims[at])
  }
}

// The shares after a cut, which run straight between those at each quarter of the funds.
fn shares_between(corners: [List<Amount>], funds: Amount, cut: Amount) -> List<Amount> {
  quarter = funds.units / 4
  nth = min(cut.units / quarter, 3)
  past = Money.units(cut.units - nth * quarter)
  List.filled_by(corners[nth].size, at => {
    change = Money(corners[nth + 1][at]) - corners[nth][at]
    corners[nth][at] + (change.mul_div(past.units, quarter, :down) else panic("it's a fraction"))
  })
}

// Two payees' shares rise and fall against each other, and may have been sent. A third was sent its
// share, which falls with the cut, and the small share of a fourth.
test "few cuts are tried, however large the sums and however the shares move" (seed: u64) {
  var rng = random.new(seed)
  funds: Amount = Money.units(4 * 10.pow(2 + rng.below(16)))
  late: Amount = Money.units(1 + rng.below(10.pow(rng.below(6))))
  corners: List<List<Amount>> = List.filled_by(5, nth => {
    moved = Money.units(rng.below(funds.units + 1))
    [moved, funds - moved, Money.units(funds.units / 4 * (4 - nth)), late]
  })

  first_two: List<Amount> = if rng.below(2) == 0 { [0, 0] } else { copy corners[0][..2] }
  search = Search {
    sent: creditors_only(first_two + [funds + late, 0]),
    order: List.filled_by(4, at => Payee.creditor(at)),
    juniors: [:creditor(0), :creditor(1)],
    rounding: 0.08,
  }

  var tried = 0
  _ = least(funds, 0, search, cut => {
    tried += 1
    expect tried <= 200
    creditors_only(shares_between(corners, funds, cut))
  }) catch _ {
    return
  }
}
