import random

// Returns what each creditor ends up with, if each is owed 100. An agreement is (junior, senior).
fn after(recovered: [Amount], agreements: [(Size, Size)]) -> List<Amount> {
  var accounts = recovered.map(held => Account { owed: 100, held })
  queue = Queue.new(accounts.size, agreements.map(((junior, senior)) => Pair { junior, senior }))
  _ = queue.turn_over(edit accounts)
  accounts.map(account => account.held)
}

test "a junior hands over until its senior is whole, and others are left alone" {
  expect after([40, 40, 40], [(1, 0)]) == [80, 0, 40]
  expect after([70, 70, 70], [(1, 0)]) == [100, 40, 70]
}

test "an agreement that's entered twice counts once" {
  expect after([70, 40, 20], [(1, 0), (1, 0), (2, 0)]) == [100, 20, 10]
}

test "several juniors give in proportion to what they have" {
  expect after([70, 80, 40], [(1, 0), (2, 0)]) == [100, 60, 30]
}

test "several seniors share in proportion to what they need" {
  expect after([40, 80, 40], [(2, 0), (2, 1)]) == [70, 90, 0]
}

test "what one senior doesn't need goes to another" {
  // Creditor 0 is offered 20 and 80, and takes half of each. Creditor 1 gets its 20, and then
  // the 10.
  expect after([50, 50, 40, 80], [(2, 0), (2, 1), (3, 0)]) == [100, 80, 0, 40]
}

test "money moves up a chain" {
  expect after([40, 40, 40], [(0, 1), (1, 2)]) == [0, 20, 100]
  expect after([90, 90, 90], [(0, 1), (1, 2)]) == [70, 100, 100]
}

test "creditors can't stand behind each other" {
  expect after([1, 1], [(0, 1), (1, 0)]) fails Circle { .. }
  expect after([1, 1], [(1, 1)]) fails Circle { creditors: [1] }
}

// Whether one creditor stands behind the other, directly or through others.
fn stands_behind(junior: Size, senior: Size, agreements: [Pair]) -> Bool {
  agreements.any(pair => {
    pair.junior == junior
      and (pair.senior == senior or stands_behind(pair.senior, senior, agreements))
  })
}

// Shares out cents by weight. Odd ones go to the shares that were cut most, and then to the first.
fn divided(cents: Int, weights: [Int]) -> List<Int> {
  whole = weights.sum()
  if whole == 0 { return copy weights }
  var shares = weights.map(weight => cents * weight / whole)
  most_cut = List.filled_by(weights.size, at => at).sorted_by(at => -(cents * weights[at] % whole))
  for at in most_cut[..cents - shares.sum()] { shares[at] += 1 }
  shares
}

// A slow model of NOTES.md's rounds. Returns the cents that each creditor hands to each other one.
fn handed_in_rounds(owed: [Int], edit held: List<Int>, agreements: [Pair]) -> List<List<Int>> {
  count = owed.size
  var handed = List.filled(count, List.filled(count, 0))
  loop {
    short = List.filled_by(count, at => owed[at] - held[at])
    offered = List.filled_by(count, junior => {
      weights = List.filled_by(count, at => if stands_behind(junior, at, agreements) {
        short[at]
      } else {
        0
      })

      divided(held[junior], weights)
    })

    if offered.all(row => row.sum() == 0) { return handed }
    for senior in 0..count {
      column = offered.map(row => row[senior])
      for junior, cents in divided(min(short[senior], column.sum()), column) {
        held[junior] -= cents
        held[senior] += cents
        handed[junior][senior] += cents
      }
    }
  }
}

test "every handover is what the rounds give, to the cent" (seed: u64) {
  // Amounts of a few cents make for ties.
  var rng = random.new(seed)
  count = 2 + rng.below(7)
  most = [4, 30, 100_000][rng.below(3)]
  owed = List.filled_by(count, _ => rng.below(most))
  var held = owed.map(cents => rng.below(cents + 1))

  var order = List.filled_by(count, at => Size(at)), agreements = List<Pair>()
  rng.shuffle(edit order)
  for nth, junior in order {
    for senior in order[..nth] {
      if rng.below(5) < 2 { agreements.push(Pair { junior, senior }) }
    }
  }

  rng.shuffle(edit agreements)
  var accounts = List.filled_by(count, at => Account {
    owed: Money.units(owed[at]),
    held: Money.units(held[at]),
  })

  var handed = List.filled(count, List.filled(count, 0))
  for each in Queue.new(count, agreements).turn_over(edit accounts) {
    expect each.amount > 0 and handed[each.junior][each.senior] == 0
    handed[each.junior][each.senior] = each.amount.units
  }

  expect handed == handed_in_rounds(owed, edit held, agreements)
  expect accounts.map(account => account.held.units) == held
}
