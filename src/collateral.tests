import random { Rng }
import ./money { Money }

fn asset(fund: Amount, take holders: List<Size>) -> Security { Security { fund, holders } }

fn Cover.draws(self) -> List<Amount> { @pledges.map(pledge => pledge.drawn) }

test "an asset that's pledged twice pays its first pledge first" {
  short = cover([asset(100, [1, 0])], [50, 70, 9])
  expect short.draws() == [70, 30] and short.shortfalls == [20, 0, 9] and short.spare == [0]

  ample = cover([asset(200, [1, 0])], [50, 70])
  expect ample.draws() == [70, 50] and ample.shortfalls == [0, 0] and ample.spare == [80]
}

test "a claim on several assets is paid once, from each in proportion" {
  found = cover([asset(300, [0]), asset(100, [0])], [100])
  expect found.draws() == [75, 25] and found.spare == [225, 75]
}

test "later pledges on different assets bear the first in proportion" {
  found = cover([asset(300, [0, 1]), asset(100, [0, 2])], [200, 500, 500])
  expect found.draws() == [150, 150, 50, 50]
}

test "two assets may rank the same claims differently" {
  found = cover([asset(100, [0, 1]), asset(20, [1, 0])], [60, 90])
  expect found.draws() == [60, 40, 20, 0] and found.shortfalls == [0, 30]
}

test "a claim with two assets leaves the one that a later pledge needs" {
  found = cover([asset(100, [0, 1]), asset(100, [0])], [100, 80])
  expect found.draws() == [20, 80, 80] and found.spare == [0, 20]
}

test "room is made through a chain of claims" {
  found = cover([asset(100, [0, 2]), asset(100, [1, 0]), asset(100, [1])], [100, 100, 100])
  expect found.shortfalls == [0, 0, 0]
}

test "two later pledges share what a third asset can free, whichever is listed first" {
  owed: List<Amount> = [400, 500, 500]
  found = cover([asset(300, [0, 1]), asset(100, [0, 2]), asset(100, [0])], owed)
  expect found.draws() == [225, 75, 75, 25, 100]
  other_order = cover([asset(100, [0]), asset(100, [0, 2]), asset(300, [0, 1])], owed)
  expect other_order.shortfalls == found.shortfalls
}

type Holder = Int where 0 <= it <= 4
type Few = Int where 0 <= it <= 40

test "priorities hold, and no arrangement could pay the secured claims more" (
  assets: [(Few, [Holder; 3]); 5],
  pledge_counts: [u8; 5],
  claims: [Few; 5],
) {
  owed = claims.map(cents => Amount(Money.units(cents)))
  securities = List.filled_by(5, at => {
    holders = assets[at].1[..Int(pledge_counts[at]) % 4].map(holder => Size(holder))
    asset(Amount(Money.units(assets[at].0)), Set.of(holders).keys())
  })

  found = cover(securities, owed)
  for at, security in securities {
    on_it = found.pledges.filter(pledge => pledge.asset == at)
    expect on_it.map(pledge => pledge.holder) == security.holders
    var left = security.fund
    for pledge in on_it {
      left -= pledge.drawn
      if found.shortfalls[pledge.holder] > 0 { expect left == 0 }
    }

    expect left == found.spare[at]
  }

  for holder, amount in owed {
    drawn = found.pledges.filter(pledge => pledge.holder == holder).sum(pledge => pledge.drawn)
    expect drawn + found.shortfalls[holder] == amount
  }

  expect found.shortfalls.sum(amount => amount) == least_shortfall(securities, owed)
}

// By Hall's theorem, that's the most by which any group's claims exceed all that secures them.
fn least_shortfall(securities: [Security], owed: [Amount]) -> Money {
  var worst: Money = 0
  for group in 0..(1 << owed.size) {
    var excess: Money = 0
    for holder, amount in owed {
      if (group >> holder) % 2 == 1 { excess += amount }
    }

    for security in securities {
      if security.holders.any(holder => (group >> holder) % 2 == 1) { excess -= security.fund }
    }

    worst = max(worst, excess)
  }

  worst
}

// A few claims on a few assets, so that one is often behind another on all that secures it.
data Tangle { securities: List<Security>, owed: List<Amount>, certain: List<Amount> }

fn some_amount(edit rng: Rng, most: Amount) -> Amount { Money.units(rng.below(most.units + 1)) }

fn some_tangle(edit rng: Rng) -> Tangle {
  owed = List.filled_by(3 + rng.below(5), _ => some_amount(edit rng, 1000))
  certain =
    owed.map(amount => if rng.below(3) == 0 { some_amount(edit rng, amount) } else { amount })
  securities = List.filled_by(2 + rng.below(4), _ => {
    var holders = List.filled_by(owed.size, holder => Size(holder))
    if rng.below(2) == 0 { rng.shuffle(edit holders) }
    holders.retain(_ => rng.below(3) > 0)
    holders.truncate(1 + rng.below(owed.size))
    asset(some_amount(edit rng, 1500), holders)
  })

  Tangle { securities, owed, certain }
}

// Whether some asset would pay `other` while `holder` is still short.
fn Tangle.can_compete(self, other: Size, holder: Size) -> Bool {
  @securities.any(security => {
    security.holders.first_where(each => each == other or each == holder) is some(first)
      and first != holder
  })
}

// Few tangles have both money from marshalling and a claim that's short, so each run tries many.
const tangles_per_run = 50

test "collateral waits only for the shortfalls of claims that can compete for it" (seed: u64) {
  var rng = random.new(seed)
  for _ in 0..tangles_per_run {
    tangle = some_tangle(edit rng)
    found = cover(tangle.securities, tangle.owed)
    for holder, assurance in found.assurances(tangle.certain) {
      var sure: Money = found.covered(holder)
      for other, shortfall in found.shortfalls {
        if tangle.can_compete(other, holder) { sure -= shortfall }
      }

      expect assurance.assured >= min(sure, tangle.certain[holder])
    }
  }
}

test "the shortfalls behind a claim are those of the secured claims that can't compete" (
  seed: u64,
) {
  var rng = random.new(seed)
  tangle = some_tangle(edit rng)
  found = cover(tangle.securities, tangle.owed)
  for holder, behind in found.shortfalls_behind(_ => true) {
    others = Set.of(found.pledges.map(pledge => pledge.holder))
      .filter(other => other != holder and not tangle.can_compete(other, holder))
    expect behind == others.keys().sum(other => found.shortfalls[other])
  }
}

// Each asset's share may be rounded the other way the second time.
const rounding_per_asset: Money = 0.01

test "collateral covers what was assured, however the disputes end" (seed: u64) {
  var rng = random.new(seed)
  for _ in 0..tangles_per_run {
    tangle = some_tangle(edit rng)
    decided: List<Amount> = List.filled_by(tangle.owed.size, at => {
      disputed = tangle.owed[at] - tangle.certain[at]
      tangle.certain[at] + [0, disputed, some_amount(edit rng, disputed)][rng.below(3)]
    })

    final = cover(tangle.securities, decided)
    now = cover(tangle.securities, tangle.owed)
    odd_cents = rounding_per_asset * tangle.securities.size
    for holder, assurance in now.assurances(tangle.certain) {
      expect assurance.assured <= final.covered(holder) + odd_cents
      expect final.shortfalls[holder] <= now.shortfalls[holder] + assurance.at_risk + odd_cents
    }
  }
}

test "a claim of nothing keeps its place on an asset" {
  owed: List<Amount> = [100, 100, 100, 0]
  expect cover([asset(100, [0, 1]), asset(100, [3, 0, 2])], owed).shortfalls == [0, 100, 0, 0]
  expect cover([asset(100, [0, 1]), asset(100, [0, 2])], owed).shortfalls == [0, 50, 50, 0]
}

test "the order of the assets may decide who gains by marshalling" {
  owed: List<Amount> = [100, 200, 100, 100]
  assets: List<Security> = [
    asset(100, [1, 0]),
    asset(100, [2, 1, 3]),
    asset(100, [2]),
    asset(100, [2, 1]),
  ]
  expect cover(assets, owed).shortfalls == [57.14, 0, 0, 42.86]
  expect cover(assets.reversed(), owed).shortfalls == [50, 0, 0, 50]
}
