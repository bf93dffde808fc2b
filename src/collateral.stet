// Pays secured claims from their collateral. An asset may secure several claims, and a claim may be
// secured on several assets.
import graph
import ./money { Amount, pro_rata, total }

part collateral_assurance, marshalling

// What an asset fetched after the costs of its sale, and the claims on it, first pledge first.
pub data Security { fund: Amount, holders: List<Size> }

// One claim's right to one asset, and what the claim gets from it.
pub data Pledge { asset: Size, holder: Size, drawn: Amount = 0 }

pub type Cover {
  pub readonly funds: List<Amount>,       // what each asset had at the start
  pub readonly owed: List<Amount>,        // and what each claim was owed
  pub readonly pledges: List<Pledge>,     // by asset, and then in order of priority
  pub readonly spare: List<Amount>,       // what's left of each asset
  pub readonly shortfalls: List<Amount>,  // what's left of each claim
  unmarshalled: List<Amount>,             // the shortfalls before marshalling
  on_asset: List<List<Size>>,             // each asset's pledges, as positions in `pledges`
  of_holder: List<List<Size>>,            // each claim's
}
  claim @spare.size == @funds.size and @shortfalls.size == @owed.size

  // What leaves the assets is what comes off the claims.
  claim total(@funds) - total(@spare) == total(@owed) - total(@shortfalls)

  // However many assets secure a claim, they pay at most what's owed, as no shortfall is negative.
  claim every i in 0..@owed.size { @shortfalls[i] <= @owed[i] }

  // Each pledge is on one asset's list, in order, and a claim's list has only its own.
  claim @on_asset.size == @funds.size and @of_holder.size == @owed.size
  claim every pledge in @pledges { pledge.asset < @funds.size and pledge.holder < @owed.size }
  claim lists_by_asset(@on_asset, @pledges) and lists_by_holder(@of_holder, @pledges)

  // What a pledge draws comes off its own asset, and off its own claim.
  claim every at, fund in @funds { drawn_from(at, @pledges) == fund.units - @spare[at].units }
  claim every at, owed in @owed { drawn_by(at, @pledges) == owed.units - @shortfalls[at].units }

  // No claim loses by marshalling.
  claim @unmarshalled.size == @owed.size
    and every at, before in @unmarshalled { @shortfalls[at] <= before <= @owed[at] }

// In cents, all that's drawn from one asset.
pub spec fn drawn_from(asset: Int, pledges: [Pledge]) -> Int {
  pledges.sum(pledge => if pledge.asset == asset { pledge.drawn.units } else { 0 })
}

// In cents, all that one claim draws.
pub spec fn drawn_by(holder: Int, pledges: [Pledge]) -> Int {
  pledges.sum(pledge => if pledge.holder == holder { pledge.drawn.units } else { 0 })
}

// The claims that are secured on one asset, first pledge first.
pub spec fn holders_on(asset: Int, pledges: [Pledge]) -> [Size] {
  pledges.filter(pledge => pledge.asset == asset).map(pledge => pledge.holder)
}

spec fn lists_by_asset(on_asset: [List<Size>], pledges: [Pledge]) -> Bool {
  (every at, pledge in pledges {
    pledge.asset < on_asset.size and on_asset[pledge.asset].has(at)
  })
    and every asset, list in on_asset {
      every nth, at in list {
        at < pledges.size and pledges[at].asset == asset and every i in 0..nth { list[i] < at }
      }
    }
}

spec fn lists_by_holder(of_holder: [List<Size>], pledges: [Pledge]) -> Bool {
  every holder, list in of_holder {
    every at in list { at < pledges.size and pledges[at].holder == holder }
  }
}

// Whether this pledge's claim is still short.
pub spec fn Cover.is_short(self, at: Int) -> Bool {
  0 <= at < @pledges.size and @shortfalls[@pledges[at].holder] > 0
}

// Whether it's short although its asset has money left.
pub spec fn Cover.could_draw(self, at: Int) -> Bool {
  @is_short(at) and @spare[@pledges[at].asset] > 0
}

// Whether no earlier pledge on the same asset could draw.
spec fn Cover.is_next(self, at: Int) -> Bool {
  0 <= at < @pledges.size and every earlier in 0..at {
    if @pledges[earlier].asset == @pledges[at].asset { not @could_draw(earlier) }
  }
}

// Whether no pledge has drawn while an earlier one on its asset is short.
pub spec fn Cover.keeps_priority(self) -> Bool {
  every later, pledge in @pledges {
    every at in 0..later {
      if @pledges[at].asset == pledge.asset and @is_short(at) { pledge.drawn == 0 }
    }
  }
}

// And whether no asset has money left while one of its pledges is short.
pub spec fn Cover.is_settled(self) -> Bool {
  @keeps_priority() and every at in 0..@pledges.size { not @could_draw(at) }
}

// Whether it has the same assets, claims and pledges as before, and no claim is worse off.
spec fn Cover.follows(self, before: Cover) -> Bool {
  @funds == before.funds
    and @owed == before.owed
    and @on_asset == before.on_asset
    and are_same_pledges(@pledges, before.pledges)
    and every at in 0..@owed.size { @shortfalls[at] <= before.shortfalls[at] }
}

// And whether money has only left the assets.
spec fn Cover.has_only_drawn(self, before: Cover) -> Bool {
  @follows(before) and every at in 0..@spare.size { @spare[at] <= before.spare[at] }
}

spec fn are_same_pledges(a: [Pledge], b: [Pledge]) -> Bool {
  a.size == b.size
    and every at in 0..a.size { a[at].asset == b[at].asset and a[at].holder == b[at].holder }
}

// `owed` has an amount for every claim. One that has no security is all shortfall.
pub fn cover(securities: [Security], owed: [Amount]) -> Cover {
  proved require every security in securities {
    every holder in security.holders { holder < owed.size }
  }

  claim result.owed == owed and result.funds == securities.map(security => security.fund)
  claim every at, security in securities { holders_on(at, result.pledges) == security.holders }
  claim result.is_settled()

  var covering = Cover.new(securities, owed)
  spec start = covering
  covering.draw_by_priority()
  covering.unmarshalled = covering.shortfalls
  covering.marshal()
  prove every at in 0..securities.size {
    holders_on(at, covering.pledges) == holders_on(at, start.pledges)
  } by {
    same_holders(at, covering.pledges, start.pledges)
  }

  covering
}

proof fn same_holders(asset: Int, a: [Pledge], b: [Pledge]) {
  require are_same_pledges(a, b)
  claim holders_on(asset, a) == holders_on(asset, b)

  if a.size > 0 { same_holders(asset, a[..a.size - 1], b[..b.size - 1]) }
}

pub fn Cover.covered(self, holder: Size) -> Amount { @owed[holder] - @shortfalls[holder] }

// Whether these are the pledges that have one position in their assets' lists, in order of asset.
spec fn is_level(pledges: [Size], level: Int, on_asset: [List<Size>], all: [Pledge]) -> Bool {
  level >= 0
    and (every list in on_asset {
      if level < list.size { pledges.has(list[level]) }
    })
    and every nth, at in pledges {
      at < all.size
        and all[at].asset < on_asset.size
        and on_asset[all[at].asset].get(level) == at
        and every i in 0..nth {
          pledges[i] < all.size and all[pledges[i]].asset < all[at].asset
        }
    }
}

// Lists every asset's first pledge, then every asset's second, and so on. Paying them in that order
// respects each asset's priorities, even where two assets rank the same claims differently.
fn Cover.by_priority(self) -> List<List<Size>> {
  claim every list in @on_asset { list.size <= result.size }
  claim every level, pledges in result { is_level(pledges, level, @on_asset, @pledges) }

  var levels = List<List<Size>>()
  for asset, pledges in @on_asset {
    for level, pledge in pledges {
      invariant level <= levels.size and every i in 0..asset { @on_asset[i].size <= levels.size }
      invariant every i in 0..level { is_level(levels[i], i, @on_asset[..asset + 1], @pledges) }
      invariant every i in level..levels.size {
        is_level(levels[i], i, @on_asset[..asset], @pledges)
      }

      if level == levels.size { levels.push([]) }
      levels[level].push(pledge)
    }
  }

  levels
}

fn Cover.new(securities: [Security], owed: [Amount]) -> Cover {
  proved require every security in securities {
    every holder in security.holders { holder < owed.size }
  }

  claim result.owed == owed and result.funds == securities.map(security => security.fund)
  claim every at, security in securities { holders_on(at, result.pledges) == security.holders }
  claim every pledge in result.pledges { pledge.drawn == 0 }

  pledges = pledges_of(securities)
  var on_asset = List.filled(securities.size, List<Size>())
  var of_holder = List.filled(owed.size, List<Size>())
  for at, pledge in pledges {
    on_asset[pledge.asset].push(at)
    of_holder[pledge.holder].push(at)
  }

  funds = securities.map(security => security.fund)
  Cover {
    funds,
    owed: copy owed,
    pledges,
    spare: funds,
    shortfalls: copy owed,
    unmarshalled: copy owed,
    on_asset,
    of_holder,
  }
}

fn pledges_of(securities: [Security]) -> List<Pledge> {
  claim every at, security in securities { holders_on(at, result) == security.holders }
  claim every pledge in result {
    pledge.drawn == 0
      and pledge.asset < securities.size
      and securities[pledge.asset].holders.has(pledge.holder)
  }

  var pledges = List<Pledge>()
  for asset, security in securities {
    invariant every pledge in pledges {
      pledge.drawn == 0
        and pledge.asset < asset
        and securities[pledge.asset].holders.has(pledge.holder)
    }

    more = security.holders.map(holder => Pledge { asset, holder })

    pledges.extend(more)
  }

  pledges
}

// Whether each asset's first `count` pledges have drawn all that they can.
spec fn Cover.is_drawn_to(self, count: Int) -> Bool {
  every list in @on_asset {
    every level, at in list {
      if level < count { not @could_draw(at) }
    }
  }
}

fn Cover.draw_by_priority(edit self) {
  proved require @keeps_priority()
  claim @follows(old self) and @is_settled()

  levels = @by_priority()
  for level, pledges in levels {
    invariant @follows(old self) and @keeps_priority() and @is_drawn_to(level)

    @draw_level(proof_only(level), pledges)
  }
}

// Whether no two of these pledges are on one asset.
spec fn are_apart(pledges: [Size], all: [Pledge]) -> Bool {
  (every at in pledges { at < all.size }) and every nth, at in pledges {
    every i in 0..nth { all[pledges[i]].asset < all[at].asset }
  }
}

fn Cover.draw_level(edit self, level: ProofOnly<Int>, pledges: [Size]) {
  proved require is_level(pledges, level, @on_asset, @pledges)
  proved require @keeps_priority() and @is_drawn_to(level)
  claim @follows(old self) and @keeps_priority() and @is_drawn_to(level + 1)

  prove every at in pledges { @is_next(at) }
  prove are_apart(pledges, @pledges)
  groups = pledges.group_by(at => @pledges[at].holder)
  prove every holder, group in groups {
    are_apart(group, @pledges)
      and group.size > 0
      and every at in group { pledges.has(at) and @pledges[at].holder == holder }
  }

  prove every holder, group in groups {
    every at in pledges {
      if @pledges[at].holder == holder { group.has(at) }
    }
  }

  for holder, group in groups {
    invariant @has_only_drawn(old self) and @keeps_priority()
    invariant every at in pledges { _rest.has(@pledges[at].holder) or not @could_draw(at) }

    prove every at in group { (old self).is_next(at) }
    @draw_in_proportion(holder, group)
  }
}

// Spreads a claim over assets by what's left of each, so that it weighs evenly on the later
// pledges.
fn Cover.draw_in_proportion(edit self, holder: Size, pledges: [Size]) {
  proved require holder < @owed.size and are_apart(pledges, @pledges) and @keeps_priority()
  proved require every at in pledges { @is_next(at) and @pledges[at].holder == holder }
  claim @has_only_drawn(old self) and @keeps_priority()
  claim every at in pledges { not @could_draw(at) }

  left = pledges.map(at => @spare[@pledges[at].asset])
  shares = pro_rata(@shortfalls[holder], left)
  for nth, at in pledges {
    invariant @has_only_drawn(old self) and @keeps_priority()
    invariant @shortfalls[holder].units == (old @shortfalls)[holder].units - total(shares[..nth])
    invariant every i, each in pledges {
      @spare[@pledges[each].asset].units
        == left[i].units - if i < nth { shares[i].units } else { 0 }
    }

    @draw(at, shares[nth])
  }
}

fn Cover.draw(edit self, at: Size, amount: Amount) {
  // It's this pledge's turn, its asset has the money, and its claim is owed it.
  proved require @is_next(at) and @keeps_priority()
  proved require amount <= @spare[@pledges[at].asset] and amount <= @shortfalls[@pledges[at].holder]
  claim @has_only_drawn(old self) and @keeps_priority()
  claim every i, left in @spare {
    left.units == (old @spare)[i].units - if i == @pledges[at].asset { amount.units } else { 0 }
  }

  claim @shortfalls[@pledges[at].holder].units
    == (old @shortfalls)[@pledges[at].holder].units - amount.units

  edit pledge = @pledges[at]
  pledge.drawn += amount
  @spare[pledge.asset] -= amount
  @shortfalls[pledge.holder] -= amount
}
