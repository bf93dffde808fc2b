// How much collateral a claim is sure of, while some claims may yet shrink.
//
// It isn't enough to try the disputes all upheld and all rejected. When one claim shrinks, another
// can compete for money that marshalling frees, and a third then gets less than it did either way.
part of collateral

pub data Assurance {
  assured: Amount,  // the least that a claim's collateral covers
  at_risk: Amount,  // the most by which its shortfall can grow
}

// Returns what each claim can count on, if every claim ends up somewhere between its `certain`
// amount and what it's owed now. Rounding aside, that holds for any mix of outcomes.
pub fn Cover.assurances(self, certain: [Amount]) -> List<Assurance> {
  require certain.size == @owed.size
  claim result.size == certain.size
  claim every i in 0..certain.size {
    result[i].assured <= certain[i]
      and result[i].assured.units + result[i].at_risk.units <= @covered(i).units
  }

  claim if certain == @owed {
    every i in 0..certain.size {
      result[i].assured.units == @owed[i].units - @shortfalls[i].units
    }
  }

  group_of = @groups()
  var is_in_doubt = List.filled(certain.size, false)
  var shortfalls = List.filled(certain.size, Amount(0))
  for holder, group in group_of {
    invariant if certain == @owed {
      every doubt in is_in_doubt { not doubt }
    }

    if certain[holder] < @owed[holder] { is_in_doubt[group] = true }
    shortfalls[group] += @shortfalls[holder]
  }

  // A claim can only lose what marshalling won for it, and only to others that are still short.
  exposed = List.filled_by(certain.size, holder => {
    if is_in_doubt[group_of[holder]] {
      @unmarshalled[holder] - @shortfalls[holder]
    } else {
      Amount(0)
    }
  })

  // Nor can it lose to one that's always behind it, which gets nothing while this one is short.
  behind = @shortfalls_behind(holder => exposed[holder] > 0)
  List.filled_by(certain.size, holder => {
    rivals_need = shortfalls[group_of[holder]] - @shortfalls[holder] - behind[holder]
    at_risk = Amount(min(exposed[holder], rivals_need))
    Assurance { assured: min(certain[holder], @covered(holder) - at_risk), at_risk }
  })
}

// For each claim that's asked about, adds up the shortfalls of those that are always behind it.
fn Cover.shortfalls_behind(self, is_asked: fn(Size) -> Bool) -> List<Amount> {
  asked_on = @on_asset.map(pledges => pledges.map(at => @pledges[at].holder).filter(is_asked))
  var totals = List.filled(@owed.size, Amount(0))
  for chain in @chains_of_short_claims() {
    var from_here_on = List.filled(chain.size + 1, Amount(0))
    for nth, other in reverse chain {
      from_here_on[nth] = from_here_on[nth + 1] + @shortfalls[other]
    }

    // To be ahead of any of them, a claim has to be on all of their assets.
    asset = @assets_of(chain[0]).min_by(each => asked_on[each].size) else panic("it's secured")
    for holder in asked_on[asset] {
      totals[holder] += from_here_on[
        chain.partition_point(other => not @is_always_behind(other, holder))
      ]
    }
  }

  totals
}

// Lines up the secured claims that are short, so that a long list of pledges needn't be compared
// pair by pair. A chain's claims have the same assets, and each is always behind the one before.
fn Cover.chains_of_short_claims(self) -> List<List<Size>> {
  in_order = Set.of(@pledges.map(pledge => pledge.holder)).keys()
  short = in_order.filter(holder => @shortfalls[holder] > 0)
  var chains = List<List<Size>>()
  for _, on_same_assets in short.group_by(holder => @assets_of(holder)) {
    for nth, holder in on_same_assets {
      if nth == 0 or not @is_always_behind(holder, on_same_assets[nth - 1]) { chains.push([]) }
      chains[chains.size - 1].push(holder)
    }
  }

  chains
}

fn Cover.assets_of(self, holder: Size) -> List<Size> {
  @of_holder[holder].map(at => @pledges[at].asset)
}

// Whether `other` ranks behind `holder` on every asset that secures `other`.
fn Cover.is_always_behind(self, other: Size, holder: Size) -> Bool {
  held = @of_holder[holder]
  @of_holder[other].all(at => {
    earlier = held[..held.partition_point(each => each < at)]
    earlier.last() is some(nearest) and @pledges[nearest].asset == @pledges[at].asset
  })
}

// Gives the same number to claims that share collateral, directly or through other claims.
fn Cover.groups(self) -> List<Size> {
  var linked = graph.UnionFind.new()
  for pledges in @on_asset {
    for at in pledges {
      _ = linked.union(@pledges[pledges[0]].holder, @pledges[at].holder)
    }
  }

  linked.labels(@owed.size)
}
