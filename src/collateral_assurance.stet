// How much collateral a claim is sure of, while some claims may yet shrink.
//
// It isn't enough to try the disputes all upheld and all rejected. When one claim shrinks, another
// can compete for money that marshalling frees, and a third then gets less than it did either way.
part of collateral

// Returns what each claim's collateral covers at least, if every claim ends up somewhere between
// its `certain` amount and what it's owed now. Rounding aside, that holds for any mix of outcomes.
pub fn Cover.assured(self, certain: [Amount]) -> List<Amount> {
  require certain.size == @owed.size
  claim result.size == certain.size
  claim every i in 0..certain.size { result[i] <= certain[i] and result[i] <= @covered(i) }

  group_of = @groups()
  var is_in_doubt = List.filled(certain.size, false)
  var shortfalls = List.filled(certain.size, Amount(0))
  for holder, group in group_of {
    if certain[holder] < @owed[holder] { is_in_doubt[group] = true }
    shortfalls[group] += @shortfalls[holder]
  }

  List.filled_by(certain.size, holder => {
    group = group_of[holder]

    // A claim can only lose what marshalling won for it, and only to others that are still short.
    won = @unmarshalled[holder] - @shortfalls[holder]
    at_risk = if is_in_doubt[group] { min(won, shortfalls[group] - @shortfalls[holder]) } else { 0 }
    Amount(min(certain[holder], @covered(holder) - Amount(at_risk)))
  })
}

// Gives the same number to claims that share collateral, directly or through other claims.
fn Cover.groups(self) -> List<Size> {
  var linked = graph.UnionFind.new()
  for pledges in @on_asset {
    for at in pledges {
      _ = linked.union(@pledges[pledges[0]].holder, @pledges[at].holder)
    }
  }

  linked.labels(@owed.size)
}
