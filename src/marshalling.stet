// Marshalling: a claim that can be paid from several assets leaves the one that another secured
// claim needs. No claim loses by it, and collateral only reaches the general funds once it can't
// help any secured claim. It's a search for augmenting paths, as in a maximum flow.
part of collateral

// A claim takes less under one of its pledges, and as much more under another.
data Move { from: Size, to: Size }

// What an asset's spare money can do.
data Reach {
  moves: Map<Size, Move>,  // for each asset that it can free money on, the last move that does so
  needed: List<Size>,  // those of them that have a claim that's still short
  order: ProofOnly<List<Size>>,  // for every asset, how many moves were known once it was found
}

// Whether every claim on an asset is covered, so that any of them may take more from it.
spec fn Cover.is_met(self, asset: Int) -> Bool {
  every at, pledge in @pledges {
    if pledge.asset == asset { not @is_short(at) }
  }
}

// Whether a move is between two pledges of one claim, and takes from no claim that's short.
spec fn Cover.allows(self, move: Move) -> Bool {
  move.from < @pledges.size
    and move.to < @pledges.size
    and @pledges[move.from].holder == @pledges[move.to].holder
    and @is_met(@pledges[move.to].asset)
}

// Whether each move frees its asset, at the cost of the source or of one that was found earlier.
spec fn Cover.leads_back(self, source: Size, reach: Reach) -> Bool {
  reach.order.size == @spare.size
    and not reach.moves.has(source)
    and (every asset in reach.needed { reach.moves.has(asset) })
    and every asset, move in reach.moves {
      @allows(move)
        and @pledges[move.from].asset == asset
        and (@pledges[move.to].asset == source or reach.moves.has(@pledges[move.to].asset))
        and reach.order[@pledges[move.to].asset] < reach.order[asset]
    }
}

// Whether these moves lead from an asset back to the source, and through no asset twice.
spec fn Cover.is_path(self, path: [Move], asset: Size, source: Size) -> Bool {
  path.size > 0
    and (every move in path { @allows(move) and @pledges[move.from].asset != source })
    and @pledges[path[0].from].asset == asset
    and @pledges[path[path.size - 1].to].asset == source
    and (every i in 1..path.size {
      @pledges[path[i].from].asset == @pledges[path[i - 1].to].asset
    })
    and every j in 0..path.size {
      every i in 0..j { path[i].from != path[j].from }
    }
}

fn Cover.marshal(edit self) {
  proved require @is_settled()
  claim @follows(old self) and @is_settled()

  // These assets can't help any short claim, and no later move changes that.
  var useless = Set<Size>()
  for source in 0..@spare.size {
    invariant @follows(old self) and @is_settled()

    while @spare[source] > 0 and not useless.has(source) {
      reach = @reach_from(source, useless)
      if reach.needed.is_empty() {
        useless.add(source)
        useless.extend(reach.moves.keys())
      } else {
        @share_out(source, reach)
      }
    }
  }
}

// Whether the search has come to this asset, and may go on from it.
spec fn Cover.can_search(self, asset: Size, source: Size, reach: Reach) -> Bool {
  asset < @spare.size and @is_met(asset) and (asset == source or reach.moves.has(asset))
}

// The search stops at an asset that has a short claim, so no move takes money that one could have.
fn Cover.reach_from(self, source: Size, useless: Set<Size>) -> Reach {
  proved require source < @spare.size and @is_met(source)
  claim @leads_back(source, result)

  var reach = Reach { moves: Map(), needed: [], order: proof_only(@spare.map(_ => Size(0))) }
  var seen_holders = Set<Size>(), queue = Deque<Size>()
  queue.push_back(source)
  while queue.pop_front() is some(asset) {
    for to in @on_asset[asset] {
      invariant every next in queue.items() { @can_search(next, source, reach) }

      holder = @pledges[to].holder
      if not seen_holders.add(holder) { continue }
      for from in @of_holder[holder] {
        invariant @leads_back(source, reach)
          and every count in reach.order { count <= reach.moves.size }
        invariant @can_search(asset, source, reach)

        other = @pledges[from].asset
        is_known = other == source or reach.moves.has(other) or useless.has(other)
        if is_known or @pledges[from].drawn == 0 { continue }
        reach.moves[other] = Move { from, to }
        reach.order = proof_only(reach.order.with_item_at(other, reach.moves.size))
        if @need_on(other) > 0 { reach.needed.push(other) } else { queue.push_back(other) }
      }
    }
  }

  reach
}

fn Cover.need_on(self, asset: Size) -> Amount {
  proved require asset < @spare.size
  claim if result == 0 { @is_met(asset) }

  @on_asset[asset].sum(at => @shortfalls[@pledges[at].holder])
}

// Relieves the needed assets in proportion to what the moving claim took from each.
fn Cover.share_out(edit self, source: Size, reach: Reach) {
  proved require source < @spare.size and @is_settled() and @leads_back(source, reach)
  claim @follows(old self) and @is_settled()

  paths = reach.needed.map(asset => @path_to(asset, source, reach))
  prove every nth, asset in reach.needed { @is_path(paths[nth], asset, source) }
  quotas = pro_rata(@spare[source], paths.map(path => @pledges[path[0].from].drawn))
  for nth, asset in reach.needed {
    invariant @follows(old self) and @is_settled()
    invariant @spare[source].units >= total(quotas[nth..])

    proof path_stays(old self, self, paths[nth], asset, source)
    prove total(quotas[nth..]) == quotas[nth].units + total(quotas[nth + 1..])
    @shift_along(paths[nth], min(quotas[nth], @need_on(asset)))
    @draw_in_order(asset)
  }
}

proof fn path_stays(before: Cover, after: Cover, path: [Move], asset: Size, source: Size) {
  require after.follows(before) and before.is_path(path, asset, source)
  claim after.is_path(path, asset, source)
}

// Returns the moves that free money on an asset, from that asset back to the source.
fn Cover.path_to(self, asset: Size, source: Size, reach: Reach) -> List<Move> {
  proved require @leads_back(source, reach) and reach.moves.has(asset)
  claim @is_path(result, asset, source)

  var path = List<Move>(), at = asset
  while reach.moves.get(at) is some(move) {
    invariant at < @spare.size and (at == source or reach.moves.has(at))
    invariant if path.is_empty() { at == asset } else { @is_path(path, asset, at) }
    invariant every each in path {
      @pledges[each.from].asset != source
        and reach.order[@pledges[each.from].asset] > reach.order[at]
    }

    path.push(move)
    at = @pledges[move.to].asset
  }

  path
}

// Frees as much on the path's asset as its moves can, up to a limit.
fn Cover.shift_along(edit self, path: [Move], limit: Amount) {
  proved require path.size > 0 and every move in path { @allows(move) }
  spec asset = (old @pledges)[path[0].from].asset
  spec source = (old @pledges)[path[path.size - 1].to].asset
  proved require @is_settled() and @is_path(path, asset, source) and limit <= @spare[source]
  claim @follows(old self) and @is_settled_but_for(asset)
  claim @spare[source].units >= (old @spare)[source].units - limit.units

  var amount = limit
  for nth, move in path {
    invariant amount <= limit and every i in 0..nth { amount <= @pledges[path[i].from].drawn }

    amount = min(amount, @pledges[move.from].drawn)
  }

  for nth, move in reverse path {
    invariant every i in 0..nth { amount <= @pledges[path[i].from].drawn }
    invariant nth == 0 or amount <= @spare[@pledges[path[nth - 1].to].asset]
    invariant @spare[source].units
      >= (old @spare)[source].units - if nth < path.size { amount.units } else { 0 }

    @shift(move, amount, proof_only(asset))
  }
}

spec fn Cover.is_settled_but_for(self, asset: Int) -> Bool {
  @keeps_priority()
    and every at, pledge in @pledges { pledge.asset == asset or not @could_draw(at) }
}

fn Cover.shift(edit self, move: Move, amount: Amount, needed: ProofOnly<Size>) {
  // The claim gives back no more than it drew, and takes no more than is there.
  proved require @allows(move)
    and amount <= @pledges[move.from].drawn
    and amount <= @spare[@pledges[move.to].asset]
  proved require @is_settled_but_for(needed)
  proved require @pledges[move.from].asset == needed or @is_met(@pledges[move.from].asset)
  claim @follows(old self) and @is_settled_but_for(needed)
  claim every at, pledge in @pledges { at == move.from or pledge.drawn >= (old @pledges)[at].drawn }
  claim every at, left in @spare {
    left.units
      == (old @spare)[at].units
        + (if at == @pledges[move.from].asset { amount.units } else { 0 })
        - (if at == @pledges[move.to].asset { amount.units } else { 0 })
  }

  @pledges[move.from].drawn -= amount
  @spare[@pledges[move.from].asset] += amount
  @pledges[move.to].drawn += amount
  @spare[@pledges[move.to].asset] -= amount
}

// Pays what was freed on an asset to its claims, first pledge first.
fn Cover.draw_in_order(edit self, asset: Size) {
  proved require asset < @spare.size and @is_settled_but_for(asset)
  claim @follows(old self) and @is_settled()
  claim every at, left in @spare { at == asset or left == (old @spare)[at] }

  pledges = copy @on_asset[asset]
  for nth, at in pledges {
    invariant @has_only_drawn(old self) and @keeps_priority()
    invariant every i in 0..nth { not @could_draw(pledges[i]) }

    @draw(at, min(@spare[asset], @shortfalls[@pledges[at].holder]))
  }
}
