// Marshalling: a claim that can be paid from several assets leaves the one that another secured
// claim needs. No claim loses by it, and collateral only reaches the general funds once it can't
// help any secured claim. It's a search for augmenting paths, as in a maximum flow.
part of collateral

// A claim takes less under one of its pledges, and as much more under another.
data Move { from: Size, to: Size }

// What an asset's spare money can do.
data Reach {
  moves: Map<Size, Move>,  // for each asset that it can free money on, the last move that does so
  needed: List<Size>,      // those of them that have a claim that's still short
}

fn Cover.marshal(edit self) {
  // These assets can't help any short claim, and no later move changes that.
  var useless = Set<Size>()
  for source in 0..@spare.size {
    while @spare[source] > 0 and not useless.has(source) {
      reach = @reach_from(source, useless)
      if reach.needed.is_empty() {
        useless.add(source)
        useless.extend(reach.moves.keys())
      } else {
        @share_out(source, reach)
      }
    }
  }
}

// The search stops at an asset that has a short claim, so no move takes money that one could have.
fn Cover.reach_from(self, source: Size, useless: Set<Size>) -> Reach {
  var reach = Reach { moves: Map(), needed: [] }, seen_holders = Set<Size>(), queue = Deque<Size>()
  queue.push_back(source)
  while queue.pop_front() is some(asset) {
    for to in @on_asset[asset] {
      holder = @pledges[to].holder
      if not seen_holders.add(holder) { continue }
      for from in @of_holder[holder] {
        other = @pledges[from].asset
        is_known = other == source or reach.moves.has(other) or useless.has(other)
        if is_known or @pledges[from].drawn == 0 { continue }
        reach.moves[other] = Move { from, to }
        if @need_on(other) > 0 { reach.needed.push(other) } else { queue.push_back(other) }
      }
    }
  }

  reach
}

fn Cover.need_on(self, asset: Size) -> Amount {
  @on_asset[asset].sum(at => @shortfalls[@pledges[at].holder])
}

// Relieves the needed assets in proportion to what the moving claim took from each.
fn Cover.share_out(edit self, source: Size, reach: Reach) {
  paths = reach.needed.map(asset => reach.path_to(asset, @pledges))
  quotas = pro_rata(@spare[source], paths.map(path => @pledges[path[0].from].drawn))
  for nth, asset in reach.needed {
    var amount = min(quotas[nth], @need_on(asset))
    for move in paths[nth] { amount = min(amount, @pledges[move.from].drawn) }
    for move in reverse paths[nth] { @shift(move, amount) }
    for at in copy @on_asset[asset] {
      @draw(at, min(@spare[asset], @shortfalls[@pledges[at].holder]))
    }
  }
}

// Returns the moves that free money on an asset, from that asset back to the source.
fn Reach.path_to(self, asset: Size, pledges: [Pledge]) -> List<Move> {
  var path = List<Move>(), at = asset
  while @moves.get(at) is some(move) {
    path.push(move)
    at = pledges[move.to].asset
  }

  path
}

fn Cover.shift(edit self, move: Move, amount: Amount) {
  @pledges[move.from].drawn -= amount
  @spare[@pledges[move.from].asset] += amount
  @pledges[move.to].drawn += amount
  @spare[@pledges[move.to].asset] -= amount
}
