// How much a creditor is sure of under the agreements, while some claims are still in dispute.
//
// There are too many outcomes to try, so four cautious bounds stand in for them. Each is safe by
// itself, and gives 0 where it doesn't apply. A creditor is paid the highest.
//
// 1. `least_with_shares` applies to everyone. It counts a creditor's own money and its share of
//    each junior's, less all that its own seniors need. That's the least that rule 9 in NOTES.md
//    promises, and the only bound for one outside a pool who stands behind nobody.
// 2. `least_in_pools` applies where every junior in a group stands behind every senior, and nobody
//    is both. The first bound has each junior meet its seniors' whole need alone, but here the
//    juniors are known to share that, and an outsider's dispute holds nothing up.
// 3. `least_outside_pools` applies to the juniors in any other group. The first bound follows each
//    junior's money separately, so it can take one senior's need off several times. This one adds
//    the money up first, which helps a creditor in the middle of a chain.
// 4. `least_if_alike` applies to creditors who are alike. The other three count them as each
//    other's rivals, so splitting a loan between two lenders would make its money wait. This one
//    works those three out for them as one creditor, and gives each its part.
part of subordination

// A creditor before any handover. Each figure holds however the disputes end.
pub data Prospect {
  certain: Amount,     // the least that it's owed
  own: Amount,         // the least that it recovers by itself
  need: Amount,        // the most that it's short of
  is_in_doubt: Bool,   // whether a dispute bears on what it's owed, or on its collateral
  plain_class: Size?,  // the class of all its claims, if none of them is disputed or secured
} where own <= certain

// Returns what can safely be paid now to each creditor, out of what it's allotted.
pub fn Queue.safe_to_pay(self, prospects: [Prospect]) -> List<Amount> {
  proved require prospects.size == @creditor_count()
  claim result.size == prospects.size
  claim every i in 0..prospects.size { result[i] <= prospects[i].certain }
  claim every i in 0..prospects.size {
    if not @is_junior(i) { result[i] >= prospects[i].own }
  }

  claim if every prospect in prospects { not prospect.is_in_doubt } {
    every i in 0..prospects.size { result[i] == prospects[i].certain }
  }

  if not prospects.any(prospect => prospect.is_in_doubt) {
    return prospects.map(prospect => prospect.certain)
  }

  higher(@least_as_rivals(prospects), @least_if_alike(prospects))
}

// The highest of the first three bounds, in which every other creditor counts as a rival.
fn Queue.least_as_rivals(self, prospects: [Prospect]) -> List<Amount> {
  proved require prospects.size == @creditor_count()
  claim result.size == prospects.size
  claim every i in 0..prospects.size {
    result[i] <= prospects[i].certain and (@is_junior(i) or result[i] >= prospects[i].own)
  }

  var pools = List<List<Size>>(), others = List<Size>()
  for group in take @groups() {
    if @is_pool(group) { pools.push(group) } else { others.extend(group) }
  }

  by_group = higher(@least_in_pools(pools, prospects), @least_outside_pools(others, prospects))
  higher(@least_with_shares(prospects), by_group)
}

fn higher(a: [Amount], b: [Amount]) -> List<Amount> {
  List.filled_by(a.size, at => max(a[at], b[at]))
}

// Lists the creditors whom agreements link together. One who has no agreement is a group of one.
fn Queue.groups(self) -> List<List<Size>> {
  links = Graph.of_lists(@ahead).connected_components()
  links.to_lists().map(group => group.map(at => Size(at)))
}

// In a pool, every junior stands behind every senior and nobody is both. Most groups are pools.
fn Queue.is_pool(self, group: [Size]) -> Bool {
  senior_count = group.count(at => not @is_junior(at))
  group.all(
    at => not @is_junior(at) or (@behind[at].is_empty() and @ahead[at].size == senior_count)
  )
}

// Each creditor gets its own money and a share of each junior's, and over all the rounds it hands
// on no more than its own seniors needed at first.
fn Queue.least_with_shares(self, prospects: [Prospect]) -> List<Amount> {
  proved require prospects.size == @creditor_count()
  claim result.size == prospects.size
  claim every i in 0..prospects.size {
    result[i] <= prospects[i].certain and (@is_junior(i) or result[i] >= prospects[i].own)
  }

  juniors = List.filled_by(prospects.size, at => @juniors_of(at))
  var seniors_need = List.filled(prospects.size, Amount(0))
  for at, senior in prospects {
    invariant every i, need in seniors_need { @is_junior(i) or need == 0 }

    for junior in juniors[at] { seniors_need[junior] += senior.need }
  }

  var least = prospects.map(prospect => prospect.own)

  // For each junior of the senior in hand, what's needed by those who stand between the two.
  var between_need = List.filled(prospects.size, Amount(0))
  for at, senior in prospects {
    invariant every i, each in prospects { each.own <= least[i] <= each.certain }

    for middle in juniors[at] {
      for junior in juniors[middle] { between_need[junior] += prospects[middle].need }
    }

    for junior in juniors[at] {
      rivals_need = seniors_need[junior] - senior.need
      share = least_share(senior, prospects[junior].own, rivals_need, between_need[junior])
      least[at] = min(least[at] + share, senior.certain)
      between_need[junior] = 0
    }
  }

  List.filled_by(least.size, at => max(Money(least[at]) - seniors_need[at], 0))
}

// What a senior that ends up short has had of one junior's money. `rivals_need` is what the
// junior's other seniors need, and `between_need` is the part for those who stand behind this one.
fn least_share(
  senior: Prospect,
  money: Amount,
  rivals_need: Amount,
  between_need: Amount,
) -> Amount {
  // Its offer in the first round is least when it's owed the least and its rivals need the most.
  short = senior.certain - senior.own
  offered = fraction(min(money, short + rivals_need), short, short + rivals_need)

  // Those in between have to pass on what they get, so only the other rivals can keep any.
  max(Money(money) - (rivals_need - between_need), offered)
}

// A pool's juniors give in proportion to what they have, and its seniors take in proportion to what
// they need. An outsider's dispute that fails never costs a member anything.
fn Queue.least_in_pools(self, pools: [List<Size>], prospects: [Prospect]) -> List<Amount> {
  claim result.size == prospects.size and every i, least in result { least <= prospects[i].certain }

  var least = List.filled(prospects.size, Amount(0))
  for pool in pools {
    if not pool.any(at => prospects[at].is_in_doubt) {
      for at in pool { least[at] = prospects[at].certain }
      continue
    }

    juniors_have = pool.filter(at => @is_junior(at)).sum(at => prospects[at].own)
    seniors_need = pool.filter(at => not @is_junior(at)).sum(at => prospects[at].need)
    for at in pool {
      least[at] = part_of_pool(prospects[at], @is_junior(at), juniors_have, seniors_need)
    }
  }

  least
}

fn part_of_pool(
  prospect: Prospect,
  is_junior: Bool,
  juniors_have: Amount,
  seniors_need: Amount,
) -> Amount {
  handed = min(juniors_have, seniors_need)
  if is_junior {
    return fraction(juniors_have - handed, prospect.own, juniors_have)
  }

  prospect.own + fraction(handed, min(prospect.certain - prospect.own, prospect.need), seniors_need)
}

// Outside a pool, even an outsider's dispute can shift the shares either way. But a creditor who
// ends up short has all that it and its juniors recovered, less what their other seniors took.
fn Queue.least_outside_pools(self, creditors: [Size], prospects: [Prospect]) -> List<Amount> {
  claim result.size == prospects.size and every i, least in result { least <= prospects[i].certain }

  // This bound can fall when a creditor gains one more junior. That mustn't cost one who stands
  // behind nobody, so such a creditor never counts on it.
  with_seniors = creditors.filter(at => @is_junior(at))

  // Thousands of creditors may have the same juniors, and one search does for all of them.
  var least = List.filled(prospects.size, Amount(0))
  for juniors, sharing in with_seniors.group_by(at => @behind[at].sorted()) {
    juniors_keep = @left_after_seniors(juniors, prospects)
    for at in sharing {
      left = if juniors.is_empty() {
        @left_after_seniors([at], prospects)
      } else {
        // Its own need was taken off with those of the other seniors.
        juniors_keep + prospects[at].need + prospects[at].own
      }

      least[at] = min(max(left, 0), prospects[at].certain)
    }
  }

  least
}

// What these creditors and their juniors recover, less all that their other seniors could need.
fn Queue.left_after_seniors(self, creditors: [Size], prospects: [Prospect]) -> Money {
  side = graph.reachable(creditors, at => @behind[at])
  seniors =
    graph.reachable(side.keys(), at => @ahead[at].map(senior => Size(senior))).difference(side)
  recovered: Money = side.keys().sum(at => prospects[at].own)
  recovered - seniors.keys().sum(at => prospects[at].need)
}

// Creditors who are alike fare alike in every round, however the disputes end. So each is sure of
// its part of what they would be as one creditor.
fn Queue.least_if_alike(self, prospects: [Prospect]) -> List<Amount> {
  proved require prospects.size == @creditor_count()
  claim result.size == prospects.size
  claim every i in 0..prospects.size { result[i] <= prospects[i].certain }

  var parts = List.filled(prospects.size, Amount(0))
  sets = @alike_sets(prospects)
  if sets.is_empty() { return parts }

  // The first of each set stands for it, and the rest are left with no agreements.
  var heads = List.filled_by(prospects.size, at => Size(at)), joined = copy prospects
  for alike in sets {
    for at in alike { heads[at] = alike[0] }
    joined[alike[0]] = Prospect {
      ..prospects[alike[0]],
      certain: alike.sum(at => prospects[at].certain),
      own: alike.sum(at => prospects[at].own),
      need: alike.sum(at => prospects[at].need),
    }
  }

  as_one = @joined(heads).least_as_rivals(joined)
  for alike in sets {
    for at in alike {
      parts[at] = fraction(as_one[alike[0]], prospects[at].certain, joined[alike[0]].certain)
    }
  }

  parts
}

// Lists each set of two or more plain creditors who have the same class, seniors and juniors. Those
// who have no agreement are left out, since they gain nothing by it.
fn Queue.alike_sets(self, prospects: [Prospect]) -> List<List<Size>> {
  var seniors = List.filled(prospects.size, List<Size>())
  var juniors = List.filled(prospects.size, List<Size>())
  for pair in @pairs() {
    seniors[pair.junior].push(pair.senior)
    juniors[pair.senior].push(pair.junior)
  }

  plain = List
    .filled_by(prospects.size, at => Size(at))
    .filter(at => prospects[at].plain_class is not none and (@is_junior(at) or @is_senior(at)))
  sets = plain.group_by(at => (prospects[at].plain_class, copy seniors[at], copy juniors[at]))
  sets.values().filter(alike => alike.size > 1)
}

// The same agreements, with each creditor's made by the one at its position in `heads`.
fn Queue.joined(self, heads: [Size]) -> Queue {
  require heads.size == @ahead.size and heads.all(head => head < heads.size)
  claim result.creditor_count() == heads.size

  var pairs = List<Pair>()
  for junior, seniors in @ahead {
    pairs.extend(seniors.map(senior => Pair { junior: heads[junior], senior: heads[senior] }))
  }

  Queue.new(heads.size, pairs) catch _ { panic("joining those who are alike makes no circle") }
}
