// How much a creditor is sure of under the agreements, while some claims are still in dispute.
part of subordination

// A creditor before any handover. Each figure holds however the disputes end.
pub data Prospect {
  certain: Amount,    // the least that it's owed
  own: Amount,        // the least that it recovers by itself
  need: Amount,       // the most that it's short of
  is_in_doubt: Bool,  // whether a dispute bears on what it's owed, or on its collateral
} where own <= certain

// Returns what can safely be paid now to each creditor, out of what it's allotted.
pub fn Queue.safe_to_pay(self, prospects: [Prospect]) -> List<Amount> {
  claim result.size == prospects.size
  claim every i in 0..prospects.size { result[i] <= prospects[i].certain }
  claim every i in 0..prospects.size {
    if not @is_junior(i) { result[i] >= prospects[i].own }
  }

  claim if every prospect in prospects { not prospect.is_in_doubt } {
    every i in 0..prospects.size { result[i] == prospects[i].certain }
  }

  var safe = prospects.map(prospect => prospect.certain)
  if not prospects.any(prospect => prospect.is_in_doubt) { return safe }

  for group in @groups() {
    if not @is_pool(group) {
      for at, least in @worst_cases(group, prospects) {
        safe[at] = min(least, prospects[at].certain)
      }
    } else if group.any(at => prospects[at].is_in_doubt) {
      juniors_have = group.filter(at => @is_junior(at)).sum(at => prospects[at].own)
      seniors_need = group.filter(at => not @is_junior(at)).sum(at => prospects[at].need)
      for at in group {
        safe[at] = least_from_pool(prospects[at], @is_junior(at), juniors_have, seniors_need)
      }
    }
  }

  // The bounds above round less often, so they can still be the higher by odd cents.
  first_round = @least_after_first_round(prospects)
  List.filled_by(safe.size, at => if @is_junior(at) {
    safe[at]
  } else {
    max(safe[at], first_round[at])
  })
}

// Those who stand behind nobody keep their own money, and are the first to be offered their
// juniors', divided by what they need. So however the agreements overlap, one of them does worst
// when it's owed the least, the others need the most, and nobody recovers more than it's sure of.
fn Queue.least_after_first_round(self, prospects: [Prospect]) -> List<Amount> {
  claim result.size == prospects.size
  claim every i in 0..prospects.size { prospects[i].own <= result[i] <= prospects[i].certain }

  var least = prospects.map(prospect => prospect.own)
  pairs = @pairs_under(@tiers[0])
  for junior, group in pairs.group_by(pair => pair.junior) {
    seniors_need = group.sum(pair => prospects[pair.senior].need)
    for pair in group {
      senior = prospects[pair.senior]
      short = senior.certain - senior.own
      all_short = seniors_need - senior.need + short
      share = fraction(min(prospects[junior].own, all_short), short, all_short)
      least[pair.senior] = min(least[pair.senior] + share, senior.certain)
    }
  }

  least
}

// Lists the creditors whom agreements link together. One who has no agreement is a group of one.
fn Queue.groups(self) -> List<List<Size>> {
  links = Graph.of_lists(@ahead).connected_components()
  links.to_lists().map(group => group.map(at => Size(at)))
}

pub fn Queue.is_junior(self, creditor: Size) -> Bool {
  @ahead.get(creditor) is some(seniors) and not seniors.is_empty()
}

pub fn Queue.is_senior(self, creditor: Size) -> Bool {
  @behind.get(creditor) is some(juniors) and not juniors.is_empty()
}

// In a pool, every junior stands behind every senior and nobody is both. Most groups are pools, and
// in one, an outsider's dispute that fails never costs a member anything.
fn Queue.is_pool(self, group: [Size]) -> Bool {
  senior_count = group.count(at => not @is_junior(at))
  group.all(
    at => not @is_junior(at) or (@behind[at].is_empty() and @ahead[at].size == senior_count)
  )
}

fn least_from_pool(
  prospect: Prospect,
  is_junior: Bool,
  juniors_have: Amount,
  seniors_need: Amount,
) -> Amount {
  handed = min(juniors_have, seniors_need)
  if is_junior {
    return fraction(juniors_have - handed, prospect.own, juniors_have)
  }

  prospect.own + fraction(handed, min(prospect.certain - prospect.own, prospect.need), seniors_need)
}

// In any other group, even an outsider's dispute can shift the shares either way. But a creditor
// who ends up short has all that it and its juniors recovered, less what their other seniors took.
fn Queue.worst_cases(self, group: [Size], prospects: [Prospect]) -> Map<Size, Amount> {
  var least = Map<Size, Amount>()

  // Thousands of creditors may have the same juniors, and one search does for all of them.
  for juniors, alike in group.group_by(at => @behind[at].sorted()) {
    juniors_keep = @left_after_seniors(juniors, prospects)
    for at in alike {
      left = if juniors.is_empty() {
        @left_after_seniors([at], prospects)
      } else {
        // Its own need was taken off with those of the other seniors.
        juniors_keep + prospects[at].need + prospects[at].own
      }

      least[at] = max(left, 0)
    }
  }

  least
}

// What these creditors and their juniors recover, less all that their other seniors could need.
fn Queue.left_after_seniors(self, creditors: [Size], prospects: [Prospect]) -> Money {
  side = graph.reachable(creditors, at => @behind[at])
  seniors =
    graph.reachable(side.keys(), at => @ahead[at].map(senior => Size(senior))).difference(side)
  recovered: Money = side.keys().sum(at => prospects[at].own)
  recovered - seniors.keys().sum(at => prospects[at].need)
}
