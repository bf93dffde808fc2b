// Steps in the proof of `turn_over`. None of this is built.
part of subordination

proof fn behind_is_deeper(queue: Queue, junior: Int, senior: Int) {
  require queue.is_behind(junior, senior)
  decreases queue.depths.get(junior) else 0
  claim 0 <= senior < queue.depths.size and 0 <= junior < queue.depths.size
  claim queue.depths[senior] < queue.depths[junior]
  claim queue.is_junior(junior) and queue.is_senior(senior)

  if queue.ahead[junior].first_where(next => queue.is_behind(next, senior)) is some(next) {
    behind_is_deeper(queue, next, senior)
  }
}

proof fn behind_is_transitive(queue: Queue, junior: Int, middle: Int, senior: Int) {
  require queue.is_behind(junior, middle) and queue.is_behind(middle, senior)
  decreases queue.depths.get(junior) else 0
  claim queue.is_behind(junior, senior)

  if queue.ahead[junior].first_where(next => queue.is_behind(next, middle)) is some(next) {
    behind_is_transitive(queue, next, middle, senior)
  }
}

proof fn search_finds_only_juniors(queue: Queue, senior: Int, found: [Size], nth: Int) {
  require 0 <= senior < queue.behind.size and 0 <= nth < found.size
  require every at, junior in found {
    queue.behind[senior].has(junior) or any earlier in 0..at {
      found[earlier] < queue.behind.size and queue.behind[found[earlier]].has(junior)
    }
  }

  decreases nth
  claim queue.is_behind(found[nth], senior)

  prove every earlier in 0..nth { queue.is_behind(found[earlier], senior) } by {
    search_finds_only_juniors(queue, senior, found, earlier)
  }
}

proof fn search_finds_every_junior(queue: Queue, senior: Int, found: [Size], junior: Int) {
  require 0 <= senior < queue.behind.size and queue.is_behind(junior, senior)
  require every next in queue.behind[senior] { found.has(next) }
  require every at in found {
    at < queue.behind.size and every next in queue.behind[at] { found.has(next) }
  }

  decreases queue.depths.get(junior) else 0
  claim found.has(junior)

  if queue.ahead[junior].first_where(next => queue.is_behind(next, senior)) is some(next) {
    search_finds_every_junior(queue, senior, found, next)
  }
}

// Once a tier has collected, it's served, and the tiers above it still are: whoever stands behind a
// senior that's short can collect nothing, since its own juniors stand behind that senior too.
proof fn tier_is_served(
  queue: Queue,
  depth: Int,
  pairs: [Pair],
  before: [Account],
  after: [Account],
) {
  require 0 <= depth < queue.tiers.size and before.size == queue.creditor_count()
  require queue.are_pairs_under(queue.tiers[depth], pairs)
  require moves_within(pairs, before, after) and every pair in pairs { not pair.is_open(after) }
  require every at in 0..before.size {
    if queue.depths[at] < depth { queue.is_served(at, before) }
  }

  require every at in 0..before.size {
    if queue.depths[at] >= depth { before[at].received == 0 }
  }

  claim queue.only_passes_up(before, after)
  claim every at in 0..after.size {
    if queue.depths[at] <= depth { queue.is_served(at, after) }
  }

  claim every at in 0..after.size {
    if queue.depths[at] > depth { after[at].received == 0 }
  }

  pairs_cross_tiers(queue, depth, pairs)

  prove every senior in 0..after.size {
    every junior in 0..after.size {
      if queue.depths[senior] < depth
          and queue.is_behind(junior, senior)
          and after[senior].is_short() {
        after[junior].kept == 0 and after[junior].received == 0
      }
    }
  } by {
    prove every pair in pairs {
      if pair.senior == junior { before[pair.junior].kept == 0 }
    } by {
      behind_is_transitive(queue, pair.junior, junior, senior)
    }
  }
}

proof fn pairs_cross_tiers(queue: Queue, depth: Int, pairs: [Pair]) {
  require 0 <= depth < queue.tiers.size and queue.are_pairs_under(queue.tiers[depth], pairs)
  claim every pair in pairs {
    pair.senior < queue.depths.size
      and pair.junior < queue.depths.size
      and queue.depths[pair.senior] == depth
      and queue.depths[pair.junior] > depth
      and queue.is_junior(pair.junior)
      and queue.is_senior(pair.senior)
  } by {
    behind_is_deeper(queue, pair.junior, pair.senior)
  }
}
