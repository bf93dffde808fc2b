// Steps in the proof of `turn_over`. None of this is built.
part of subordination

proof fn behind_is_deeper(queue: Queue, junior: Int, senior: Int) {
  require queue.is_behind(junior, senior)
  decreases queue.depths.get(junior) else 0
  claim 0 <= senior < queue.depths.size and 0 <= junior < queue.depths.size
  claim queue.depths[senior] < queue.depths[junior]
  claim queue.is_junior(junior) and queue.is_senior(senior)

  if queue.ahead[junior].first_where(next => queue.is_behind(next, senior)) is some(next) {
    behind_is_deeper(queue, next, senior)
  }
}

proof fn search_finds_only_juniors(queue: Queue, senior: Int, found: [Size], nth: Int) {
  require 0 <= senior < queue.behind.size and 0 <= nth < found.size
  require every at, junior in found {
    queue.behind[senior].has(junior) or any earlier in 0..at {
      found[earlier] < queue.behind.size and queue.behind[found[earlier]].has(junior)
    }
  }

  decreases nth
  claim queue.is_behind(found[nth], senior)

  prove every earlier in 0..nth { queue.is_behind(found[earlier], senior) } by {
    search_finds_only_juniors(queue, senior, found, earlier)
  }
}

proof fn search_finds_every_junior(queue: Queue, senior: Int, found: [Size], junior: Int) {
  require 0 <= senior < queue.behind.size and queue.is_behind(junior, senior)
  require every next in queue.behind[senior] { found.has(next) }
  require every at in found {
    at < queue.behind.size and every next in queue.behind[at] { found.has(next) }
  }

  decreases queue.depths.get(junior) else 0
  claim found.has(junior)

  if queue.ahead[junior].first_where(next => queue.is_behind(next, senior)) is some(next) {
    search_finds_every_junior(queue, senior, found, next)
  }
}
