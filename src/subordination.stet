// Carries out agreements to stand behind another creditor. The junior hands over what it recovers
// until the senior is whole, so creditors outside the agreement neither gain nor lose.
import graph { Graph }
import ./money { Amount, Money, fraction, pro_rata }

part subordination_assurance, subordination_lemmas

// Two creditors, by their positions.
pub data Pair { junior: Size, senior: Size }

// Creditors who each stand behind the next, and the last behind the first.
pub data Circle { creditors: List<Size> }

// Who stands behind whom.
pub type Queue {
  behind: List<List<Size>>,      // for each creditor, those who stand directly behind it
  ahead: List<List<Int>>,        // and those whom it stands directly behind
  depths: ProofOnly<List<Int>>,  // and a number that's greater than any of theirs
}
  claim @behind.size == @ahead.size and @depths.size == @ahead.size
  claim are_mirrored(@behind, @ahead)
  claim every junior in 0..@ahead.size { is_below(@depths[junior], @ahead[junior], @depths) }

// Whether the two lists hold the same agreements, from either side.
spec fn are_mirrored(behind: [List<Size>], ahead: [List<Int>]) -> Bool {
  (every junior, seniors in ahead {
    every senior in seniors { 0 <= senior < behind.size and behind[senior].has(junior) }
  })
    and every senior, juniors in behind {
      every junior in juniors { junior < ahead.size and ahead[junior].has(senior) }
    }
}

spec fn is_below(depth: Int, seniors: [Int], depths: [Int]) -> Bool {
  every senior in seniors { 0 <= senior < depths.size and 0 <= depths[senior] < depth }
}

pub spec fn Queue.creditor_count(self) -> Int { @ahead.size }

// Whether it stands behind anyone.
pub fn Queue.is_junior(self, creditor: Size) -> Bool {
  @ahead.get(creditor) is some(seniors) and not seniors.is_empty()
}

// Whether anyone stands behind it.
pub fn Queue.is_senior(self, creditor: Size) -> Bool {
  @behind.get(creditor) is some(juniors) and not juniors.is_empty()
}

// Whether one creditor agreed to stand behind the other.
pub spec fn Queue.has_agreement(self, junior: Int, senior: Int) -> Bool {
  0 <= junior < @ahead.size and @ahead[junior].has(senior)
}

// Whether it stands behind the other, directly or through others.
pub spec fn Queue.is_behind(self, junior: Int, senior: Int) -> Bool {
  decreases @depths.get(junior) else 0

  0 <= junior < @ahead.size
    and any next in @ahead[junior] { next == senior or @is_behind(next, senior) }
}

pub fn Queue.new(creditor_count: Size, agreements: [Pair]) -> Queue {
  proved require every pair in agreements {
    pair.junior < creditor_count and pair.senior < creditor_count
  }

  claim if succeeds { result.creditor_count() == creditor_count }
  claim if succeeds {
    every pair in agreements { result.has_agreement(pair.junior, pair.senior) }
  }

  claim if succeeds {
    every junior in 0..creditor_count {
      every senior in 0..creditor_count {
        if result.has_agreement(junior, senior) {
          any pair in agreements { pair.junior == junior and pair.senior == senior }
        }
      }
    }
  }

  distinct = Set.of(agreements).keys()
  (behind, ahead) = neighbors(creditor_count, distinct)
  order = seniors_first(creditor_count, distinct)
  Queue { behind, ahead, depths: proof_only(places_in(order, creditor_count)) }
}

// For each creditor, those who stand directly behind it, and those whom it stands directly behind.
fn neighbors(creditor_count: Size, agreements: [Pair]) -> (List<List<Size>>, List<List<Int>>) {
  proved require every pair in agreements {
    pair.junior < creditor_count and pair.senior < creditor_count
  }

  claim result.0.size == creditor_count and result.1.size == creditor_count
  claim are_mirrored(result.0, result.1)
  claim every pair in agreements { result.1[pair.junior].has(pair.senior) }
  claim every junior, seniors in result.1 {
    every senior in seniors {
      any pair in agreements { pair.junior == junior and pair.senior == senior }
    }
  }

  var behind = List.filled(creditor_count, List<Size>())
  var ahead = List.filled(creditor_count, List<Int>())
  for pair in agreements {
    behind[pair.senior].push(pair.junior)
    ahead[pair.junior].push(pair.senior)
  }

  (behind, ahead)
}

spec fn is_among_first(creditor: Int, order: [u32], count: Int) -> Bool {
  any i in 0..min(count, order.size) { order[i] == creditor }
}

// Lists every creditor, after all whom it stands behind.
fn seniors_first(creditor_count: Size, agreements: [Pair]) -> List<u32> {
  claim if succeeds {
    every at in result { at < creditor_count }
  }

  claim if succeeds {
    every at in 0..creditor_count { is_among_first(at, result, result.size) }
  }

  claim if succeeds {
    every nth, at in result {
      every pair in agreements {
        if pair.junior == at { is_among_first(pair.senior, result, nth) }
      }
    }
  }

  edges = agreements.map(pair => (Int(pair.junior), Int(pair.senior)))
  links = Graph.from_edges(creditor_count, edges)
    else panic("there are fewer than a billion creditors and agreements")
  links.reverse_toposort() catch cycle {
    fail Circle { creditors: cycle.nodes.map(node => Size(node)) }
  }
}

// Where each creditor comes in the order.
spec fn places_in(order: [u32], creditor_count: Int) -> [Int] {
  range_list(0, creditor_count).map(at => order.find_where(each => each == at) else 0)
}

// What a creditor is owed, and what it holds: its own recovery, and what others have handed to it,
// less what it has handed over.
pub data Account { owed: Amount, held: Amount } where held <= owed

fn Account.need(self) -> Amount { @owed - @held }

pub data Handover { junior: Size, senior: Size, amount: Amount }

// Hands money over in rounds, until no junior holds anything while a senior of its own is short.
// That ends, since each round moves some money and none moves back. Returns each pair's total.
pub fn Queue.turn_over(self, edit accounts: List<Account>) -> List<Handover> {
  proved require accounts.size == @creditor_count()
  claim @only_passes_up(old accounts, accounts)

  // A creditor keeps nothing while any whom it stands behind is short.
  claim every senior in 0..accounts.size { @is_served(senior, accounts) }

  // Money moves only by these handovers, each of which goes to one of the junior's own seniors.
  claim every each in result { @is_behind(each.junior, each.senior) }
  claim every at, account in accounts {
    account.held.units - (old accounts)[at].held.units == gained_by(at, result)
  }

  pairs = @pairs()
  var handed = Map<Pair, Amount>()
  loop {
    invariant every pair, _ in handed { @is_behind(pair.junior, pair.senior) }
    invariant every at, account in accounts {
      account.held.units - (old accounts)[at].held.units == gained_in(at, handed)
    }

    // A pair can open again, as its junior is handed more or its senior hands some on.
    open = pairs.filter(pair => accounts[pair.junior].held > 0 and accounts[pair.senior].need() > 0)
    if open.is_empty() { break }
    play_round(edit accounts, open, edit handed)
  }

  handed.map((pair, amount) => Handover { junior: pair.junior, senior: pair.senior, amount })
}

// Lists every creditor, after all whom it stands behind.
pub fn Queue.in_order(self) -> List<Size> {
  order = Graph.of_lists(@ahead).reverse_toposort() catch _ { panic("a queue has no circle") }
  order.map(at => Size(at))
}

// Gives each creditor the odd cents that a cut left over.
pub fn Queue.top_up(self, edit accounts: List<Account>, odd_cents: [Amount]) {
  proved require accounts.size == @creditor_count() and odd_cents.size == accounts.size
  proved require every senior in 0..accounts.size { @is_served(senior, accounts) }
  claim accounts.size == odd_cents.size and every at, account in accounts {
    account.owed == (old accounts)[at].owed
      and account.held.units == (old accounts)[at].held.units + odd_cents[at].units
  }

  claim every senior in 0..accounts.size { @is_served(senior, accounts) }

  if odd_cents.all(cents => cents == 0) { return }
  for at, cents in odd_cents { accounts[at].held += cents }
  if @pairs().any(pair => accounts[pair.junior].held > 0 and accounts[pair.senior].need() > 0) {
    panic("a junior gets odd cents only once its seniors are whole")
  }
}

pub spec fn Account.is_short(self) -> Bool { @held < @owed }

// Whether a senior is whole, or else all who stand behind it are left with nothing.
pub spec fn Queue.is_served(self, senior: Int, accounts: [Account]) -> Bool {
  0 <= senior < accounts.size and every junior, account in accounts {
    if @is_behind(junior, senior) and accounts[senior].is_short() { account.held == 0 }
  }
}

// Whether money has only changed hands.
pub spec fn is_conserved(before: [Account], after: [Account]) -> Bool {
  after.size == before.size
    and after.sum(each => each.held.units) == before.sum(each => each.held.units)
    and every at in 0..after.size { after[at].owed == before[at].owed }
}

// And whether only juniors have lost by that, and only seniors have gained.
pub spec fn Queue.only_passes_up(self, before: [Account], after: [Account]) -> Bool {
  is_conserved(before, after) and after.size == @creditor_count() and every at in 0..after.size {
    (@is_junior(at) or after[at].held >= before[at].held)
      and (@is_senior(at) or after[at].held <= before[at].held)
  }
}

spec fn has_pair(pairs: [Pair], junior: Int, senior: Int) -> Bool {
  any pair in pairs { pair.junior == junior and pair.senior == senior }
}

// Pairs each creditor with all whom it stands behind, directly or through others. They're in the
// creditors' order, by junior and then by senior, which decides who gets an odd cent in a tie.
pub fn Queue.pairs(self) -> List<Pair> {
  claim every pair in result {
    @is_behind(pair.junior, pair.senior)
      and pair.senior < @creditor_count()
      and @is_junior(pair.junior)
      and @is_senior(pair.senior)
  }

  claim every senior in 0..@creditor_count() {
    every junior in 0..@creditor_count() {
      if @is_behind(junior, senior) { has_pair(result, junior, senior) }
    }
  }

  var pairs = List<Pair>()
  for senior in 0..@behind.size {
    pairs.extend(@juniors_of(senior).map(junior => Pair { junior, senior }))
  }

  pairs.sort_by_int(pair => pair.junior)
  pairs
}

fn Queue.juniors_of(self, senior: Size) -> List<Size> {
  proved require senior < @creditor_count()
  claim every junior in result {
    @is_behind(junior, senior) and @is_junior(junior) and @is_senior(senior)
  }

  claim every junior in 0..@creditor_count() {
    if @is_behind(junior, senior) { result.has(junior) }
  }

  reached = graph.reachable(@behind[senior], creditor => @behind[creditor])
  juniors = reached.keys()
  prove every nth in 0..juniors.size { juniors[nth] < @behind.size }
  prove every at, junior in juniors {
    @behind[senior].has(junior) or any earlier in 0..at { @behind[juniors[earlier]].has(junior) }
  }

  prove every at in juniors {
    every next in @behind[at] { reached.has(next) }
  }

  prove every at: Size {
    if reached.has(at) { juniors.has(at) }
  }

  prove every nth in 0..juniors.size { @is_behind(juniors[nth], senior) } by {
    search_finds_only_juniors(self, senior, juniors, nth)
  }

  prove every junior in juniors { @is_junior(junior) and @is_senior(senior) } by {
    behind_is_deeper(self, junior, senior)
  }

  prove every junior in 0..@creditor_count() {
    if @is_behind(junior, senior) { juniors.has(junior) }
  } by {
    search_finds_every_junior(self, senior, juniors, junior)
  }

  juniors
}

// Whether only these pairs' juniors have lost, and only their seniors have gained.
spec fn moves_within(pairs: [Pair], before: [Account], after: [Account]) -> Bool {
  is_conserved(before, after) and every at in 0..after.size {
    (after[at].held >= before[at].held or any pair in pairs { pair.junior == at })
      and (after[at].held <= before[at].held or any pair in pairs { pair.senior == at })
  }
}

// Whether the junior has something that the senior needs.
spec fn Pair.is_open(self, accounts: [Account]) -> Bool {
  @junior < accounts.size
    and @senior < accounts.size
    and accounts[@junior].held > 0
    and accounts[@senior].is_short()
}

spec fn given_by(junior: Int, handovers: [Handover]) -> Int {
  handovers.sum(each => if each.junior == junior { each.amount.units } else { 0 })
}

spec fn given_to(senior: Int, handovers: [Handover]) -> Int {
  handovers.sum(each => if each.senior == senior { each.amount.units } else { 0 })
}

// In cents, what a creditor was handed, less what it handed over.
pub spec fn gained_by(creditor: Int, handovers: [Handover]) -> Int {
  handovers.sum(each => gain(creditor, each.junior, each.senior, each.amount.units))
}

spec fn gained_in(creditor: Int, handed: Map<Pair, Amount>) -> Int {
  handed.entry_list()
    .sum(each => gain(creditor, each.key.junior, each.key.senior, each.value.units))
}

spec fn gain(creditor: Int, junior: Int, senior: Int, cents: Int) -> Int {
  (if creditor == senior { cents } else { 0 }) - (if creditor == junior { cents } else { 0 })
}

// Every handover is worked out from the accounts as the round begins.
fn play_round(edit accounts: List<Account>, pairs: [Pair], edit handed: Map<Pair, Amount>) {
  proved require every pair in pairs { pair.is_open(accounts) }
  claim moves_within(pairs, old accounts, accounts)
  claim every pair, _ in handed { (old handed).has(pair) or pairs.has(pair) }
  claim every at, account in accounts {
    account.held.units - (old accounts)[at].held.units
      == gained_in(at, handed) - gained_in(at, old handed)
  }

  handovers = accepted(offers(pairs, accounts), accounts)
  for done, handover in handovers {
    invariant every at, account in accounts {
      account.held.units - (old accounts)[at].held.units
        == gained_in(at, handed) - gained_in(at, old handed)
    }

    invariant every at, account in accounts {
      given_by(at, handovers[done..]) <= account.held.units
    }

    invariant every at, account in accounts {
      given_to(at, handovers[done..]) <= account.need().units
    }

    prove every at in 0..accounts.size {
      given_by(at, handovers[done..])
        == given_by(at, handovers[done + 1..])
          + if at == handover.junior { handover.amount.units } else { 0 }
    }

    prove every at in 0..accounts.size {
      given_to(at, handovers[done..])
        == given_to(at, handovers[done + 1..])
          + if at == handover.senior { handover.amount.units } else { 0 }
    }

    hand_over(edit accounts, handover)
    pair = Pair { junior: handover.junior, senior: handover.senior }
    if handover.amount > 0 { handed.get_or_insert(pair, 0) += handover.amount }
  }
}

// Each junior offers all that it has, divided by what its seniors need.
fn offers(pairs: [Pair], accounts: [Account]) -> List<Handover> {
  proved require every pair in pairs { pair.is_open(accounts) }
  claim every offer in result { has_pair(pairs, offer.junior, offer.senior) }
  claim every at, account in accounts { given_by(at, result) <= account.held.units }

  var offered = List<Handover>()
  groups = pairs.group_by(pair => pair.junior)
  for junior, group in groups {
    invariant every at, account in accounts {
      given_by(at, offered) <= if _rest.has(at) { 0 } else { account.held.units }
    }

    prove group.size > 0 and every pair in group { pairs.has(pair) and pair.junior == junior }
    offered.append(offers_of(junior, group, accounts))
  }

  offered
}

fn offers_of(junior: Size, pairs: [Pair], accounts: [Account]) -> List<Handover> {
  proved require pairs.size > 0
    and every pair in pairs { pair.junior == junior and pair.is_open(accounts) }
  claim every offer in result { has_pair(pairs, offer.junior, offer.senior) }
  claim every at, account in accounts {
    given_by(at, result) == if at == junior { account.held.units } else { 0 }
  }

  needs = pairs.map(pair => accounts[pair.senior].need().units)
  shares = Money(accounts[junior].held).split_by_weights(needs)
    else panic("every senior here needs something")
  List.filled_by(pairs.size, nth => Handover {
    junior,
    senior: pairs[nth].senior,
    amount: shares[nth],
  })
}

// Each senior takes what it needs, and the same fraction of every offer.
fn accepted(offered: [Handover], accounts: [Account]) -> List<Handover> {
  proved require every offer in offered { offer.senior < accounts.size }
  claim every each in result {
    any offer in offered { offer.junior == each.junior and offer.senior == each.senior }
  }

  claim every at in 0..accounts.size { given_by(at, result) <= given_by(at, offered) }
  claim every at, account in accounts { given_to(at, result) <= account.need().units }

  var taken = List<Handover>()
  groups = offered.group_by(offer => offer.senior)
  for senior, group in groups {
    invariant every each in taken {
      any offer in offered { offer.junior == each.junior and offer.senior == each.senior }
    }

    invariant every at in 0..accounts.size {
      given_by(at, taken)
        <= offered.sum(offer => if offer.junior == at and not _rest.has(offer.senior) {
          offer.amount.units
        } else {
          0
        })
    }

    invariant every at, account in accounts {
      given_to(at, taken) <= if _rest.has(at) { 0 } else { account.need().units }
    }

    prove group.size > 0 and every offer in group { offered.has(offer) and offer.senior == senior }
    prove every at in 0..accounts.size {
      given_by(at, group) == offered.sum(offer => if offer.junior == at and offer.senior == senior {
        offer.amount.units
      } else {
        0
      })
    }

    taken.append(accepted_by(senior, group, accounts))
  }

  taken
}

fn accepted_by(senior: Size, offered: [Handover], accounts: [Account]) -> List<Handover> {
  proved require senior < accounts.size and every offer in offered { offer.senior == senior }
  claim every each in result {
    any offer in offered { offer.junior == each.junior and offer.senior == each.senior }
  }

  claim every at in 0..accounts.size { given_by(at, result) <= given_by(at, offered) }
  claim every at, account in accounts {
    given_to(at, result) <= if at == senior { account.need().units } else { 0 }
  }

  shares = pro_rata(accounts[senior].need(), offered.map(offer => offer.amount))
  List.filled_by(offered.size, nth => Handover { ..offered[nth], amount: shares[nth] })
}

fn hand_over(edit accounts: List<Account>, handover: Handover) {
  // Nobody hands over more than it has, or more than its senior needs.
  proved require handover.junior < accounts.size
    and handover.amount <= accounts[handover.junior].held
  proved require handover.senior < accounts.size
    and handover.amount <= accounts[handover.senior].need()

  accounts[handover.junior].held -= handover.amount
  accounts[handover.senior].held += handover.amount
}
