// Carries out agreements to stand behind another creditor. The junior hands over what it recovers
// until the senior is whole, so creditors outside the agreement neither gain nor lose.
import graph { Graph }
import ./money { Amount, Money, fraction, pro_rata }

part subordination_assurance

// Two creditors, by their positions.
pub data Pair { junior: Size, senior: Size }

// Creditors who each stand behind the next, and the last behind the first.
pub data Circle { creditors: List<Size> }

// Who stands behind whom.
pub type Queue {
  behind: List<List<Size>>,  // for each creditor, those who stand directly behind it
  ahead: List<List<Int>>,    // and those whom it stands directly behind
  tiers: List<List<Size>>,   // each creditor is in a later tier than all whom it stands behind
}

pub fn Queue.new(creditor_count: Size, agreements: [Pair]) -> Queue {
  var behind = List.filled(creditor_count, List<Size>())
  var ahead = List.filled(creditor_count, List<Int>())
  for pair in Set.of(agreements) {
    behind[pair.senior].push(pair.junior)
    ahead[pair.junior].push(pair.senior)
  }

  seniors_first = Graph.of_lists(ahead).reverse_toposort() catch cycle {
    fail Circle { creditors: cycle.nodes.map(node => Size(node)) }
  }

  var depths = List.filled(creditor_count, 0), tiers = List<List<Size>>()
  for creditor in seniors_first {
    depth = ahead[creditor].map(senior => depths[senior] + 1).max() else 0
    depths[creditor] = depth
    if depth == tiers.size { tiers.push([]) }
    tiers[depth].push(creditor)
  }

  Queue { behind, ahead, tiers }
}

// What a creditor is owed, what it has kept of its own recovery, and what others have handed to it.
pub data Account { owed: Amount, kept: Amount, received: Amount = 0 } where received <= owed - kept

pub fn Account.total(self) -> Amount { @kept + @received }
fn Account.need(self) -> Amount { @owed - @total() }

pub data Handover { junior: Size, senior: Size, amount: Amount }

// Seniors collect tier by tier, from everyone who stands behind them directly or through others. So
// a creditor has handed over all that it must before it collects in its turn.
pub fn Queue.turn_over(self, edit accounts: List<Account>) -> List<Handover> {
  claim accounts.size == (old accounts).size
  claim every i in 0..accounts.size { accounts[i].owed == (old accounts)[i].owed }

  // Money only changes hands.
  claim accounts.sum(each => each.kept.units + each.received.units)
    == (old accounts).sum(each => each.kept.units + each.received.units)

  // One who stands behind nobody gives nothing.
  claim every i in 0..accounts.size {
    if not @is_junior(i) { accounts[i].kept == (old accounts)[i].kept }
  }

  var handed = Map<Pair, Amount>()
  for tier in @tiers {
    var pairs = tier.flat_map(senior => @pairs_under(senior))

    // Each round makes a senior whole, or else leaves every junior with nothing.
    loop {
      pairs.retain(pair => accounts[pair.junior].kept > 0 and accounts[pair.senior].need() > 0)
      if pairs.is_empty() { break }
      for handover in accepted(offers(pairs, accounts), accounts) {
        @hand_over(edit accounts, handover)
        pair = Pair { junior: handover.junior, senior: handover.senior }
        if handover.amount > 0 { handed.get_or_insert(pair, 0) += handover.amount }
      }
    }
  }

  handed.map((pair, amount) => Handover { junior: pair.junior, senior: pair.senior, amount })
}

fn Queue.pairs_under(self, senior: Size) -> List<Pair> {
  juniors = graph.reachable(@behind[senior], creditor => @behind[creditor])
  juniors.keys().sorted().map(junior => Pair { junior, senior })
}

// Each junior offers all that it has, divided by what its seniors need.
fn offers(pairs: [Pair], accounts: [Account]) -> List<Handover> {
  var offered = List<Handover>()
  for junior, group in pairs.group_by(pair => pair.junior) {
    needs = group.map(pair => accounts[pair.senior].need().units)
    shares = Money(accounts[junior].kept).split_by_weights(needs)
      else panic("every senior here needs something")
    for nth, pair in group {
      offered.push(Handover { junior, senior: pair.senior, amount: shares[nth] })
    }
  }

  offered
}

// Each senior takes what it needs, and the same fraction of every offer.
fn accepted(offered: [Handover], accounts: [Account]) -> List<Handover> {
  var taken = List<Handover>()
  for senior, group in offered.group_by(offer => offer.senior) {
    shares = pro_rata(accounts[senior].need(), group.map(offer => offer.amount))
    for nth, offer in group { taken.push(Handover { ..offer, amount: shares[nth] }) }
  }

  taken
}

fn Queue.hand_over(self, edit accounts: List<Account>, handover: Handover) {
  require @is_junior(handover.junior)

  accounts[handover.junior].kept -= handover.amount
  accounts[handover.senior].received += handover.amount
}
