// Tries the rules of NOTES.md and README.md on random estates. Each rule is read from the estate's
// own names, so these also cover the matching of names.
import random
import ./distribution { distribute }
import ./estate { Agreement, Asset, Claim, Estate, Name }
import ./generators {
  either_estate, either_later_estate, ranking, respelled, some_amount, some_declared_estate,
  some_estate, some_estate_in_doubt, some_estate_with_twins, some_later_estate, with_verdicts,
}
import ./helpers { after_paying }
import ./models {
  ahead_of, as_one, collateral_in_doubt, plain_class_of, seniors_of, sent_to_payee, shares_after,
  slow_cut, without_marshalling,
}
import ./money { Amount, Money }
import ./output { Distribution }

// Each claim's share may be rounded the other way in the second distribution.
const rounding_per_claim: Money = 0.01

// docs/later.md gives this limit: a cent for each cost, and two for each claim.
fn odd_cents_of_a_cut(found: Distribution) -> Money {
  Money.units(found.costs.size + 2 * found.claims.size)
}

// What a creditor is still short of, if all that it claims is upheld.
fn short_of(found: Distribution, name: Str) -> Money {
  line = found.creditors.first_where(each => each.name == name) else panic("it's a creditor")
  Money(line.claimed) - line.set_off - line.paid - line.reserved
}

// The most that a creditor could be short of: a dispute can also send its collateral elsewhere.
fn could_be_short(found: Distribution, name: Str) -> Money {
  claims = found.claims.filter(line => found.creditors[line.creditor].name == name)
  short_of(found, name) + claims.sum(line => line.at_risk)
}

fn totals_in(found: Distribution) -> List<Money> {
  found.creditors.map(line => line.paid + line.reserved)
}

// A cost or a creditor.
data Payee { owed: Money, sent: Money, paid: Money, reserved: Money, ahead: Money }

fn payees_in(found: Distribution) -> List<Payee> {
  costs = found.costs.map(line => Payee {
    owed: line.amount,
    sent: line.sent,
    paid: line.paid,
    reserved: line.reserved,
    ahead: line.ahead,
  })

  costs + found.creditors.map(line => Payee {
    owed: line.claimed - line.set_off,
    sent: line.sent,
    paid: line.paid,
    reserved: line.reserved,
    ahead: line.ahead,
  })
}

// The sum that's missing, or none if a payee was sent too much, which is reported first.
fn missing_sum(entered: Estate) -> Money? {
  _ = distribute(entered) catch problem {
    match problem {
      :money_missing(amount) => return amount
      :junior_ahead(_, _, _) => return 0
      :sent_too_much(_, _, _) => return none
      else => panic("{problem.message()}")
    }
  }

  0
}

// Money leaves the liquidator for the creditors, for the costs and for the company.
fn expect_nothing_taken_back(entered: Estate, verdicts: u64) {
  var rng = random.new(verdicts)
  now = distribute(entered)
  odd_cents = rounding_per_claim * entered.claims.size
  for _ in 0..4 {
    final = distribute(with_verdicts(entered, edit rng))
    for at, line in final.creditors {
      expect line.reserved == 0
      expect now.creditors[at].paid <= line.paid + odd_cents
    }

    for at, cost in final.costs { expect now.costs[at].paid <= cost.paid + odd_cents }
    for at, asset in final.assets { expect now.assets[at].sale_costs == asset.sale_costs }
    expect now.surplus <= final.surplus
  }
}

test "every cent is accounted for, and nobody gets more than they're owed" (seed: u64) {
  entered = either_estate(seed)
  found = distribute(entered)
  costs = found.assets.sum(asset => asset.sale_costs) + found.costs.sum(cost => cost.paid)
  to_creditors = found.creditors.sum(line => line.paid + line.reserved)
  expect costs + to_creditors + found.kept_back + found.surplus
    == entered.assets.sum(asset => asset.proceeds)
  expect (found.classes + [found.secured]).sum(class => class.paid + class.reserved) == to_creditors
  expect found.pledges.sum(pledge => pledge.drawn) == found.assets.sum(asset => asset.to_secured)

  for line in found.creditors {
    claims = entered.claims.filter(each => each.creditor == line.name)
    claimed = claims.sum(each => each.amount)
    debt =
      entered.debts_to_company.filter(each => each.creditor == line.name).sum(each => each.amount)
    expect line.set_off == min(claimed, debt) and line.still_owes == debt - line.set_off
    expect line.set_off + line.paid + line.reserved <= claimed
    expect line.paid <= max(Money(claimed) - claims.sum(each => each.disputed) - debt, 0)
    if found.surplus > 0 { expect short_of(found, line.name) == 0 }
  }
}

test "classes are paid in order, after the costs, and each at one rate" (seed: u64) {
  entered = either_estate(seed)
  found = distribute(entered)
  for at, line in found.claims {
    rank = ranking.find(entered.claims[at].class) else panic("it's in the ranking")
    expect line.rank == rank
    if line.dividend.total() > 0 {
      expect found.costs.all(cost => cost.paid == cost.amount)
      expect found.claims.all(
        other => other.rank >= rank or other.dividend.total() == other.unsecured()
      )
    }

    class = found.classes[rank]
    exact = (class.paid + class.reserved).units * line.unsecured().units
    expect (line.dividend.total().units * class.owed.units - exact).abs() <= class.owed.units
  }
}

test "a junior keeps nothing while its senior is short, and nobody else is affected" (seed: u64) {
  entered = either_estate(seed)
  found = distribute(entered)
  without = distribute(Estate { ..entered, agreements: [] })
  expect found.claims == without.claims
  for at, line in found.creditors {
    seniors = entered.agreements.filter(each => each.creditor == line.name)
    if seniors.any(each => short_of(found, each.stands_behind) > 0) {
      expect line.paid + line.reserved == 0
    }

    if seniors.is_empty() and not entered.agreements.any(each => each.stands_behind == line.name) {
      expect line == without.creditors[at]
      expect line.paid == found.claims.filter(each => each.creditor == at).sum(each => each.paid())
    }

    given = found.handovers.filter(each => each.junior == at).sum(each => each.amount)
    received = found.handovers.filter(each => each.senior == at).sum(each => each.amount)
    expect short_of(found, line.name) == short_of(without, line.name) + given - received
    if seniors.is_empty() { expect given == 0 }
  }
}

test "however the disputes end, nobody has to give money back" (seed: u64, verdicts: u64) {
  expect_nothing_taken_back(either_estate(seed), verdicts)
}

// Few random estates are solvent, so this one gets the cash that it lacks, and a little more.
test "however the disputes end, the company keeps a surplus" (seed: u64, verdicts: u64, extra: u8) {
  var entered = some_estate(seed)
  without = distribute(entered)
  lacking = without.creditors.sum(line => short_of(without, line.name))
    + without.costs.sum(cost => cost.amount - cost.paid)
  entered.assets.push(Asset { name: "cash", proceeds: lacking + Money.units(extra) })
  expect distribute(entered).surplus == without.surplus + Money.units(extra)
  expect_nothing_taken_back(entered, verdicts)
}

test "however the disputes end, a debt is within the two figures shown" (seed: u64, verdicts: u64) {
  entered = some_estate(seed)
  var rng = random.new(verdicts)
  decided = distribute(with_verdicts(entered, edit rng))
  claims =
    entered.claims.map(each => Claim { ..each, amount: each.amount - each.disputed, disputed: 0 })
  failed = distribute(Estate { ..entered, claims })
  for at, line in distribute(entered).creditors {
    expect line.still_owes
      <= decided.creditors[at].still_owes
      <= line.still_owes + line.may_also_owe
    expect failed.creditors[at].still_owes == line.still_owes + line.may_also_owe
  }
}

test "if every dispute is upheld, each reserve is exactly enough" (seed: u64) {
  entered = either_estate(seed)
  upheld = Estate { ..entered, claims: entered.claims.map(each => Claim { ..each, disputed: 0 }) }
  expect distribute(upheld).creditors.map(line => line.paid)
    == distribute(entered).creditors.map(line => Amount(line.paid + line.reserved))
}

test "standing behind one more creditor who's whole changes nobody's total" (seed: u64) {
  var entered = either_estate(seed)
  entered.claims.push(Claim { id: "mortgage", creditor: "bank", amount: 100 })
  entered.assets.push(Asset { name: "building", proceeds: 100, secures: ["mortgage"] })
  found = distribute(entered)
  alone = distribute(Estate { ..entered, agreements: [] })
  whole = alone.creditors.filter(
    line => short_of(alone, line.name) == 0 and seniors_of(entered, line.name).is_empty()
  )

  for senior in whole {
    for junior in found.creditors {
      if junior.name == senior.name { continue }
      var more = copy entered
      more.agreements.insert(0, Agreement { creditor: junior.name, stands_behind: senior.name })
      expect totals_in(distribute(more)) == totals_in(found)
    }
  }
}

test "everyone is paid its own money and its shares, less what its seniors could lack" (seed: u64) {
  entered = either_estate(seed)
  alone = distribute(Estate { ..entered, agreements: [] })
  short_if_upheld =
    Map.of(alone.creditors, line => (line.name, (line.claimed - line.set_off - line.paid).units))

  for at, line in distribute(entered).creditors {
    seniors_lack = seniors_of(entered, line.name).sum(name => could_be_short(alone, name)).units
    own = alone.creditors[at].paid.units
    expect line.paid.units >= own - seniors_lack

    disputed = entered.claims.filter(each => each.creditor == line.name).sum(each => each.disputed)
    owed_if_failed = max((line.claimed - disputed).units - line.set_off.units, 0)
    short = owed_if_failed - own
    var due = own
    for junior in alone.creditors {
      seniors = seniors_of(entered, junior.name)
      if short == 0 or not seniors.has(line.name) { continue }
      others = seniors.filter(name => name != line.name).sum(name => short_if_upheld[name])

      // This is the least whole number that's at most a cent below the exact share.
      due += (junior.paid.units * short).ceil_div(short + others) - 1
    }

    expect line.paid.units >= min(due, owed_if_failed) - seniors_lack
  }
}

test "one who stands behind nobody loses nothing by one more agreement in its favor" (seed: u64) {
  entered = some_estate(seed)
  found = distribute(entered)
  for nth, agreement in entered.agreements {
    if not seniors_of(entered, agreement.stands_behind).is_empty() { continue }
    at = found.creditors.find_where(line => line.name == agreement.stands_behind)
      else panic("it's a creditor")
    var without = copy entered
    without.agreements.remove(nth)
    expect distribute(without).creditors[at].paid
      <= found.creditors[at].paid + rounding_per_claim * entered.claims.size
  }
}

test "those who are alike are each paid their part of what they would be as one" (seed: u64) {
  (entered, names) = some_estate_with_twins(seed)
  found = distribute(entered)
  odd_cents = rounding_per_claim * entered.claims.size
  for name in names {
    twin: Name = "{name}'s twin"
    one = distribute(as_one(entered, name, twin)).creditors.first_where(line => line.name == name)
      else panic("it's a creditor")
    for line in found.creditors.filter(each => each.name == name or each.name == twin) {
      expect (line.paid + odd_cents).units * (one.claimed - one.set_off).units
        >= one.paid.units * (line.claimed - line.set_off).units
    }
  }
}

test "however the disputes end, those who are alike give nothing back" (seed: u64, verdicts: u64) {
  expect_nothing_taken_back(some_estate_with_twins(seed).0, verdicts)
}

test "a junior's own money waits only for what its seniors could be short of" (seed: u64) {
  entered = without_marshalling(some_estate(seed))
  alone = distribute(Estate { ..entered, agreements: [] })
  for at, line in distribute(entered).creditors {
    if entered.agreements.any(each => each.stands_behind == line.name) { continue }
    seniors_lack = seniors_of(entered, line.name).sum(name => short_of(alone, name))
    expect line.paid >= alone.creditors[at].paid - seniors_lack
  }
}

test "no figure depends on how each use of a name is spaced" (seed: u64, spelling: u64) {
  entered = some_estate(seed)
  var pasted = copy entered, rng = random.new(spelling)
  for edit class in pasted.ranking { class = respelled(edit rng, class) }
  for edit debt in pasted.debts_to_company { debt.creditor = respelled(edit rng, debt.creditor) }
  for edit asset in pasted.assets {
    for edit id in asset.secures { id = respelled(edit rng, id) }
  }

  for edit each in pasted.claims {
    each.id = respelled(edit rng, each.id)
    each.creditor = respelled(edit rng, each.creditor)
    each.class = respelled(edit rng, each.class)
  }

  for edit each in pasted.agreements {
    each.creditor = respelled(edit rng, each.creditor)
    each.stands_behind = respelled(edit rng, each.stands_behind)
  }

  // A creditor is shown as its first claim spells it.
  var expected = distribute(entered).creditors
  for edit line in expected {
    first = entered.claims.find_where(each => each.creditor == line.name) else panic("it claims")
    line.name = pasted.claims[first].creditor
  }

  expect distribute(pasted).creditors == expected
}

test "a name is blank however its nothing is spaced" (spelling: u64) {
  var rng = random.new(spelling)
  expect Name.of(respelled(edit rng, each("", " "))) is none
}

test "with what was sent, every cent is accounted for, and nobody gets too much" (seed: u64) {
  entered = either_later_estate(seed)
  found = distribute(entered) catch _ { return }
  expect entered.sent.sum(each => each.amount)
      + payees_in(found).sum(each => each.paid + each.reserved)
      + found.assets.sum(asset => asset.sale_costs)
      + found.kept_back
      + found.surplus
    == entered.assets.sum(asset => asset.proceeds)

  for each in payees_in(found) {
    expect each.sent + each.paid + each.reserved <= each.owed
    if each.ahead > 0 {
      expect each.paid == 0 and each.reserved == 0 and found.surplus == 0
    }
  }
}

test "once a run's payments are entered, nothing more is due, and nothing else changes" (
  seed: u64,
) {
  entered = either_later_estate(seed)
  found = distribute(entered) catch _ { return }
  again = distribute(after_paying(entered, found))
  expect payees_in(again)
    == payees_in(found).map(each => Payee { ..each, sent: each.sent + each.paid, paid: 0 })
  expect again.surplus == 0 and again.kept_back == found.kept_back
}

test "a run after a surplus hands out just what came in since, or is refused" (seed: u64) {
  var entered = some_estate(seed), rng = random.new(seed +% 3)
  for at, edit cost in entered.costs { cost.name = "fee {at}" }
  entered.assets.push(Asset { name: "cash", proceeds: 10_000 })
  first = distribute(entered)
  entered = after_paying(entered, first)

  came_in = some_amount(edit rng, 100)
  late = some_amount(edit rng, 100)
  entered.assets.push(Asset { name: "refund", proceeds: came_in })
  entered.claims.push(Claim { id: "late", creditor: "late", amount: late })
  found = distribute(entered) catch problem {
    expect problem is :sent_too_much(:company, "Co", excess) and excess == late - came_in
    return
  }

  expect payees_in(found).sum(each => each.paid) + found.surplus == came_in
}

test "each payee gets the rest of its share after the least cut, or the refusal is right" (
  seed: u64,
) {
  set_time_limit(120s)
  entered = either_later_estate(seed)
  funds = distribute(Estate { ..entered, sent: [] }).assets.sum(asset => asset.to_general_funds)
  missing = ahead_of(entered, shares_after(entered, funds)) - funds
  cut = slow_cut(entered, funds)
  shares = shares_after(entered, cut)
  alone = shares_after(Estate { ..entered, agreements: [] }, cut)

  // Each junior who's ahead, and a senior of its own who isn't whole.
  var blocked = List<(Text, Text)>()
  for line in shares.creditors {
    if sent_to_payee(entered, line.name) <= line.paid + line.reserved { continue }
    for senior in alone.creditors {
      if seniors_of(entered, line.name).has(senior.name)
          and short_of(alone, senior.name) > 0
          and sent_to_payee(entered, senior.name) < senior.claimed - senior.set_off {
        blocked.push((line.name, senior.name))
      }
    }
  }

  found = distribute(entered) catch problem {
    match problem {
      :money_missing(amount) => expect amount == missing > 0
      :junior_ahead(junior, senior, _) => expect blocked.has((junior, senior))
      else => panic("{problem.message()}")
    }

    return
  }

  expect blocked.is_empty()
  odd_cents = odd_cents_of_a_cut(found)
  in_doubt = collateral_in_doubt(entered, funds)
  var waiting: Money = 0
  for at, each in payees_in(found) {
    share = shares.creditors[at]
    expect each.sent == sent_to_payee(entered, share.name)
    paid = max(share.paid - each.sent, 0)
    reserved = max(share.paid + share.reserved - each.sent, 0) - paid
    expect (each.paid + each.reserved - paid - reserved).abs() <= odd_cents
    expect each.paid <= paid + odd_cents and each.reserved >= reserved - odd_cents
    waiting += max(max(paid - each.paid, each.reserved - reserved) - odd_cents, 0)
  }

  expect waiting <= in_doubt
}

test "a cut's odd cents aside, the shares are those that the tables show" (seed: u64) {
  found = distribute(some_later_estate(seed)) catch _ { return }
  for at, line in found.creditors {
    own = found.claims
      .filter(each => each.creditor == at)
      .sum(each => each.paid() + each.reserved())
    given = found.handovers.filter(each => each.junior == at).sum(each => each.amount)
    received = found.handovers.filter(each => each.senior == at).sum(each => each.amount)
    share = line.sent + line.paid + line.reserved - line.ahead
    expect 0 <= share - (own + received - given) <= odd_cents_of_a_cut(found)
  }
}

test "a declared class gets the lesser of its rate and what it would have got" (seed: u64) {
  entered = some_declared_estate(seed)
  declared = entered.declared else panic("it's declared")
  rank = ranking.find(declared.class) else panic("it's in the ranking")
  found = distribute(entered)
  without = distribute(Estate { ..entered, declared: none })
  expect found.costs == without.costs and found.assets == without.assets
  expect found.pledges == without.pledges and found.surplus == 0

  owed = without.classes[rank].owed.units
  limit = (owed * declared.cents_on_the_dollar.units).ceil_div(10_000)
  got = found.classes[rank].paid + found.classes[rank].reserved
  expect got.units
    == min(limit, (without.classes[rank].paid + without.classes[rank].reserved).units)

  for at, line in found.claims {
    if line.rank < rank or got.units == owed {
      expect line == without.claims[at]
    } else if line.rank > rank {
      expect line.dividend.total() == 0
    }
  }
}

test "whatever was sent, no claim's dividend is two cents above the declared rate" (seed: u64) {
  entered = some_later_estate(seed)
  declared = entered.declared else return
  found = distribute(entered) catch _ { return }
  for at, line in found.claims {
    if entered.claims[at].class != declared.class { continue }
    expect (line.dividend.total().units - 2) * 10_000
      < line.unsecured().units * declared.cents_on_the_dollar.units
  }
}

test "while anything is kept back, what was sent changes nobody's share" (seed: u64) {
  entered = some_later_estate(seed)
  found = distribute(entered) catch _ { return }
  if found.kept_back == 0 { return }
  unsent = distribute(Estate { ..entered, sent: [] })
  expect found.kept_back == unsent.kept_back - payees_in(found).sum(each => each.ahead)
  expect payees_in(found).map(each => each.sent + each.paid + each.reserved - each.ahead)
    == payees_in(unsent).map(each => each.paid + each.reserved)
}

test "however the disputes end, a run's payments cause or enlarge no missing sum" (
  seed: u64,
  verdicts: u64,
) {
  entered = some_estate_in_doubt(seed)
  now = distribute(entered) catch _ { return }
  var rng = random.new(verdicts)
  for _ in 0..4 {
    decided = with_verdicts(entered, edit rng)
    before = missing_sum(decided) else continue
    after =
      missing_sum(after_paying(decided, now)) else panic("nobody is paid more than is certain")
    expect after <= before + odd_cents_of_a_cut(now)
  }
}

// With more agreements, a junior may have to: see the exception to rule 8 in NOTES.md.
test "however the disputes end, a later run leaves a lone junior with nothing to give back" (
  seed: u64,
  verdicts: u64,
) {
  var entered = some_estate_in_doubt(seed), rng = random.new(verdicts)
  class = ranking[rng.below(3)]
  entered.claims.push(Claim { id: "senior", creditor: "senior", amount: 50, disputed: 50, class })
  entered.claims.push(Claim { id: "junior", creditor: "junior", amount: 200, class })
  entered.agreements = [Agreement { creditor: "junior", stands_behind: "senior" }]
  now = distribute(entered) catch _ { return }
  for _ in 0..4 {
    var to_give_back: Amount = 0
    _ = distribute(after_paying(with_verdicts(entered, edit rng), now)) catch problem {
      if problem is :junior_ahead(_, _, ahead) { to_give_back = ahead }
    }

    expect to_give_back <= odd_cents_of_a_cut(now)
  }
}

test "one who stands behind nobody never waits for the collateral that it's sure of" (seed: u64) {
  entered = some_estate_in_doubt(seed)
  found = distribute(entered) catch _ { return }
  for at, line in found.creditors {
    if not seniors_of(entered, line.name).is_empty() { continue }
    expect line.sent + line.paid
      >= found.claims.filter(each => each.creditor == at).sum(each => each.collateral.paid)
  }
}

test "the wait falls on the lowest class first, evenly within it, and on the costs last" (
  seed: u64,
) {
  entered = Estate { ..some_estate_in_doubt(seed), agreements: [] }
  found = distribute(entered) catch _ { return }

  // These have a reserve only by waiting. A cost is above every class.
  var ranked = payees_in(found)[..found.costs.size].map(each => (-1, each))
  for at, line in found.creditors {
    class = plain_class_of(entered, line.name) else continue
    rank = ranking.find(class) else panic("it's in the ranking")
    ranked.push((Int(rank), payees_in(found)[found.costs.size + at]))
  }

  odd_cents = odd_cents_of_a_cut(found)
  for (rank, waiting) in ranked.filter(each => each.1.reserved > odd_cents) {
    for (other_rank, other) in ranked.filter(each => each.1.paid > 0) {
      expect other_rank <= rank
      if other_rank < rank { continue }
      expect (other.sent + other.paid - odd_cents).units * waiting.owed.units
        <= (waiting.sent + waiting.paid + odd_cents).units * other.owed.units
    }
  }
}
