// Tries the rules of NOTES.md on random estates, which are small so that their features overlap.
// Each rule is read from the estate's own names, so these also cover the matching of names.
import graph
import random { Rng }
import ./distribution { Distribution, distribute }
import ./estate { Agreement, Asset, Claim, Cost, Debt, Declared, Estate, Name }
import ./helpers { after_paying }
import ./money { Amount, Money, Rate }

const ranking: List<Name> = ["wages", "tax", "ordinary", "deferred"]

// Tangles of pledges or of agreements hardly ever come up in an even mix, so each has its own
// shape.
table Shape       | assets: Int | most_pledges: Int | ordinary_in_ten: Int | agreements_in_ten: Int {
  mixed           | 5           | 3                 | 5                    | 2
  many_pledges    | 7           | 4                 | 10                   | 1
  many_agreements | 7           | 1                 | 5                    | 4
}

// Some amounts are zero or equal, and the rest have odd cents.
fn some_amount(edit rng: Rng, dollars: Int) -> Amount {
  match rng.below(8) {
    0 => 0
    1 => 100
    else => Money.units(rng.below(dollars * 100))
  }
}

fn some_claim(edit rng: Rng, id: Str, shape: Shape) -> Claim {
  amount = some_amount(edit rng, 1000)
  disputed: Money = match rng.below(6) {
    0 => amount
    1 => Money.units(rng.below(amount.units + 1))
    else => 0
  }

  class = if rng.below(10) < shape.ordinary_in_ten { ranking[2] } else { ranking[rng.below(4)] }
  creditor = if shape is :mixed { "creditor {rng.below(6)}" } else { Text(id) }
  Claim { id, creditor, amount, class, disputed }
}

fn some_estate(seed: u64) -> Estate {
  var rng = random.new(seed), made = Estate { company: "Co", ranking }
  shape = Shape.all[rng.below(3)]
  for at in 0..=rng.below(8) { made.claims.push(some_claim(edit rng, "claim {at}", shape)) }

  for at in 0..rng.below(shape.assets + 1) {
    var secures = made.claims.filter(each => each.class == "ordinary").map(each => each.id)
    rng.shuffle(edit secures)
    secures.truncate(rng.below(shape.most_pledges + 1))
    proceeds = some_amount(edit rng, 1000)
    made.assets.push(Asset {
      name: "asset {at}",
      proceeds,
      sale_costs: some_amount(edit rng, 50),
      secures,
    })
  }

  for _ in 0..rng.below(3) {
    made.costs.push(Cost { name: "fee", amount: some_amount(edit rng, 100) })
  }

  var creditors = Set.of(made.claims.map(each => each.creditor)).keys()
  rng.shuffle(edit creditors)
  for at, creditor in creditors {
    if rng.below(4) == 0 {
      made.debts_to_company.push(Debt { creditor, amount: some_amount(edit rng, 800) })
    }

    for stands_behind in creditors[..at] {
      if rng.below(10) < shape.agreements_in_ten {
        made.agreements.push(Agreement { creditor, stands_behind })
      }
    }
  }

  made
}

fn some_declared(edit rng: Rng) -> Declared {
  class = if rng.below(2) == 0 { ranking[2] } else { ranking[rng.below(4)] }
  hundredths = [0, 9_999, 10_000, rng.below(2_000), rng.below(10_000), rng.below(10_000)]
  Declared { class, cents_on_the_dollar: Rate.units(hundredths[rng.below(6)]) }
}

// It has more cash, so that there's often something to keep back.
fn some_declared_estate(seed: u64) -> Estate {
  var made = some_estate(seed), rng = random.new(seed +% 2)
  made.assets.push(Asset { name: "float", proceeds: some_amount(edit rng, 3000) })
  Estate { ..made, declared: some_declared(edit rng) }
}

// A test that calls this runs on each of the two.
fn either_estate(seed: u64) -> Estate {
  if each(false, true) { some_declared_estate(seed) } else { some_estate(seed) }
}

// What a creditor is still short of, if all that it claims is upheld.
fn Distribution.short(self, name: Str) -> Money {
  line = @creditors.first_where(each => each.name == name) else panic("it's a creditor")
  Money(line.claimed) - line.set_off - line.paid - line.reserved
}

test "every cent is accounted for, and nobody gets more than they're owed" (seed: u64) {
  entered = either_estate(seed)
  found = distribute(entered)
  costs = found.assets.sum(asset => asset.sale_costs) + found.costs.sum(cost => cost.paid)
  to_creditors = found.creditors.sum(line => line.paid + line.reserved)
  expect costs + to_creditors + found.kept_back + found.surplus
    == entered.assets.sum(asset => asset.proceeds)
  expect (found.classes + [found.secured]).sum(class => class.paid + class.reserved) == to_creditors
  expect found.pledges.sum(pledge => pledge.drawn) == found.assets.sum(asset => asset.to_secured)

  for line in found.creditors {
    claims = entered.claims.filter(each => each.creditor == line.name)
    claimed = claims.sum(each => each.amount)
    debt =
      entered.debts_to_company.filter(each => each.creditor == line.name).sum(each => each.amount)
    expect line.set_off == min(claimed, debt) and line.still_owes == debt - line.set_off
    expect line.set_off + line.paid + line.reserved <= claimed
    expect line.paid <= max(Money(claimed) - claims.sum(each => each.disputed) - debt, 0)
    if found.surplus > 0 { expect found.short(line.name) == 0 }
  }
}

test "classes are paid in order, after the costs, and each at one rate" (seed: u64) {
  entered = either_estate(seed)
  found = distribute(entered)
  for at, line in found.claims {
    rank = ranking.find(entered.claims[at].class) else panic("it's in the ranking")
    expect line.rank == rank
    if line.dividend.total() > 0 {
      expect found.costs.all(cost => cost.paid == cost.amount)
      expect found.claims.all(
        other => other.rank >= rank or other.dividend.total() == other.unsecured()
      )
    }

    class = found.classes[rank]
    exact = (class.paid + class.reserved).units * line.unsecured().units
    expect (line.dividend.total().units * class.owed.units - exact).abs() <= class.owed.units
  }
}

test "a junior keeps nothing while its senior is short, and nobody else is affected" (seed: u64) {
  entered = either_estate(seed)
  found = distribute(entered)
  without = distribute(Estate { ..entered, agreements: [] })
  expect found.claims == without.claims
  for at, line in found.creditors {
    seniors = entered.agreements.filter(each => each.creditor == line.name)
    if seniors.any(each => found.short(each.stands_behind) > 0) {
      expect line.paid + line.reserved == 0
    }

    if seniors.is_empty() and not entered.agreements.any(each => each.stands_behind == line.name) {
      expect line == without.creditors[at]
      expect line.paid == found.claims.filter(each => each.creditor == at).sum(each => each.paid())
    }

    given = found.handovers.filter(each => each.junior == at).sum(each => each.amount)
    received = found.handovers.filter(each => each.senior == at).sum(each => each.amount)
    expect found.short(line.name) == without.short(line.name) + given - received
    if seniors.is_empty() { expect given == 0 }
  }
}

// Each claim's share may be rounded the other way in the second distribution.
const rounding_per_claim: Money = 0.01

// The same estate once each of its disputes has been upheld, rejected or settled in between.
fn Estate.decided(self, edit rng: Rng) -> Estate {
  claims = @claims.map(each => {
    rejected = [0, each.disputed.units, rng.below(each.disputed.units + 1)][rng.below(3)]
    Claim { ..each, amount: each.amount - Money.units(rejected), disputed: 0 }
  })

  Estate { ..self, claims }
}

// Money leaves the liquidator for the creditors, for the costs and for the company.
fn expect_nothing_taken_back(entered: Estate, verdicts: u64) {
  var rng = random.new(verdicts)
  now = distribute(entered)
  odd_cents = rounding_per_claim * entered.claims.size
  for _ in 0..4 {
    final = distribute(entered.decided(edit rng))
    for at, line in final.creditors {
      expect line.reserved == 0
      expect now.creditors[at].paid <= line.paid + odd_cents
    }

    for at, cost in final.costs { expect now.costs[at].paid <= cost.paid + odd_cents }
    for at, asset in final.assets { expect now.assets[at].sale_costs == asset.sale_costs }
    expect now.surplus <= final.surplus
  }
}

test "however the disputes end, nobody has to give money back" (seed: u64, verdicts: u64) {
  expect_nothing_taken_back(either_estate(seed), verdicts)
}

// Few random estates are solvent, so this one gets the cash that it lacks, and a little more.
test "however the disputes end, the company keeps a surplus" (seed: u64, verdicts: u64, extra: u8) {
  var entered = some_estate(seed)
  without = distribute(entered)
  lacking = without.creditors.sum(line => without.short(line.name))
    + without.costs.sum(cost => cost.amount - cost.paid)
  entered.assets.push(Asset { name: "cash", proceeds: lacking + Money.units(extra) })
  expect distribute(entered).surplus == without.surplus + Money.units(extra)
  expect_nothing_taken_back(entered, verdicts)
}

test "however the disputes end, a debt is within the two figures shown" (seed: u64, verdicts: u64) {
  entered = some_estate(seed)
  var rng = random.new(verdicts)
  decided = distribute(entered.decided(edit rng))
  claims =
    entered.claims.map(each => Claim { ..each, amount: each.amount - each.disputed, disputed: 0 })
  failed = distribute(Estate { ..entered, claims })
  for at, line in distribute(entered).creditors {
    expect line.still_owes
      <= decided.creditors[at].still_owes
      <= line.still_owes + line.may_also_owe
    expect failed.creditors[at].still_owes == line.still_owes + line.may_also_owe
  }
}

test "if every dispute is upheld, each reserve is exactly enough" (seed: u64) {
  entered = either_estate(seed)
  upheld = Estate { ..entered, claims: entered.claims.map(each => Claim { ..each, disputed: 0 }) }
  expect distribute(upheld).creditors.map(line => line.paid)
    == distribute(entered).creditors.map(line => Amount(line.paid + line.reserved))
}

// All whom a creditor stands behind, directly or through others.
fn Estate.seniors_of(self, name: Str) -> List<Text> {
  reached = graph.reachable([Text(name)], junior => {
    @agreements.filter(each => each.creditor == junior).map(each => Text(each.stands_behind))
  })

  reached.keys().filter(senior => senior != name)
}

fn Distribution.totals(self) -> List<Money> { @creditors.map(line => line.paid + line.reserved) }

test "standing behind one more creditor who's whole changes nobody's total" (seed: u64) {
  var entered = either_estate(seed)
  entered.claims.push(Claim { id: "mortgage", creditor: "bank", amount: 100 })
  entered.assets.push(Asset { name: "building", proceeds: 100, secures: ["mortgage"] })
  found = distribute(entered)
  alone = distribute(Estate { ..entered, agreements: [] })
  whole = alone.creditors.filter(
    line => alone.short(line.name) == 0 and entered.seniors_of(line.name).is_empty()
  )

  for senior in whole {
    for junior in found.creditors {
      if junior.name == senior.name { continue }
      var more = copy entered
      more.agreements.insert(0, Agreement { creditor: junior.name, stands_behind: senior.name })
      expect distribute(more).totals() == found.totals()
    }
  }
}

// The most that a creditor could be short of: a dispute can also send its collateral elsewhere.
fn Distribution.could_be_short(self, name: Str) -> Money {
  claims = @claims.filter(line => @creditors[line.creditor].name == name)
  @short(name) + claims.sum(line => line.at_risk)
}

test "everyone is paid its own money and its shares, less what its seniors could lack" (seed: u64) {
  entered = either_estate(seed)
  alone = distribute(Estate { ..entered, agreements: [] })
  short_if_upheld =
    Map.of(alone.creditors, line => (line.name, (line.claimed - line.set_off - line.paid).units))

  for at, line in distribute(entered).creditors {
    seniors_lack = entered.seniors_of(line.name).sum(name => alone.could_be_short(name)).units
    own = alone.creditors[at].paid.units
    expect line.paid.units >= own - seniors_lack

    disputed = entered.claims.filter(each => each.creditor == line.name).sum(each => each.disputed)
    owed_if_failed = max((line.claimed - disputed).units - line.set_off.units, 0)
    short = owed_if_failed - own
    var due = own
    for junior in alone.creditors {
      seniors = entered.seniors_of(junior.name)
      if short == 0 or not seniors.has(line.name) { continue }
      others = seniors.filter(name => name != line.name).sum(name => short_if_upheld[name])

      // This is the least whole number that's at most a cent below the exact share.
      due += (junior.paid.units * short).ceil_div(short + others) - 1
    }

    expect line.paid.units >= min(due, owed_if_failed) - seniors_lack
  }
}

test "one who stands behind nobody loses nothing by one more agreement in its favor" (seed: u64) {
  entered = some_estate(seed)
  found = distribute(entered)
  for nth, agreement in entered.agreements {
    if not entered.seniors_of(agreement.stands_behind).is_empty() { continue }
    at = found.creditors.find_where(line => line.name == agreement.stands_behind)
      else panic("it's a creditor")
    var without = copy entered
    without.agreements.remove(nth)
    expect distribute(without).creditors[at].paid
      <= found.creditors[at].paid + rounding_per_claim * entered.claims.size
  }
}

// The class of a creditor's claims, if it has just one and they're all undisputed and unsecured.
fn Estate.plain_class_of(self, name: Str) -> Name? {
  claims = @claims.filter(each => each.creditor == name)
  are_plain = claims.all(each => {
    each.class == claims[0].class
      and each.disputed == 0
      and not @assets.any(asset => asset.secures.has(each.id))
  })

  if are_plain { claims[0].class } else { none }
}

// Gives most plain creditors a twin who's alike, though it may name more of its seniors directly.
// An outsider has a dispute. Returns the names of those who have a twin, too.
fn some_estate_with_twins(seed: u64) -> (Estate, List<Text>) {
  var made = either_estate(seed), rng = random.new(seed +% 4), names = List<Text>()
  for line in distribute(made).creditors {
    class = made.plain_class_of(line.name) else continue
    if line.still_owes > 0 or rng.below(4) == 0 { continue }
    twin: Name = "{line.name}'s twin"
    amount = some_amount(edit rng, 1000)
    debt = Money.units(rng.below(2) * rng.below(amount.units + 1))
    made.claims.push(Claim { id: twin, creditor: twin, amount, class })
    made.debts_to_company.push(Debt { creditor: twin, amount: debt })
    for each in copy made.agreements {
      if each.creditor == line.name { made.agreements.push(Agreement { ..each, creditor: twin }) }
      if each.stands_behind == line.name {
        made.agreements.push(Agreement { ..each, stands_behind: twin })
      }
    }

    for stands_behind in made.seniors_of(twin) {
      if rng.below(2) == 0 {
        made.agreements.push(Agreement { creditor: twin, stands_behind })
      }
    }

    names.push(line.name)
  }

  made.claims.push(Claim { id: "rent", creditor: "landlord", amount: 40, disputed: 1 })
  (made, names)
}

// Enters one creditor's claims and debts as another's, who has the same agreements.
fn Estate.as_one(self, name: Name, twin: Name) -> Estate {
  var joined = copy self
  for edit each in joined.claims {
    if each.creditor == twin { each.creditor = name }
  }

  for edit debt in joined.debts_to_company {
    if debt.creditor == twin { debt.creditor = name }
  }

  joined.agreements.retain(each => each.creditor != twin and each.stands_behind != twin)
  joined
}

test "those who are alike are each paid their part of what they would be as one" (seed: u64) {
  (entered, names) = some_estate_with_twins(seed)
  found = distribute(entered)
  odd_cents = rounding_per_claim * entered.claims.size
  for name in names {
    twin: Name = "{name}'s twin"
    one = distribute(entered.as_one(name, twin)).creditors.first_where(line => line.name == name)
      else panic("it's a creditor")
    for line in found.creditors.filter(each => each.name == name or each.name == twin) {
      expect (line.paid + odd_cents).units * (one.claimed - one.set_off).units
        >= one.paid.units * (line.claimed - line.set_off).units
    }
  }
}

test "however the disputes end, those who are alike give nothing back" (seed: u64, verdicts: u64) {
  expect_nothing_taken_back(some_estate_with_twins(seed).0, verdicts)
}

// Leaves each claim only its first pledge, so that no collateral depends on marshalling.
fn Estate.without_marshalling(self) -> Estate {
  var plain = copy self, secured = Set<Name>()
  for edit asset in plain.assets { asset.secures.retain(id => secured.add(id)) }
  plain
}

test "a junior's own money waits only for what its seniors could be short of" (seed: u64) {
  entered = some_estate(seed).without_marshalling()
  alone = distribute(Estate { ..entered, agreements: [] })
  for at, line in distribute(entered).creditors {
    if entered.agreements.any(each => each.stands_behind == line.name) { continue }
    seniors_lack = entered.seniors_of(line.name).sum(name => alone.short(name))
    expect line.paid >= alone.creditors[at].paid - seniors_lack
  }
}

// Unicode's white space, apart from the control characters and line breaks that a name can't hold.
const spaces = " \u{a0}\u{1680}\u{2000}\u{2001}\u{2002}\u{2003}\u{2004}\u{2005}\u{2006}\u{2007}"
  + "\u{2008}\u{2009}\u{200a}\u{202f}\u{205f}\u{3000}"

const unseen = "\u{ad}\u{200b}\u{2060}\u{feff}"

// Up to two of these characters.
fn few_of(edit rng: Rng, choices: Str) -> Text {
  chars = choices.char_list()
  var made = ""
  for _ in 0..rng.below(3) { made.push_char(chars[rng.below(chars.size)]) }
  made
}

fn respelled(edit rng: Rng, name: Str) -> Text {
  var made = few_of(edit rng, spaces + unseen)
  for c in name.chars {
    if c == ' ' {
      made += few_of(edit rng, spaces + unseen)
      made.push_char(spaces.char_list()[rng.below(spaces.char_count())])
    } else {
      made.push_char(c)
    }

    made += few_of(edit rng, unseen)
  }

  made + few_of(edit rng, spaces + unseen)
}

test "no figure depends on how each use of a name is spaced" (seed: u64, spelling: u64) {
  entered = some_estate(seed)
  var pasted = copy entered, rng = random.new(spelling)
  for edit class in pasted.ranking { class = respelled(edit rng, class) }
  for edit debt in pasted.debts_to_company { debt.creditor = respelled(edit rng, debt.creditor) }
  for edit asset in pasted.assets {
    for edit id in asset.secures { id = respelled(edit rng, id) }
  }

  for edit each in pasted.claims {
    each.id = respelled(edit rng, each.id)
    each.creditor = respelled(edit rng, each.creditor)
    each.class = respelled(edit rng, each.class)
  }

  for edit each in pasted.agreements {
    each.creditor = respelled(edit rng, each.creditor)
    each.stands_behind = respelled(edit rng, each.stands_behind)
  }

  // A creditor is shown as its first claim spells it.
  var expected = distribute(entered).creditors
  for edit line in expected {
    first = entered.claims.find_where(each => each.creditor == line.name) else panic("it claims")
    line.name = pasted.claims[first].creditor
  }

  expect distribute(pasted).creditors == expected
}

test "a name is blank however its nothing is spaced" (spelling: u64) {
  var rng = random.new(spelling)
  expect Name.of(respelled(edit rng, each("", " "))) is none
}

// An earlier distribution knew nothing of some claims and costs, and may have had less money or
// another ranking. Some of its payments were then made only in part. A test that calls this runs
// with nothing declared, and again with a dividend that may have been another before.
fn some_later_estate(seed: u64) -> Estate {
  var entered = some_estate(seed), rng = random.new(seed +% 1)
  for at, edit cost in entered.costs { cost.name = "fee {at}" }
  entered.assets.push(Asset { name: "cash", proceeds: some_amount(edit rng, 2000) })

  var earlier = copy entered
  if each(false, true) {
    entered.declared = some_declared(edit rng)
    earlier.declared = [none, entered.declared, some(some_declared(edit rng))][rng.below(3)]
  }

  if rng.below(4) == 0 { _ = earlier.assets.pop() }
  if rng.below(4) == 0 { rng.shuffle(edit earlier.ranking) }
  earlier.costs.retain(_ => rng.below(3) > 0)
  for edit each in earlier.claims {
    if rng.below(3) == 0 { each = Claim { ..each, amount: 0, disputed: 0 } }
  }

  // The company wasn't paid, or most of these would be refused for that.
  entered = after_paying(entered, Distribution { ..distribute(earlier), surplus: 0 })
  for edit each in entered.sent {
    if rng.below(5) == 0 { each.amount = Money.units(rng.below(each.amount.units + 1)) }
  }

  entered
}

// Many secured claims are in dispute, some since they were paid, and their creditors have had a
// dividend on another claim. Then came more cash, a fee and a claim.
fn some_estate_in_doubt(seed: u64) -> Estate {
  var entered = some_estate(seed), rng = random.new(seed +% 5)
  entered.costs = []
  entered.assets.push(Asset { name: "cash", proceeds: some_amount(edit rng, 2000) })

  var earlier = copy entered
  for at, each in copy entered.claims {
    if rng.below(2) == 0 or not entered.assets.any(asset => asset.secures.has(each.id)) { continue }
    entered.claims[at].disputed =
      [each.amount, Money.units(rng.below(each.amount.units + 1))][rng.below(2)]
    if rng.below(2) == 0 { earlier.claims[at] = entered.claims[at] }
    overdraft = Claim { id: "overdraft {at}", creditor: each.creditor, amount: 1000 }
    entered.claims.push(overdraft)
    earlier.claims.push(overdraft)
  }

  entered = after_paying(entered, Distribution { ..distribute(earlier), surplus: 0 })
  entered.assets.push(Asset { name: "refund", proceeds: some_amount(edit rng, 500) })
  entered.costs.push(Cost { name: "fee", amount: some_amount(edit rng, 500) })
  entered.claims.push(Claim { ..some_claim(edit rng, "late", :many_agreements), amount: 1000 })
  if rng.below(4) == 0 { entered.declared = some_declared(edit rng) }
  entered
}

// A test that calls this runs on each of the two.
fn either_later_estate(seed: u64) -> Estate {
  if each(false, true) { some_estate_in_doubt(seed) } else { some_later_estate(seed) }
}

// A cost or a creditor.
data Payee { owed: Money, sent: Money, paid: Money, reserved: Money, ahead: Money }

fn Distribution.payees(self) -> List<Payee> {
  costs = @costs.map(line => Payee {
    owed: line.amount,
    sent: line.sent,
    paid: line.paid,
    reserved: line.reserved,
    ahead: line.ahead,
  })

  costs + @creditors.map(line => Payee {
    owed: line.claimed - line.set_off,
    sent: line.sent,
    paid: line.paid,
    reserved: line.reserved,
    ahead: line.ahead,
  })
}

test "with what was sent, every cent is accounted for, and nobody gets too much" (seed: u64) {
  entered = either_later_estate(seed)
  found = distribute(entered) catch _ { return }
  expect entered.sent.sum(each => each.amount)
      + found.payees().sum(each => each.paid + each.reserved)
      + found.assets.sum(asset => asset.sale_costs)
      + found.kept_back
      + found.surplus
    == entered.assets.sum(asset => asset.proceeds)

  for each in found.payees() {
    expect each.sent + each.paid + each.reserved <= each.owed
    if each.ahead > 0 {
      expect each.paid == 0 and each.reserved == 0 and found.surplus == 0
    }
  }
}

test "once a run's payments are entered, nothing more is due, and nothing else changes" (
  seed: u64,
) {
  entered = either_later_estate(seed)
  found = distribute(entered) catch _ { return }
  again = distribute(after_paying(entered, found))
  expect again.payees()
    == found.payees().map(each => Payee { ..each, sent: each.sent + each.paid, paid: 0 })
  expect again.surplus == 0 and again.kept_back == found.kept_back
}

test "a run after a surplus hands out just what came in since, or is refused" (seed: u64) {
  var entered = some_estate(seed), rng = random.new(seed +% 3)
  for at, edit cost in entered.costs { cost.name = "fee {at}" }
  entered.assets.push(Asset { name: "cash", proceeds: 10_000 })
  first = distribute(entered)
  entered = after_paying(entered, first)

  came_in = some_amount(edit rng, 100)
  late = some_amount(edit rng, 100)
  entered.assets.push(Asset { name: "refund", proceeds: came_in })
  entered.claims.push(Claim { id: "late", creditor: "late", amount: late })
  found = distribute(entered) catch problem {
    expect problem is :sent_too_much(:company, "Co", excess) and excess == late - came_in
    return
  }

  expect found.payees().sum(each => each.paid) + found.surplus == came_in
}

// README.md gives this limit: a cent for each cost, and two for each claim.
fn Distribution.odd_cents_of_a_cut(self) -> Money { Money.units(@costs.size + 2 * @claims.size) }

// A slow model of the shares after a cut. With nothing sent, the cut is claimed by a class above
// all others, and the costs by one just below it. The costs' lines come first, and the cut's last.
fn Estate.shares_after(self, cut: Amount) -> Distribution {
  var model = Estate { ..self, ranking: [Name("cut"), Name("costs")] + @ranking, sent: [] }
  costs = distribute(model).costs
  model.costs = []
  for edit asset in model.assets { asset.sale_costs = min(asset.sale_costs, asset.proceeds) }
  model.claims = costs.map(cost => Claim {
    id: cost.name,
    creditor: cost.name,
    amount: cost.amount,
    class: "costs",
  }) + @claims

  model.claims.push(Claim { id: "cut", creditor: "cut", amount: cut, class: "cut" })
  distribute(model)
}

fn Estate.sent_to_payee(self, name: Name) -> Money {
  @sent.filter(each => each.cost == name or each.creditor == name).sum(each => each.amount)
}

fn Estate.ahead_of(self, shares: Distribution) -> Money {
  shares.creditors.sum(line => max(@sent_to_payee(line.name) - line.paid - line.reserved, 0))
}

fn Estate.slow_cut(self, funds: Amount) -> Amount {
  if @ahead_of(@shares_after(0)) == 0 { return 0 }
  var low = 0, high = funds.units
  while high - low > 1 {
    cut = Money.units((low + high) / 2)
    if @ahead_of(@shares_after(cut)) <= cut { high = cut.units } else { low = cut.units }
  }

  Money.units(high)
}

// The most that may wait: what's reserved once all the general funds are cut, unless no asset is
// pledged twice and no secured creditor stands behind another.
fn Estate.collateral_in_doubt(self, funds: Amount) -> Money {
  secured = @claims.filter(each => @assets.any(asset => asset.secures.has(each.id)))
  can_pass = @assets.any(asset => asset.secures.size > 1)
    or secured.any(each => not @seniors_of(each.creditor).is_empty())
  if can_pass { @shares_after(funds).creditors.sum(line => line.reserved) } else { 0 }
}

test "each payee gets the rest of its share after the least cut, or the refusal is right" (
  seed: u64,
) {
  set_time_limit(120s)
  entered = either_later_estate(seed)
  funds = distribute(Estate { ..entered, sent: [] }).assets.sum(asset => asset.to_general_funds)
  missing = entered.ahead_of(entered.shares_after(funds)) - funds
  cut = entered.slow_cut(funds)
  shares = entered.shares_after(cut)
  alone = Estate { ..entered, agreements: [] }.shares_after(cut)

  // Each junior who's ahead, and a senior of its own who isn't whole.
  var blocked = List<(Text, Text)>()
  for line in shares.creditors {
    if entered.sent_to_payee(line.name) <= line.paid + line.reserved { continue }
    for senior in alone.creditors {
      if entered.seniors_of(line.name).has(senior.name)
          and alone.short(senior.name) > 0
          and entered.sent_to_payee(senior.name) < senior.claimed - senior.set_off {
        blocked.push((line.name, senior.name))
      }
    }
  }

  found = distribute(entered) catch problem {
    match problem {
      :money_missing(amount) => expect amount == missing > 0
      :junior_ahead(junior, senior, _) => expect blocked.has((junior, senior))
      else => panic("{problem.message()}")
    }

    return
  }

  expect blocked.is_empty()
  odd_cents = found.odd_cents_of_a_cut()
  in_doubt = entered.collateral_in_doubt(funds)
  var waiting: Money = 0
  for at, each in found.payees() {
    share = shares.creditors[at]
    expect each.sent == entered.sent_to_payee(share.name)
    paid = max(share.paid - each.sent, 0)
    reserved = max(share.paid + share.reserved - each.sent, 0) - paid
    expect (each.paid + each.reserved - paid - reserved).abs() <= odd_cents
    expect each.paid <= paid + odd_cents and each.reserved >= reserved - odd_cents
    waiting += max(max(paid - each.paid, each.reserved - reserved) - odd_cents, 0)
  }

  expect waiting <= in_doubt
}

test "a cut's odd cents aside, the shares are those that the tables show" (seed: u64) {
  found = distribute(some_later_estate(seed)) catch _ { return }
  for at, line in found.creditors {
    own = found.claims
      .filter(each => each.creditor == at)
      .sum(each => each.paid() + each.reserved())
    given = found.handovers.filter(each => each.junior == at).sum(each => each.amount)
    received = found.handovers.filter(each => each.senior == at).sum(each => each.amount)
    share = line.sent + line.paid + line.reserved - line.ahead
    expect 0 <= share - (own + received - given) <= found.odd_cents_of_a_cut()
  }
}

test "a declared class gets the lesser of its rate and what it would have got" (seed: u64) {
  entered = some_declared_estate(seed)
  declared = entered.declared else panic("it's declared")
  rank = ranking.find(declared.class) else panic("it's in the ranking")
  found = distribute(entered)
  without = distribute(Estate { ..entered, declared: none })
  expect found.costs == without.costs and found.assets == without.assets
  expect found.pledges == without.pledges and found.surplus == 0

  owed = without.classes[rank].owed.units
  limit = (owed * declared.cents_on_the_dollar.units).ceil_div(10_000)
  got = found.classes[rank].paid + found.classes[rank].reserved
  expect got.units
    == min(limit, (without.classes[rank].paid + without.classes[rank].reserved).units)

  for at, line in found.claims {
    if line.rank < rank or got.units == owed {
      expect line == without.claims[at]
    } else if line.rank > rank {
      expect line.dividend.total() == 0
    }
  }
}

test "whatever was sent, no claim's dividend is two cents above the declared rate" (seed: u64) {
  entered = some_later_estate(seed)
  declared = entered.declared else return
  found = distribute(entered) catch _ { return }
  for at, line in found.claims {
    if entered.claims[at].class != declared.class { continue }
    expect (line.dividend.total().units - 2) * 10_000
      < line.unsecured().units * declared.cents_on_the_dollar.units
  }
}

test "while anything is kept back, what was sent changes nobody's share" (seed: u64) {
  entered = some_later_estate(seed)
  found = distribute(entered) catch _ { return }
  if found.kept_back == 0 { return }
  unsent = distribute(Estate { ..entered, sent: [] })
  expect found.kept_back == unsent.kept_back - found.payees().sum(each => each.ahead)
  expect found.payees().map(each => each.sent + each.paid + each.reserved - each.ahead)
    == unsent.payees().map(each => each.paid + each.reserved)
}

// The sum that's missing, or none if a payee was sent too much, which is reported first.
fn Estate.missing(self) -> Money? {
  _ = distribute(self) catch problem {
    match problem {
      :money_missing(amount) => return amount
      :junior_ahead(_, _, _) => return 0
      :sent_too_much(_, _, _) => return none
      else => panic("{problem.message()}")
    }
  }

  0
}

test "however the disputes end, a run's payments cause or enlarge no missing sum" (
  seed: u64,
  verdicts: u64,
) {
  entered = some_estate_in_doubt(seed)
  now = distribute(entered) catch _ { return }
  var rng = random.new(verdicts)
  for _ in 0..4 {
    decided = entered.decided(edit rng)
    before = decided.missing() else continue
    after = after_paying(decided, now).missing() else panic("nobody is paid more than is certain")
    expect after <= before + now.odd_cents_of_a_cut()
  }
}

// With more agreements, a junior may have to: see the exception to rule 8 in NOTES.md.
test "however the disputes end, a later run leaves a lone junior with nothing to give back" (
  seed: u64,
  verdicts: u64,
) {
  var entered = some_estate_in_doubt(seed), rng = random.new(verdicts)
  class = ranking[rng.below(3)]
  entered.claims.push(Claim { id: "senior", creditor: "senior", amount: 50, disputed: 50, class })
  entered.claims.push(Claim { id: "junior", creditor: "junior", amount: 200, class })
  entered.agreements = [Agreement { creditor: "junior", stands_behind: "senior" }]
  now = distribute(entered) catch _ { return }
  for _ in 0..4 {
    var to_give_back: Amount = 0
    _ = distribute(after_paying(entered.decided(edit rng), now)) catch problem {
      if problem is :junior_ahead(_, _, ahead) { to_give_back = ahead }
    }

    expect to_give_back <= now.odd_cents_of_a_cut()
  }
}

test "one who stands behind nobody never waits for the collateral that it's sure of" (seed: u64) {
  entered = some_estate_in_doubt(seed)
  found = distribute(entered) catch _ { return }
  for at, line in found.creditors {
    if not entered.seniors_of(line.name).is_empty() { continue }
    expect line.sent + line.paid
      >= found.claims.filter(each => each.creditor == at).sum(each => each.collateral.paid)
  }
}

test "the wait falls on the lowest class first, evenly within it, and on the costs last" (
  seed: u64,
) {
  entered = Estate { ..some_estate_in_doubt(seed), agreements: [] }
  found = distribute(entered) catch _ { return }

  // These have a reserve only by waiting. A cost is above every class.
  var ranked = found.payees()[..found.costs.size].map(each => (-1, each))
  for at, line in found.creditors {
    class = entered.plain_class_of(line.name) else continue
    rank = ranking.find(class) else panic("it's in the ranking")
    ranked.push((Int(rank), found.payees()[found.costs.size + at]))
  }

  odd_cents = found.odd_cents_of_a_cut()
  for (rank, waiting) in ranked.filter(each => each.1.reserved > odd_cents) {
    for (other_rank, other) in ranked.filter(each => each.1.paid > 0) {
      expect other_rank <= rank
      if other_rank < rank { continue }
      expect (other.sent + other.paid - odd_cents).units * waiting.owed.units
        <= (waiting.sent + waiting.paid + odd_cents).units * other.owed.units
    }
  }
}
