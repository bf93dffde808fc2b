// Draws the random estates of rules.tests. They're small, so that their features overlap.
import random { Rng }
import ./distribution { distribute }
import ./estate { Agreement, Asset, Claim, Cost, Debt, Declared, Estate, Name }
import ./helpers { after_paying }
import ./models { plain_class_of, seniors_of }
import ./money { Amount, Money, Rate }
import ./output { Distribution }

pub const ranking: List<Name> = ["wages", "tax", "ordinary", "deferred"]

// Tangles of pledges or of agreements hardly ever come up in an even mix, so each has its own
// shape.
table Shape       | assets: Int | most_pledges: Int | ordinary_in_ten: Int | agreements_in_ten: Int {
  mixed           | 5           | 3                 | 5                    | 2
  many_pledges    | 7           | 4                 | 10                   | 1
  many_agreements | 7           | 1                 | 5                    | 4
}

// Some amounts are zero or equal, and the rest have odd cents.
pub fn some_amount(edit rng: Rng, dollars: Int) -> Amount {
  match rng.below(8) {
    0 => 0
    1 => 100
    else => Money.units(rng.below(dollars * 100))
  }
}

fn some_claim(edit rng: Rng, id: Str, shape: Shape) -> Claim {
  amount = some_amount(edit rng, 1000)
  disputed: Money = match rng.below(6) {
    0 => amount
    1 => Money.units(rng.below(amount.units + 1))
    else => 0
  }

  class = if rng.below(10) < shape.ordinary_in_ten { ranking[2] } else { ranking[rng.below(4)] }
  creditor = if shape is :mixed { "creditor {rng.below(6)}" } else { Text(id) }
  Claim { id, creditor, amount, class, disputed }
}

pub fn some_estate(seed: u64) -> Estate {
  var rng = random.new(seed), made = Estate { company: "Co", ranking }
  shape = Shape.all[rng.below(3)]
  for at in 0..=rng.below(8) { made.claims.push(some_claim(edit rng, "claim {at}", shape)) }

  for at in 0..rng.below(shape.assets + 1) {
    var secures = made.claims.filter(each => each.class == "ordinary").map(each => each.id)
    rng.shuffle(edit secures)
    secures.truncate(rng.below(shape.most_pledges + 1))
    proceeds = some_amount(edit rng, 1000)
    made.assets.push(Asset {
      name: "asset {at}",
      proceeds,
      sale_costs: some_amount(edit rng, 50),
      secures,
    })
  }

  for _ in 0..rng.below(3) {
    made.costs.push(Cost { name: "fee", amount: some_amount(edit rng, 100) })
  }

  var creditors = Set.of(made.claims.map(each => each.creditor)).keys()
  rng.shuffle(edit creditors)
  for at, creditor in creditors {
    if rng.below(4) == 0 {
      made.debts_to_company.push(Debt { creditor, amount: some_amount(edit rng, 800) })
    }

    for stands_behind in creditors[..at] {
      if rng.below(10) < shape.agreements_in_ten {
        made.agreements.push(Agreement { creditor, stands_behind })
      }
    }
  }

  made
}

fn some_declared(edit rng: Rng) -> Declared {
  class = if rng.below(2) == 0 { ranking[2] } else { ranking[rng.below(4)] }
  hundredths = [0, 9_999, 10_000, rng.below(2_000), rng.below(10_000), rng.below(10_000)]
  Declared { class, cents_on_the_dollar: Rate.units(hundredths[rng.below(6)]) }
}

// It has more cash, so that there's often something to keep back.
pub fn some_declared_estate(seed: u64) -> Estate {
  var made = some_estate(seed), rng = random.new(seed +% 2)
  made.assets.push(Asset { name: "float", proceeds: some_amount(edit rng, 3000) })
  Estate { ..made, declared: some_declared(edit rng) }
}

// A test that calls this runs on each of the two.
pub fn either_estate(seed: u64) -> Estate {
  if each(false, true) { some_declared_estate(seed) } else { some_estate(seed) }
}

// Gives most plain creditors a twin who's alike, though it may name more of its seniors directly.
// An outsider has a dispute. Returns the names of those who have a twin, too.
pub fn some_estate_with_twins(seed: u64) -> (Estate, List<Text>) {
  var made = either_estate(seed), rng = random.new(seed +% 4), names = List<Text>()
  for line in distribute(made).creditors {
    class = plain_class_of(made, line.name) else continue
    if line.still_owes > 0 or rng.below(4) == 0 { continue }
    twin: Name = "{line.name}'s twin"
    amount = some_amount(edit rng, 1000)
    debt = Money.units(rng.below(2) * rng.below(amount.units + 1))
    made.claims.push(Claim { id: twin, creditor: twin, amount, class })
    made.debts_to_company.push(Debt { creditor: twin, amount: debt })
    for each in copy made.agreements {
      if each.creditor == line.name { made.agreements.push(Agreement { ..each, creditor: twin }) }
      if each.stands_behind == line.name {
        made.agreements.push(Agreement { ..each, stands_behind: twin })
      }
    }

    for stands_behind in seniors_of(made, twin) {
      if rng.below(2) == 0 {
        made.agreements.push(Agreement { creditor: twin, stands_behind })
      }
    }

    names.push(line.name)
  }

  made.claims.push(Claim { id: "rent", creditor: "landlord", amount: 40, disputed: 1 })
  (made, names)
}

// An earlier distribution knew nothing of some claims and costs, and may have had less money or
// another ranking. Some of its payments were then made only in part. A test that calls this runs
// with nothing declared, and again with a dividend that may have been another before.
pub fn some_later_estate(seed: u64) -> Estate {
  var entered = some_estate(seed), rng = random.new(seed +% 1)
  for at, edit cost in entered.costs { cost.name = "fee {at}" }
  entered.assets.push(Asset { name: "cash", proceeds: some_amount(edit rng, 2000) })

  var earlier = copy entered
  if each(false, true) {
    entered.declared = some_declared(edit rng)
    earlier.declared = [none, entered.declared, some(some_declared(edit rng))][rng.below(3)]
  }

  if rng.below(4) == 0 { _ = earlier.assets.pop() }
  if rng.below(4) == 0 { rng.shuffle(edit earlier.ranking) }
  earlier.costs.retain(_ => rng.below(3) > 0)
  for edit each in earlier.claims {
    if rng.below(3) == 0 { each = Claim { ..each, amount: 0, disputed: 0 } }
  }

  // The company wasn't paid, or most of these would be refused for that.
  entered = after_paying(entered, Distribution { ..distribute(earlier), surplus: 0 })
  for edit each in entered.sent {
    if rng.below(5) == 0 { each.amount = Money.units(rng.below(each.amount.units + 1)) }
  }

  entered
}

// Many secured claims are in dispute, some since they were paid, and their creditors have had a
// dividend on another claim. Then came more cash, a fee and a claim.
pub fn some_estate_in_doubt(seed: u64) -> Estate {
  var entered = some_estate(seed), rng = random.new(seed +% 5)
  entered.costs = []
  entered.assets.push(Asset { name: "cash", proceeds: some_amount(edit rng, 2000) })

  var earlier = copy entered
  for at, each in copy entered.claims {
    if rng.below(2) == 0 or not entered.assets.any(asset => asset.secures.has(each.id)) { continue }
    entered.claims[at].disputed =
      [each.amount, Money.units(rng.below(each.amount.units + 1))][rng.below(2)]
    if rng.below(2) == 0 { earlier.claims[at] = entered.claims[at] }
    overdraft = Claim { id: "overdraft {at}", creditor: each.creditor, amount: 1000 }
    entered.claims.push(overdraft)
    earlier.claims.push(overdraft)
  }

  entered = after_paying(entered, Distribution { ..distribute(earlier), surplus: 0 })
  entered.assets.push(Asset { name: "refund", proceeds: some_amount(edit rng, 500) })
  entered.costs.push(Cost { name: "fee", amount: some_amount(edit rng, 500) })
  entered.claims.push(Claim { ..some_claim(edit rng, "late", :many_agreements), amount: 1000 })
  if rng.below(4) == 0 { entered.declared = some_declared(edit rng) }
  entered
}

// A test that calls this runs on each of the two.
pub fn either_later_estate(seed: u64) -> Estate {
  if each(false, true) { some_estate_in_doubt(seed) } else { some_later_estate(seed) }
}

// The same estate once each of its disputes has been upheld, rejected or settled in between.
pub fn with_verdicts(entered: Estate, edit rng: Rng) -> Estate {
  claims = entered.claims.map(each => {
    rejected = [0, each.disputed.units, rng.below(each.disputed.units + 1)][rng.below(3)]
    Claim { ..each, amount: each.amount - Money.units(rejected), disputed: 0 }
  })

  Estate { ..entered, claims }
}

// Unicode's white space, apart from the control characters and line breaks that a name can't hold.
const spaces = " \u{a0}\u{1680}\u{2000}\u{2001}\u{2002}\u{2003}\u{2004}\u{2005}\u{2006}\u{2007}"
  + "\u{2008}\u{2009}\u{200a}\u{202f}\u{205f}\u{3000}"

const unseen = "\u{ad}\u{200b}\u{2060}\u{feff}"

// Up to two of these characters.
fn few_of(edit rng: Rng, choices: Str) -> Text {
  chars = choices.char_list()
  var made = ""
  for _ in 0..rng.below(3) { made.push_char(chars[rng.below(chars.size)]) }
  made
}

pub fn respelled(edit rng: Rng, name: Str) -> Text {
  var made = few_of(edit rng, spaces + unseen)
  for c in name.chars {
    if c == ' ' {
      made += few_of(edit rng, spaces + unseen)
      made.push_char(spaces.char_list()[rng.below(spaces.char_count())])
    } else {
      made.push_char(c)
    }

    made += few_of(edit rng, unseen)
  }

  made + few_of(edit rng, spaces + unseen)
}
