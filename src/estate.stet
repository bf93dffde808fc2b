// What the liquidator enters. Everything here refers to everything else by name.
import json { Json }
import unicode
import ./money { Amount, Rate }

// A name goes into the report, where a line break in it could pass for a line of figures.
pub type Name = Text where is_name(it), "can't be blank or hold control characters"

fn is_name(text: Str) -> Bool {
  chars = text.char_list()
  chars.any(c => not c.is_space() and not is_unseen(c))
    and not chars.any(c => c.is_unsafe_to_print())
}

// The soft hyphen, zero-width space, word joiner and byte order mark, which come along with pasted
// text. Other invisible characters, such as the zero-width joiner, can be part of a spelling.
fn is_unseen(c: Char) -> Bool { c is '\u{ad}' | '\u{200b}' | '\u{2060}' | '\u{feff}' }

// What names and ids are compared by. Case, unseen characters and the spaces around a name don't
// count, and any run of white space within it is one space.
pub fn name_key(name: Str) -> Text {
  seen = unicode.split_where(name, is_unseen).join("")
  key = unicode.name_key(unicode.words(seen).join(" "))
  if key.bytes.is_ascii() { key } else { with_one_i_and_apostrophe(key) }
}

// Turkish pairs I with ı and İ with i, so all four count as one letter. In a key, İ has become an i
// and a dot above, and another accent may come between the two.
fn with_one_i_and_apostrophe(key: Str) -> Text {
  var plain = "", is_on_i = false
  for c in unicode.nfd(key).chars {
    is_on_i = c is 'i' | 'ı' or (is_on_i and unicode.category(c) is :nonspacing_mark)
    match c {
      'ı' => plain.push('i')
      '\u{2018}' | '\u{2019}' | '\u{2bc}' => plain.push('\'')
      '\u{307}' if is_on_i => {}
      else => plain.push_char(c)
    }
  }

  plain
}

pub spec fn same_name(a: Str, b: Str) -> Bool {
  opaque
  key_of(a) == key_of(b)
}

// To a proof, this is none if there's no memory for the key.
pub fn key_of(name: Str) -> Text? { name_key(name) }

// Every ranking has this class. It takes the shortfalls of secured claims, and claims with no
// class.
pub const ordinary = "ordinary"

pub data Estate {
  company: Name,
  ranking: List<Name> = ["ordinary"],  // the classes of creditors, highest first
  assets: List<Asset> = [],
  costs: List<Cost> = [],
  claims: List<Claim> = [],
  debts_to_company: List<Debt> = [],
  agreements: List<Agreement> = [],
  sent: List<Sent> = [],
  declared: Declared? = none,
}

pub Estate is Json

// No two classes have one name, and no two claims have one id.
pub spec fn Estate.has_distinct_names(self) -> Bool {
  opaque
  (every j, class in @ranking {
    every i in 0..j { not same_name(@ranking[i], class) }
  })
    and every j, each in @claims {
      every i in 0..j { not same_name(@claims[i].id, each.id) }
    }
}

// In cents, all that a creditor claims.
pub spec fn Estate.claimed_by(self, creditor: Str) -> Int {
  @claims.sum(each => if same_name(creditor, each.creditor) { each.amount.units } else { 0 })
}

// In cents, how much of that is in dispute.
pub spec fn Estate.disputed_of(self, creditor: Str) -> Int {
  @claims.sum(each => if same_name(creditor, each.creditor) { each.disputed.units } else { 0 })
}

// In cents, all that a creditor owes the company.
pub spec fn Estate.debt_of(self, creditor: Str) -> Int {
  @debts_to_company.sum(debt => if same_name(creditor, debt.creditor) {
    debt.amount.units
  } else {
    0
  })
}

// In cents, all that was sent to the creditor with this name.
pub spec fn Estate.sent_to_creditor(self, name: Str) -> Int {
  @sent.sum(each => amount_for(name, each.creditor, each.amount))
}

// And to the cost with this name.
pub spec fn Estate.sent_to_cost(self, name: Str) -> Int {
  @sent.sum(each => amount_for(name, each.cost, each.amount))
}

// And to the company.
pub spec fn Estate.sent_to_company(self) -> Int {
  @sent.sum(each => amount_for(@company, each.company, each.amount))
}

pub spec fn amount_for(name: Str, payee: Name?, amount: Amount) -> Int {
  if payee is some(named) and same_name(name, named) { amount.units } else { 0 }
}

// Whether a creditor agreed to stand behind anyone.
pub spec fn Estate.is_junior(self, creditor: Str) -> Bool {
  any agreement in @agreements { same_name(creditor, agreement.creditor) }
}

// Whether anyone agreed to stand behind a creditor.
pub spec fn Estate.is_senior(self, creditor: Str) -> Bool {
  any agreement in @agreements { same_name(creditor, agreement.stands_behind) }
}

pub spec fn Estate.has_agreement(self, junior: Str, senior: Str) -> Bool {
  any agreement in @agreements {
    same_name(junior, agreement.creditor) and same_name(senior, agreement.stands_behind)
  }
}

// Whether every claim that an asset secures is in the ordinary class.
pub spec fn Estate.secures_only_ordinary(self) -> Bool {
  opaque
  every asset in @assets {
    every id in asset.secures {
      every each in @claims {
        if same_name(each.id, id) { same_name(each.class, ordinary) }
      }
    }
  }
}

// Whether an asset is pledged twice, or a secured creditor stands behind another.
pub spec fn Estate.has_rivals_for_collateral(self) -> Bool {
  any asset in @assets {
    asset.secures.size > 1 or any id in asset.secures {
      any each in @claims { same_name(each.id, id) and @is_junior(each.creditor) }
    }
  }
}

pub spec fn Estate.is_undisputed(self) -> Bool {
  every each in @claims { each.disputed == 0 }
}

// The general funds bear the liquidation's costs, and the loss on a sale that cost more than it
// made.
pub fn Estate.general_costs(self) -> List<Cost> {
  claim @has_general_costs(result)

  var costs = copy @costs
  for asset in @assets {
    if asset.sale_costs > asset.proceeds {
      loss = asset.sale_costs - asset.proceeds
      costs.push(Cost { name: "Loss on selling {asset.name}", amount: loss })
    }
  }

  costs
}

pub spec fn Estate.has_general_costs(self, costs: [Cost]) -> Bool {
  costs.size >= @costs.size
    and (every at, cost in @costs { costs[at] == cost })
    and costs.sum(cost => cost.amount.units)
      == @costs.sum(cost => cost.amount.units)
        + @assets.sum(asset => max(asset.sale_costs.units - asset.proceeds.units, 0))
}

pub data Asset {
  name: Name,
  proceeds: Amount,
  sale_costs: Amount = 0,    // these come off the proceeds ahead of the secured claims
  secures: List<Name> = [],  // the ids of the claims secured on it, first pledge first
}

// An asset bears the costs of its own sale, as far as its proceeds go.
pub fn sale_costs_paid(asset: Asset) -> Amount { min(asset.sale_costs, asset.proceeds) }

// A cost of the liquidation, which comes out of the general funds ahead of every class.
pub data Cost { name: Name, amount: Amount }

pub data Claim {
  id: Name,
  creditor: Name,
  amount: Amount,
  class: Name = "ordinary",
  disputed: Amount = 0,  // how much of the amount is in dispute
} where disputed <= amount, "can't have more in dispute than its amount"

// What a creditor owes the company, and hasn't paid.
pub data Debt { creditor: Name, amount: Amount }

// A creditor's promise to keep nothing until another creditor has recovered in full.
pub data Agreement { creditor: Name, stands_behind: Name }

// Money that has already gone out, to just one of a creditor, a general cost and the company.
pub data Sent { creditor: Name? = none, cost: Name? = none, company: Name? = none, amount: Amount }

// The most that one class is to have had, counting from the start of the liquidation.
pub data Declared { class: Name, cents_on_the_dollar: Rate }
