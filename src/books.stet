// Checks an estate, and replaces its names with positions, so that the later steps can't fail.
import ./collateral { Security }
import ./estate {
  Asset, Cost, Estate, Name, amount_for, key_of, name_key, ordinary, sale_costs_paid, same_name,
}
import ./money { Amount, Money, show, total }
import ./payees { PerPayee }
import ./set_off { Mutual, are_separate }
import ./subordination { Pair, Queue }
import ./waterfall { Limit }

pub type Kind = class | asset | claim | creditor | cost | company

// Why an estate can't be distributed.
pub type Problem =
  | listed_twice(Kind, Text)
  | unknown(Kind, Text)
  | no_ordinary_class
  | pledged_to_one_claim_twice(asset: Text, id: Text)
  | secured_in_other_class(id: Text)
  | circular_agreements(creditors: List<Text>)
  | total_too_large(Text)
  | not_one_payee(entry: Size)
  | several_costs(name: Text)
  | sent_too_much(kind: Kind, name: Text, excess: Amount)
  | money_missing(Amount)
  | junior_ahead(junior: Text, senior: Text, ahead: Amount)

pub fn Problem.message(self) -> Text {
  match self {
    :listed_twice(kind, name) => "the {kind.name} \"{name}\" is listed twice"
    :unknown(kind, name) => "there's no {kind.name} named \"{name}\""
    :no_ordinary_class => "the ranking has to include the class \"{ordinary}\""
    :pledged_to_one_claim_twice(asset, id) => "the asset \"{asset}\" lists the claim \"{id}\" twice"
    :secured_in_other_class(id) => "the claim \"{id}\" is secured, so its shortfall is {ordinary} and it can't have another class"
    :circular_agreements(creditors) =>
      "the agreements go in a circle: {(creditors + [creditors[0]]).join(" stands behind ")}"
    :total_too_large(what) => "the {what} add up to more than {show(largest_total)}"
    :not_one_payee(entry) =>
      "sent[{entry}] has to name just one payee: a creditor, a cost or the company"
    :several_costs(name) => "money was sent to \"{name}\", but several costs have that name"
    :sent_too_much(kind, name, excess) =>
      "the {kind.name} \"{name}\" was sent {show(excess)} more than it's owed"
    :money_missing(amount) => "{show(amount)} is missing: money that belongs to secured claims has been spent, or more was sent than there ever was"
    :junior_ahead(junior, senior, ahead) => "\"{junior}\" is ahead by {show(ahead)}, and has to give that up while \"{senior}\", whom it stands behind, isn't whole"
  }
}

const largest_total = Money.units(Int.max_value())

// For one claim, its creditor's position in the books and its class's position in the ranking.
pub data Entry { creditor: Size, rank: Size }

pub type Books {
  pub readonly company: Text,
  pub readonly creditors: List<Text>,      // in the order of their first claims, as spelled there
  pub readonly entries: List<Entry>,       // one for each of the estate's claims
  pub readonly holders: List<List<Size>>,  // for each asset, the claims secured on it
  pub readonly mutual: List<Mutual>,       // one for each creditor
  pub readonly rank_count: Size,           // how many classes there are
  pub readonly queue: Queue,
  pub readonly costs: List<Cost>,  // those that fall on the general funds
  pub readonly sent: PerPayee<Amount>,
  pub readonly sent_to_company: Amount,
  pub readonly limit: Limit?,  // if a dividend is declared
}
  claim @mutual.size == @creditors.size and @queue.creditor_count() == @creditors.size
  claim lists_claims(@mutual, @entries) and are_separate(@mutual)
  claim @sent.costs.size == @costs.size and @sent.creditors.size == @creditors.size

// Whether an asset is pledged twice, or a secured creditor stands behind another.
pub fn Books.has_rivals_for_collateral(self) -> Bool {
  claim if result { @could_pass_collateral() }

  @holders.any(
    claims => claims.size > 1 or claims.any(at => @queue.is_junior(@entries[at].creditor))
  )
}

// What proofs know of that, kept apart so that one slip can't change both.
pub spec fn Books.could_pass_collateral(self) -> Bool {
  any claims in @holders {
    claims.size > 1 or any at in claims {
      @entries.get(at) is some(entry) and @queue.is_junior(entry.creditor)
    }
  }
}

pub spec fn are_distinct(names: [Text]) -> Bool {
  opaque
  every j in 0..names.size {
    every i in 0..j { not same_name(names[i], names[j]) }
  }
}

// Whether these are the positions of the claims that an asset lists, in its order.
pub spec fn are_holders_of(asset: Asset, holders: [Size], estate: Estate) -> Bool {
  holders.size == asset.secures.size and every nth, at in holders {
    at < estate.claims.size and same_name(estate.claims[at].id, asset.secures[nth])
  }
}

// Whether each creditor's account lists just its own claims, in order.
pub spec fn lists_claims(accounts: [Mutual], entries: [Entry]) -> Bool {
  opaque
  every creditor, account in accounts {
    account.claims.map(at => Int(at))
      == range_list(0, entries.size).filter(at => entries[at].creditor == creditor)
  }
}

// Whether the queue has all of the estate's agreements, and no others.
pub spec fn is_queue_of(estate: Estate, creditors: [Text], queue: Queue) -> Bool {
  opaque
  every junior, name in creditors {
    every senior, other in creditors {
      queue.has_agreement(junior, senior) == estate.has_agreement(name, other)
    }
  }
}

// Whether each payee has just what was entered as sent to it, and no entry is left out.
pub spec fn are_sent_to(
  estate: Estate,
  costs: [Cost],
  creditors: [Text],
  sent: PerPayee<Amount>,
  to_company: Amount,
) -> Bool {
  sent.costs.size == costs.size
    and sent.creditors.size == creditors.size
    and (every at, cost in costs { sent.costs[at].units == estate.sent_to_cost(cost.name) })
    and (every at, name in creditors { sent.creditors[at].units == estate.sent_to_creditor(name) })
    and to_company.units == estate.sent_to_company()
    and total(sent.costs) + total(sent.creditors) + to_company.units
      == estate.sent.sum(each => each.amount.units)
}

// Whether there's a limit just if a dividend is declared, with its class and its rate.
pub spec fn is_limit_of(estate: Estate, limit: Limit?) -> Bool {
  match (estate.declared, limit) {
    (some(declared), some(its)) => its.rate == declared.cents_on_the_dollar
      and its.rank < estate.ranking.size
      and same_name(estate.ranking[its.rank], declared.class)
    (none, none) => true
    else => false
  }
}

pub fn open(estate: Estate) -> Books {
  claim if succeeds {
    result.entries.size == estate.claims.size and every at, entry in result.entries {
      entry.creditor < result.creditors.size
        and same_name(result.creditors[entry.creditor], estate.claims[at].creditor)
        and entry.rank < estate.ranking.size
        and same_name(estate.ranking[entry.rank], estate.claims[at].class)
    }
  }

  claim if succeeds {
    result.holders.size == estate.assets.size
      and every at, holders in result.holders { are_holders_of(estate.assets[at], holders, estate) }
  }

  claim if succeeds {
    every at, account in result.mutual {
      account.debt.units == estate.debt_of(result.creditors[at])
    }
  }

  claim if succeeds { is_queue_of(estate, result.creditors, result.queue) }
  claim if succeeds { estate.secures_only_ordinary() }
  claim if succeeds { estate.has_general_costs(result.costs) }
  claim if succeeds {
    are_sent_to(estate, result.costs, result.creditors, result.sent, result.sent_to_company)
  }

  claim if succeeds { is_limit_of(estate, result.limit) }

  // So each name has just one position.
  claim if succeeds { are_distinct(result.creditors) }
  claim if succeeds { estate.has_distinct_names() }

  check_total("proceeds", estate.assets.map(asset => asset.proceeds))
  check_total(
    "costs",
    estate.costs.map(cost => cost.amount) + estate.assets.map(asset => asset.sale_costs),
  )
  check_total("claims", estate.claims.map(each => each.amount))
  check_total("debts", estate.debts_to_company.map(debt => debt.amount))
  check_total("sums sent", estate.sent.map(each => each.amount))

  classes = Index.of_unique(:class, estate.ranking.map(name => Text(name)))
  ordinary_rank = classes.position(ordinary) else fail Problem.no_ordinary_class
  _ = Index.of_unique(:asset, estate.assets.map(asset => Text(asset.name)))
  ids = Index.of_unique(:claim, estate.claims.map(each => Text(each.id)))

  var creditors = Index {}, entries = List<Entry>()
  for at, each in estate.claims {
    invariant entries.size == at and every i, entry in entries {
      entry.creditor < creditors.names.size
        and same_name(creditors.names[entry.creditor], estate.claims[i].creditor)
        and entry.rank < estate.ranking.size
        and same_name(estate.ranking[entry.rank], estate.claims[i].class)
    }

    rank = classes.find(:class, each.class)
    entries.push(Entry { creditor: creditors.add(each.creditor), rank })
  }

  holders = estate.assets.map(asset => holders_of(asset, ids))
  for done, claims in holders {
    invariant every i in 0..done {
      every at in holders[i] { at < entries.size and entries[at].rank == ordinary_rank }
    }

    if claims.first_where(at => entries[at].rank != ordinary_rank) is some(at) {
      fail Problem.secured_in_other_class(estate.claims[at].id)
    }
  }

  prove classes.has_at(ordinary_rank, ordinary)
  prove every i, asset in estate.assets {
    every nth, id in asset.secures {
      every at, each in estate.claims {
        if same_name(each.id, id) { holders[i][nth] == at and same_name(each.class, ordinary) }
      }
    }
  }

  mutual = mutual_accounts(estate, creditors, entries)
  queue = queue_of(estate, creditors)
  costs = estate.general_costs()
  (sent, sent_to_company) = sent_by_payee(estate, costs, creditors)
  var limit: Limit? = none
  if estate.declared is some(declared) {
    limit = Limit { rank: classes.find(:class, declared.class), rate: declared.cents_on_the_dollar }
  }

  Books {
    company: estate.company,
    creditors: creditors.names,
    entries,
    holders,
    mutual,
    rank_count: estate.ranking.size,
    queue,
    costs,
    sent,
    sent_to_company,
    limit,
  }
}

// What each asset offers the claims that are secured on it.
pub fn securities(estate: Estate, opened: Books) -> List<Security> {
  proved require opened.holders.size == estate.assets.size
  claim result.size == estate.assets.size and every at, asset in estate.assets {
    result[at].holders == opened.holders[at]
      and result[at].fund.units == asset.proceeds.units - sale_costs_paid(asset).units
  }

  claim result.sum(security => security.fund.units)
    == estate.assets.sum(asset => asset.proceeds.units)
      - estate.assets.sum(asset => sale_costs_paid(asset).units)

  List.filled_by(estate.assets.size, at => Security {
    fund: estate.assets[at].proceeds - sale_costs_paid(estate.assets[at]),
    holders: opened.holders[at],
  })
}

// Adds up what was sent to each cost, to each creditor, and to the company.
fn sent_by_payee(estate: Estate, costs: [Cost], creditors: Index) -> (PerPayee<Amount>, Amount) {
  claim if succeeds {
    are_sent_to(estate, costs, creditors.names, result.0, result.1)
  }

  named = cost_positions(costs)
  var to_costs = List.filled(costs.size, Amount(0))
  var to_creditors = List.filled(creditors.names.size, Amount(0))
  var to_company: Amount = 0
  for entry, each in estate.sent {
    invariant to_costs.size == costs.size and to_creditors.size == creditors.names.size
    invariant every at, cost in costs {
      to_costs[at].units
        == estate.sent[..entry].sum(one => amount_for(cost.name, one.cost, one.amount))
    }

    invariant every at, name in creditors.names {
      to_creditors[at].units
        == estate.sent[..entry].sum(one => amount_for(name, one.creditor, one.amount))
    }

    invariant to_company.units
      == estate.sent[..entry].sum(one => amount_for(estate.company, one.company, one.amount))
    invariant total(to_costs) + total(to_creditors) + to_company.units
      == estate.sent[..entry].sum(one => one.amount.units)

    match (each.cost, each.creditor, each.company) {
      (some(name), none, none) => {
        position = named.get(name_key(name)) else fail Problem.unknown(:cost, name)
        at = position else fail Problem.several_costs(name)
        to_costs[at] += each.amount
      }
      (none, some(name), none) => to_creditors[creditors.find(:creditor, name)] += each.amount
      (none, none, some(name)) => {
        if name_key(name) != name_key(estate.company) { fail Problem.unknown(:company, name) }
        to_company += each.amount
      }
      else => fail Problem.not_one_payee(entry)
    }
  }

  (PerPayee { costs: to_costs, creditors: to_creditors }, to_company)
}

// By the key of each name, its cost's position, or none if several costs have that name.
fn cost_positions(costs: [Cost]) -> Map<Text, Size?> {
  claim are_positions(result, costs, costs.size)

  var positions = Map<Text, Size?>()
  for at, cost in costs {
    invariant are_positions(positions, costs, at)

    key = name_key(cost.name)
    positions[key] = if positions.has(key) { none } else { some(at) }
  }

  positions
}

spec fn are_positions(positions: Map<Text, Size?>, costs: [Cost], count: Int) -> Bool {
  count <= costs.size
    and (every key, position in positions {
      if position is some(at) { at < count and key_of(costs[at].name) == key }
    })
    and every at in 0..count {
      key_of(costs[at].name) is some(key)
        and positions.get(key) is some(position)
        and (position is none or position == at)
    }
}

fn queue_of(estate: Estate, creditors: Index) -> Queue {
  claim if succeeds { result.creditor_count() == creditors.names.size }
  claim if succeeds { is_queue_of(estate, creditors.names, result) }

  pairs = estate.agreements.map(agreement => Pair {
    junior: creditors.find(:creditor, agreement.creditor),
    senior: creditors.find(:creditor, agreement.stands_behind),
  })

  prove every at, agreement in estate.agreements {
    creditors.has_at(pairs[at].junior, agreement.creditor)
      and creditors.has_at(pairs[at].senior, agreement.stands_behind)
  }

  prove every junior, name in creditors.names {
    every senior, other in creditors.names {
      estate.has_agreement(name, other)
        == any pair in pairs { pair.junior == junior and pair.senior == senior }
    }
  }

  Queue.new(creditors.names.size, pairs) catch circle {
    fail Problem.circular_agreements(circle.creditors.map(at => creditors.names[at]))
  }
}

fn holders_of(asset: Asset, ids: Index) -> List<Size> {
  claim if succeeds { ids.has_all_at(result, asset.secures) }

  var holders = Set<Size>()
  for count, id in asset.secures {
    invariant holders.size == count
      and every nth, at in holders.keys() { ids.has_at(at, asset.secures[nth]) }

    if not holders.add(ids.find(:claim, id)) {
      fail Problem.pledged_to_one_claim_twice(asset.name, id)
    }
  }

  holders.keys()
}

fn mutual_accounts(estate: Estate, creditors: Index, entries: [Entry]) -> List<Mutual> {
  claim if succeeds {
    result.size == creditors.names.size
      and every at, account in result { account.debt.units == estate.debt_of(creditors.names[at]) }
  }

  claim if succeeds { lists_claims(result, entries) }
  claim if succeeds { are_separate(result) }

  var accounts = creditors.names.map(_ => Mutual { debt: 0, claims: [] })
  for at, entry in entries {
    invariant every creditor, account in accounts {
      account.claims.map(i => Int(i))
        == range_list(0, at).filter(i => entries[i].creditor == creditor)
    }

    invariant every account in accounts {
      account.debt == 0 and every i in account.claims { i < at }
    }

    invariant are_separate(accounts)

    accounts[entry.creditor].claims.push(at)
  }

  spec listed = accounts
  for done, debt in estate.debts_to_company {
    invariant accounts.size == listed.size
    invariant every at, account in accounts { account.claims == listed[at].claims }
    invariant every at, account in accounts {
      account.debt.units
        == estate.debts_to_company[..done].sum(
          each => if same_name(creditors.names[at], each.creditor) { each.amount.units } else { 0 }
        )
    }

    accounts[creditors.find(:creditor, debt.creditor)].debt += debt.amount
  }

  accounts
}

// Every sum in a distribution is part of one of the totals that are checked here.
fn check_total(what: Str, amounts: [Amount]) {
  var total: Money = 0
  for amount in amounts {
    total = total.checked_add(amount) else fail Problem.total_too_large(what)
  }
}

// Numbers names as they're added. They're compared by their keys, so that a slip in typing or
// pasting doesn't split one creditor in two.
type Index { names: List<Text> = [], positions: Map<Text, Size> = Map() }
  claim every key, at in @positions { at < @names.size and key_of(@names[at]) == key }
  claim every at, name in @names { key_of(name) is some(key) and @positions.get(key) == at }

spec fn Index.has_at(self, at: Int, name: Str) -> Bool {
  0 <= at < @names.size and same_name(@names[at], name)
}

spec fn Index.has_all_at(self, positions: [Size], names: [Name]) -> Bool {
  positions.size == names.size and every nth, at in positions { @has_at(at, names[nth]) }
}

fn Index.of_unique(kind: Kind, names: [Text]) -> Index {
  claim if succeeds { result.names == names and are_distinct(names) }

  var index = Index {}
  for at, name in names {
    if index.add(name) != at { fail Problem.listed_twice(kind, name) }
  }

  index
}

// Returns the name's position, which is a new one unless the name is already there.
fn Index.add(edit self, name: Str) -> Size {
  claim @has_at(result, name)
  claim (old @names).is_prefix_of(@names)
  claim if result < old @names.size {
    @names == old @names
  } else {
    @names.size == old @names.size + 1 and @names[result] == name
  }

  position = @positions.get_or_insert(name_key(name), @names.size)
  if position == @names.size { @names.push(name) }
  position
}

fn Index.position(self, name: Str) -> Size? { @positions.get(name_key(name)) }

fn Index.find(self, kind: Kind, name: Str) -> Size {
  claim if succeeds { @has_at(result, name) }

  @position(name) else fail Problem.unknown(kind, name)
}
