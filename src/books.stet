// Checks an estate, and replaces its names with positions, so that the later steps can't fail.
import unicode
import ./estate { Asset, Estate, ordinary }
import ./money { Amount, Money }
import ./set_off { Mutual }
import ./subordination { Pair, Queue }

pub type Kind = class | asset | claim | creditor

// Why an estate can't be distributed.
pub type Problem =
  | listed_twice(Kind, Text)
  | unknown(Kind, Text)
  | no_ordinary_class
  | pledged_to_one_claim_twice(asset: Text, id: Text)
  | secured_in_other_class(id: Text)
  | circular_agreements(creditors: List<Text>)
  | total_too_large(Text)

pub fn Problem.message(self) -> Text {
  match self {
    :listed_twice(kind, name) => "the {kind.name} \"{name}\" is listed twice"
    :unknown(kind, name) => "there's no {kind.name} named \"{name}\""
    :no_ordinary_class => "the ranking has to include the class \"{ordinary}\""
    :pledged_to_one_claim_twice(asset, id) => "the asset \"{asset}\" lists the claim \"{id}\" twice"
    :secured_in_other_class(id) => "the claim \"{id}\" is secured, so its shortfall is {ordinary} and it can't have another class"
    :circular_agreements(creditors) =>
      "the agreements go in a circle: {(creditors + [creditors[0]]).join(" stands behind ")}"
    :total_too_large(what) => "the {what} add up to more than {largest_total.text().with_commas()}"
  }
}

const largest_total = Money.units(Int.max_value())

// For one claim, its creditor's position in the books and its class's position in the ranking.
pub data Entry { creditor: Size, rank: Size }

pub data Books {
  creditors: List<Text>,      // in the order of their first claims, and as those spell them
  entries: List<Entry>,       // one for each of the estate's claims
  holders: List<List<Size>>,  // for each asset, the claims secured on it
  mutual: List<Mutual>,       // one for each creditor
  queue: Queue,
}

pub fn open(estate: Estate) -> Books {
  claim if succeeds { result.entries.size == estate.claims.size }

  check_total("proceeds", estate.assets.map(asset => asset.proceeds))
  check_total(
    "costs",
    estate.costs.map(cost => cost.amount) + estate.assets.map(asset => asset.sale_costs),
  )
  check_total("claims", estate.claims.map(each => each.amount))
  check_total("debts", estate.debts_to_company.map(debt => debt.amount))

  classes = Index.of_unique(:class, estate.ranking.map(name => Text(name)))
  ordinary_rank = classes.position(ordinary) else fail Problem.no_ordinary_class
  _ = Index.of_unique(:asset, estate.assets.map(asset => Text(asset.name)))
  ids = Index.of_unique(:claim, estate.claims.map(each => Text(each.id)))

  var creditors = Index {}, entries = List<Entry>()
  for each in estate.claims {
    rank = classes.find(:class, each.class)
    entries.push(Entry { creditor: creditors.add(each.creditor), rank })
  }

  holders = estate.assets.map(asset => holders_of(asset, ids))
  for claims in holders {
    if claims.first_where(at => entries[at].rank != ordinary_rank) is some(at) {
      fail Problem.secured_in_other_class(estate.claims[at].id)
    }
  }

  mutual = mutual_accounts(estate, creditors, entries)
  queue = queue_of(estate, creditors)
  Books { creditors: creditors.names, entries, holders, mutual, queue }
}

fn queue_of(estate: Estate, creditors: Index) -> Queue {
  pairs = estate.agreements.map(agreement => Pair {
    junior: creditors.find(:creditor, agreement.creditor),
    senior: creditors.find(:creditor, agreement.stands_behind),
  })

  Queue.new(creditors.names.size, pairs) catch circle {
    fail Problem.circular_agreements(circle.creditors.map(at => creditors.names[at]))
  }
}

fn holders_of(asset: Asset, ids: Index) -> List<Size> {
  var holders = Set<Size>()
  for id in asset.secures {
    if not holders.add(ids.find(:claim, id)) {
      fail Problem.pledged_to_one_claim_twice(asset.name, id)
    }
  }

  holders.keys()
}

fn mutual_accounts(estate: Estate, creditors: Index, entries: [Entry]) -> List<Mutual> {
  var accounts = creditors.names.map(_ => Mutual { debt: 0, claims: [] })
  for at, entry in entries { accounts[entry.creditor].claims.push(at) }
  for debt in estate.debts_to_company {
    accounts[creditors.find(:creditor, debt.creditor)].debt += debt.amount
  }

  accounts
}

// Every sum in a distribution is part of one of the totals that are checked here.
fn check_total(what: Str, amounts: [Amount]) {
  var total: Money = 0
  for amount in amounts {
    total = total.checked_add(amount) else fail Problem.total_too_large(what)
  }
}

// Numbers names as they're added. Case and the spaces around a name don't count, so that a slip in
// typing doesn't split one creditor in two.
type Index { names: List<Text> = [], positions: Map<Text, Size> = Map() }

fn Index.of_unique(kind: Kind, names: [Text]) -> Index {
  var index = Index {}
  for at, name in names {
    if index.add(name) != at { fail Problem.listed_twice(kind, name) }
  }

  index
}

// Returns the name's position, which is a new one unless the name is already there.
fn Index.add(edit self, name: Str) -> Size {
  position = @positions.get_or_insert(unicode.name_key(name), @names.size)
  if position == @names.size { @names.push(name) }
  position
}

fn Index.position(self, name: Str) -> Size? { @positions.get(unicode.name_key(name)) }

fn Index.find(self, kind: Kind, name: Str) -> Size {
  @position(name) else fail Problem.unknown(kind, name)
}
