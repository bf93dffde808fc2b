import ./estate { Agreement, Asset, Claim, Debt, Name, Sent }

fn claim_of(id: Str, creditor: Str, class: Str = "ordinary") -> Claim {
  Claim { id, creditor, amount: 10, class }
}

test "claims get their class's rank and their creditor's position" {
  books = open(Estate {
    company: "Co",
    ranking: ["wages", "Ordinary"],
    claims: [claim_of("1", "Acme"), claim_of("2", "Ann", "WAGES"), claim_of("3", " ACME ")],
  })

  expect books.creditors == ["Acme", "Ann"]
  expect books.entries.map(entry => (entry.creditor, entry.rank)) == [(0, 1), (1, 0), (0, 1)]
}

test "the ranking has the ordinary class, and every class that a claim names" {
  expect open(Estate { company: "Co", ranking: ["wages"] }) fails :no_ordinary_class
  expect open(Estate { company: "Co", claims: [claim_of("1", "Ann", "wages")] }) fails :unknown(
    :class,
    "wages",
  )
}

test "nothing is listed twice" {
  van = Asset { name: "van", proceeds: 1 }
  expect open(Estate { company: "Co", assets: [van, van] }) fails :listed_twice(:asset, "van")
  expect open(Estate { company: "Co", ranking: ["ordinary", "Ordinary"] }) fails :listed_twice(
    :class,
    "Ordinary",
  )
  expect open(Estate {
    company: "Co",
    claims: [claim_of("1", "Ann"), claim_of("1", "Bo")],
  }) fails :listed_twice(:claim, "1")
}

test "ids that differ only in the kind of space are duplicates" {
  claims: List<Claim> = [claim_of("inv 7", "Ann"), claim_of("inv\u{a0}7", "Bo")]
  expect open(Estate { company: "Co", claims }) fails :listed_twice(:claim, "inv\u{a0}7")
}

fn are_one_asset(a: Str, b: Str) -> Bool {
  assets = [a, b].map(name => Asset { name, proceeds: 1 })
  _ = open(Estate { company: "Co", assets }) catch :listed_twice(_, _) { return true }
  false
}

test are_one_asset {
  "my van", "MY\u{3000} van"         => true
  "van", "v\u{ad}an"                 => true
  "caf\u{e9}", "cafe\u{2060}\u{301}" => true
  "my van", "myvan"                  => false
  "my van", "my\u{200b}van"          => false
  "van", "v\u{200d}an"               => false
  "van", "v\u{430}n"                 => false
}

test "white space that's a control character or a line break is still refused" {
  expect Name.of("my{each("\t", "\n", "\r", "\u{b}", "\u{85}", "\u{2028}")}van") is none
}

test "a debt to the company has to be a creditor's" {
  debts_to_company: List<Debt> = [Debt { creditor: "Anne", amount: 1 }]
  expect open(Estate {
    company: "Co",
    claims: [claim_of("1", "Ann")],
    debts_to_company,
  }) fails :unknown(:creditor, "Anne")
}

fn with_van(take secures: List<Name>) -> Estate {
  Estate {
    company: "Co",
    ranking: ["wages", "ordinary"],
    assets: [Asset { name: "van", proceeds: 1, secures }],
    claims: [claim_of("a", "Bank"), claim_of("b", "Bank"), claim_of("c", "Ann", "wages")],
  }
}

test "an asset secures known claims, once each, whose shortfalls can be ordinary" {
  expect open(with_van(["b", "a"])).holders == [[1, 0]]
  expect open(with_van(["d"])) fails :unknown(:claim, "d")
  expect open(with_van(["a", "b", "A"])) fails :pledged_to_one_claim_twice("van", "A")
  expect open(with_van(["c"])) fails :secured_in_other_class("c")
}

fn with_agreements(pairs: [(Str, Str)]) -> Estate {
  Estate {
    company: "Co",
    claims: ["Ann", "Bo", "Cy"].map(name => claim_of(name, name)),
    agreements: pairs.map(((creditor, stands_behind)) => Agreement { creditor, stands_behind }),
  }
}

test "agreements are between creditors, and don't go in a circle" {
  expect open(with_agreements([("Ann", "Bob")])) fails :unknown(:creditor, "Bob")
  expect open(with_agreements([("Anne", "Bo")])) fails :unknown(:creditor, "Anne")

  var message = ""
  _ = open(with_agreements([("Ann", "Bo"), ("Bo", "Cy"), ("Cy", "Ann")])) catch problem {
    message = problem.message()
  }

  expect message
    == "the agreements go in a circle: Ann stands behind Bo stands behind Cy stands behind Ann"
}

test "a total that can't be counted is refused" {
  huge: Amount = 50_000_000_000_000_000
  assets: List<Asset> = [Asset { name: "a", proceeds: huge }, Asset { name: "b", proceeds: huge }]
  expect open(Estate { company: "Co", assets }) fails :total_too_large("proceeds")

  cost = Cost { name: "fee", amount: huge }
  expect open(Estate { company: "Co", costs: [cost, cost] }) fails :total_too_large("costs")

  debt = Debt { creditor: "Ann", amount: huge }
  expect open(Estate { company: "Co", debts_to_company: [debt, debt] }) fails :total_too_large(
    "debts"
  )

  claims = ["1", "2"].map(id => Claim { id, creditor: "Ann", amount: huge })
  expect open(Estate { company: "Co", claims }) fails :total_too_large("claims")

  sent = Sent { cost: "fee", amount: huge }
  expect open(with_sent([sent, sent])) fails :total_too_large("sums sent")
}

fn with_sent(take sent: List<Sent>) -> Estate {
  Estate {
    company: "Co",
    assets: [
      Asset { name: "scrap", proceeds: 1, sale_costs: 9 },
      Asset { name: "van", proceeds: 1 },
    ],
    costs: ["rent", "fee", "Rent", "Bo"].map(name => Cost { name, amount: 10 }),
    claims: [claim_of("1", "Ann"), claim_of("2", "Bo")],
    sent,
  }
}

test "what was sent adds up for each payee, named as in the report" {
  books = open(with_sent([
    Sent { creditor: "Bo", amount: 1 },
    Sent { cost: "Bo", amount: 2 },
    Sent { cost: "loss on  selling Scrap", amount: 3 },
    Sent { creditor: " BO", amount: 4 },
    Sent { cost: "bo", amount: 5 },
    Sent { company: "Co", amount: 6 },
    Sent { company: " CO", amount: 7 },
  ]))

  expect books.sent.costs == [0, 0, 0, 7, 3] and books.sent.creditors == [0, 5]
  expect books.sent_to_company == 13
}

test "each sum that was sent names just one payee" {
  good = Sent { creditor: "Ann", amount: 1 }
  expect open(with_sent([good, Sent { amount: 1 }])) fails :not_one_payee(1)
  expect open(with_sent([Sent { ..good, cost: "fee" }])) fails :not_one_payee(0)
  expect open(with_sent([Sent { cost: "fee", company: "Co", amount: 1 }])) fails :not_one_payee(0)
  expect open(with_sent([Sent { company: "Ann", amount: 0 }])) fails :unknown(:company, "Ann")
  expect open(with_sent([Sent { creditor: "fee", amount: 1 }])) fails :unknown(:creditor, "fee")
  expect open(with_sent([Sent { cost: "Ann", amount: 1 }])) fails :unknown(:cost, "Ann")
  expect open(with_sent([Sent { cost: "RENT", amount: 0 }])) fails :several_costs("RENT")

  no_loss = "Loss on selling van"
  expect open(with_sent([Sent { cost: no_loss, amount: 1 }])) fails :unknown(:cost, no_loss)
}
