import ./estate { Agreement, Asset, Claim, Cost, Debt }
import ./helpers { behind, cash, owed_to, payments_in, reserves_in, sent_to }
import ./output { CentsOnTheDollar }
import ./reserves { Allotment }
import ./subordination { Handover }

fn Distribution.rates(self) -> List<CentsOnTheDollar?> {
  @classes.map(class => class.cents_on_the_dollar)
}

test "costs come first, and then each class in turn" {
  found = distribute(Estate {
    company: "Co",
    ranking: ["wages", "tax", "ordinary", "deferred"],
    assets: [cash(350)],
    costs: [Cost { name: "fee", amount: 50 }],
    claims: [
      owed_to("Acme", 200),
      owed_to("Ann", 100, "wages"),
      owed_to("Bolt", 100),
      owed_to("Owner", 10, "deferred"),
    ],
  })

  expect found.costs == [CostLine { name: "fee", amount: 50, paid: 50 }]
  expect payments_in(found) == [50, 133.33, 100, 66.67, 0]
  expect found.rates() == [some(100), none, some(66.66), some(0)]
  expect found.surplus == 0
}

test "costs that exceed the funds share them" {
  found = distribute(Estate {
    company: "Co",
    assets: [cash(30)],
    costs: [Cost { name: "fee", amount: 40 }, Cost { name: "rent", amount: 20 }],
    claims: [owed_to("Acme", 200)],
  })

  expect payments_in(found) == [20, 10, 0]
}

test "a creditor gets one payment, and a surplus goes back to the company" {
  claims: List<Claim> = [owed_to("Acme", 20), Claim { id: "2", creditor: "acme", amount: 5 }]
  found = distribute(Estate { company: "Co", assets: [cash(30)], claims })
  expect payments_in(found) == [25]
  expect found.surplus == 5
}

test "an empty estate distributes nothing" {
  found = distribute(Estate { company: "Co" })
  expect found.proceeds == 0 and found.surplus == 0 and found.rates() == [none]
}

test "a mutual debt is offset in full, and only the balance shares in the dividend" {
  found = distribute(Estate {
    company: "Co",
    assets: [cash(80)],
    claims: [owed_to("Acme", 100), owed_to("Bolt", 100)],
    debts_to_company: [
      Debt { creditor: "Acme", amount: 30 },
      Debt { creditor: "acme", amount: 10 },
    ],
  })

  expect found.creditors[0].set_off == 40 and found.creditors[0].still_owes == 0
  expect payments_in(found) == [30, 50]
  expect found.rates() == [some(50)]
}

test "a debt is spread over its creditor's claims in proportion" {
  found = distribute(Estate {
    company: "Co",
    ranking: ["tax", "ordinary"],
    claims: [
      owed_to("State", 30, "tax"),
      owed_to("Acme", 5),
      Claim { id: "fine", creditor: "State", amount: 10 },
    ],
    debts_to_company: [Debt { creditor: "State", amount: 20 }],
  })

  expect found.claims.map(line => line.set_off) == [15, 0, 5]
}

test "a creditor who owes more than it's owed gets nothing, and still owes the rest" {
  found = distribute(Estate {
    company: "Co",
    assets: [cash(80)],
    claims: [owed_to("Acme", 100), owed_to("Bolt", 100)],
    debts_to_company: [Debt { creditor: "Acme", amount: 130 }],
  })

  expect payments_in(found) == [0, 80]
  expect found.creditors[0].still_owes == 30
}

test "a secured claim's shortfall joins the ordinary class, behind the preferred" {
  found = distribute(Estate {
    company: "Co",
    ranking: ["wages", "ordinary"],
    assets: [Asset { name: "van", proceeds: 70, sale_costs: 10, secures: ["Bank"] }, cash(60)],
    claims: [owed_to("Bank", 100), owed_to("Ann", 10, "wages"), owed_to("Acme", 60)],
  })

  expect payments_in(found) == [80, 10, 30]
  expect found.secured.cents_on_the_dollar == some(60)
  expect found.classes[1].owed == 100 and found.rates() == [some(100), some(50)]
}

test "a debt is offset before collateral is used, and what's spare joins the general funds" {
  found = distribute(Estate {
    company: "Co",
    assets: [Asset { name: "van", proceeds: 100, secures: ["Bank"] }],
    claims: [owed_to("Bank", 100), owed_to("Acme", 60)],
    debts_to_company: [Debt { creditor: "Bank", amount: 30 }],
  })

  expect payments_in(found) == [70, 30]
}

test "general costs don't touch collateral, and a loss on a sale is one of them" {
  found = distribute(Estate {
    company: "Co",
    assets: [
      Asset { name: "van", proceeds: 50, secures: ["Bank"] },
      Asset { name: "scrap", proceeds: 5, sale_costs: 15, secures: ["Bank"] },
      cash(20),
    ],
    costs: [Cost { name: "fee", amount: 30 }],
    claims: [owed_to("Bank", 100)],
  })

  expect payments_in(found) == [15, 5, 50]
  expect found.assets[1].sale_costs == 5
  expect found.costs[1] == CostLine { name: "Loss on selling scrap", amount: 10, paid: 5 }
}

test "a disputed amount's dividend is reserved, and the rest of the claim is paid" {
  found = distribute(Estate {
    company: "Co",
    assets: [cash(150)],
    claims: [
      owed_to("Acme", 100),
      Claim { ..owed_to("Bolt", 100), disputed: 40 },
      Claim { ..owed_to("Cog", 100), disputed: 100 },
    ],
  })

  expect payments_in(found) == [50, 30, 0] and reserves_in(found) == [0, 20, 50]
  expect found.rates() == [some(50)]
}

test "a partly disputed claim is paid its class's rate, even where it's sure of more" {
  claims: List<Claim> = [Claim { ..owed_to("Acme", 1_000), disputed: 500 }]
  found = distribute(Estate { company: "Co", assets: [cash(100)], claims })
  expect payments_in(found) == [50] and reserves_in(found) == [50]
}

test "a disputed preferred claim is reserved for in full before the next class is paid" {
  found = distribute(Estate {
    company: "Co",
    ranking: ["tax", "ordinary"],
    assets: [cash(120)],
    claims: [Claim { ..owed_to("State", 100, "tax"), disputed: 100 }, owed_to("Acme", 100)],
  })

  expect payments_in(found) == [0, 20] and reserves_in(found) == [100, 0]
}

test "a disputed first pledge keeps its place, and its undisputed part is paid first" {
  found = distribute(Estate {
    company: "Co",
    assets: [Asset { name: "van", proceeds: 70, secures: ["Bank", "Lender"] }, cash(40)],
    claims: [Claim { ..owed_to("Bank", 100), disputed: 40 }, owed_to("Lender", 50)],
  })

  expect found.claims[0].collateral == Allotment { paid: 60, reserved: 10 }
  expect payments_in(found) == [60, 25] and reserves_in(found) == [25, 0]
}

test "nothing is paid on a claim that set-off would cancel if a dispute failed" {
  found = distribute(Estate {
    company: "Co",
    ranking: ["tax", "ordinary"],
    assets: [cash(60)],
    claims: [
      owed_to("State", 100, "tax"),
      Claim { id: "fine", creditor: "State", amount: 100, disputed: 100 },
    ],
    debts_to_company: [Debt { creditor: "State", amount: 100 }],
  })

  expect payments_in(found) == [0] and reserves_in(found) == [60]
}

test "a junior's dividend goes to its senior, and the class's rate doesn't change" {
  found = distribute(Estate {
    company: "Co",
    assets: [cash(180)],
    claims: [owed_to("Bank", 100), owed_to("Owner", 100), owed_to("Acme", 100)],
    agreements: [behind("Owner", "Bank")],
  })

  expect payments_in(found) == [100, 20, 60] and found.rates() == [some(60)]
  expect found.handovers == [Handover { junior: 1, senior: 0, amount: 40 }]
}

test "a junior hands over what its collateral brings" {
  found = distribute(Estate {
    company: "Co",
    assets: [Asset { name: "van", proceeds: 50, secures: ["Owner"] }],
    claims: [owed_to("Bank", 30), owed_to("Owner", 100)],
    agreements: [behind("Owner", "Bank")],
  })

  expect payments_in(found) == [30, 20]
}

test "what's handed to a disputed senior is reserved" {
  found = distribute(Estate {
    company: "Co",
    assets: [cash(120)],
    claims: [Claim { ..owed_to("Bank", 100), disputed: 100 }, owed_to("Owner", 100)],
    agreements: [behind("Owner", "Bank")],
  })

  expect payments_in(found) == [0, 20] and reserves_in(found) == [100, 0]
}

test "what a disputed junior hands over is reserved" {
  found = distribute(Estate {
    company: "Co",
    assets: [cash(120)],
    claims: [owed_to("Bank", 100), Claim { ..owed_to("Owner", 100), disputed: 100 }],
    agreements: [behind("Owner", "Bank")],
  })

  expect payments_in(found) == [60, 0] and reserves_in(found) == [40, 20]
}

test "a junior isn't paid what it would have to hand over if another junior's claim failed" {
  found = distribute(Estate {
    company: "Co",
    assets: [cash(180)],
    claims: [
      owed_to("Bank", 100),
      Claim { ..owed_to("Owner", 100), disputed: 100 },
      owed_to("Aunt", 100),
    ],
    agreements: [behind("Owner", "Bank"), behind("Aunt", "Bank")],
  })

  expect payments_in(found) == [100, 0, 20] and reserves_in(found) == [0, 40, 20]
}

// A random search found this. With both disputes upheld or both rejected, E's collateral covers at
// least 829.60. With just one rejected it covers less.
test "money from marshalling waits while a dispute could send it to another claim" {
  var entered = Estate {
    company: "Co",
    assets: [
      Asset { name: "0", proceeds: 29.06, secures: ["C", "E"] },
      Asset { name: "1", proceeds: 261.81, secures: ["C", "F", "A"] },
      Asset { name: "2", proceeds: 552.32, secures: ["C", "A", "D"] },
      Asset { name: "3", proceeds: 573.46, secures: ["E", "D", "B"] },
      Asset { name: "4", proceeds: 791.16, secures: ["F", "A", "E"] },
    ],
    claims: [
      Claim { ..owed_to("A", 582.38), disputed: 582.38 },
      owed_to("B", 64.96),
      Claim { ..owed_to("C", 100), disputed: 100 },
      owed_to("D", 511.42),
      owed_to("E", 888.63),
      owed_to("F", 613.62),
    ],
  }

  now = distribute(entered).creditors[4]
  entered.claims[0] = owed_to("A", 582.38)
  entered.claims[2] = owed_to("C", 0)
  in_the_end = distribute(entered).creditors[4]
  expect now.paid + now.reserved == 829.60 and in_the_end.paid == 790.76
  expect now.paid <= in_the_end.paid
}

test "money from marshalling is paid if no other claim could compete for it" {
  found = distribute(Estate {
    company: "Co",
    assets: [
      Asset { name: "shop", proceeds: 100, secures: ["Bank", "Lender"] },
      Asset { name: "van", proceeds: 50, secures: ["Bank"] },
    ],
    claims: [Claim { ..owed_to("Bank", 90), disputed: 10 }, owed_to("Lender", 100)],
  })

  expect payments_in(found) == [80, 60] and reserves_in(found) == [10, 0]
}

// A random search found a larger case of this. Owner has to make up what Aunt hands to Bank.
test "a junior isn't paid what it would owe if its own dispute failed and its senior's didn't" {
  var entered = Estate {
    company: "Co",
    assets: [cash(1760)],
    claims: [
      owed_to("Bank", 1000),
      Claim { ..owed_to("Aunt", 200), disputed: 200 },
      Claim { ..owed_to("Owner", 500), disputed: 20 },
      owed_to("Uncle", 500),
    ],
    agreements: [behind("Aunt", "Bank"), behind("Owner", "Aunt"), behind("Uncle", "Bank")],
  }

  now = distribute(entered).creditors[2]
  entered.claims[1] = owed_to("Aunt", 200)
  entered.claims[2] = owed_to("Owner", 480)
  expect 0 < now.paid <= distribute(entered).creditors[2].paid
}

// Each recovers 80, so Bank needs 20. The van is there so that Owner and Aunt aren't alike.
test "juniors in a pool aren't each held to the whole of their senior's need" {
  var entered = Estate {
    company: "Co",
    assets: [cash(320), Asset { name: "van", proceeds: 0, secures: ["Owner"] }],
    claims: ["Bank", "Owner", "Aunt", "Acme"].map(name => owed_to(name, 100)),
    agreements: [behind("Owner", "Bank"), behind("Aunt", "Bank")],
  }

  entered.claims[3].disputed = 100
  expect payments_in(distribute(entered)) == [100, 70, 70, 0]

  entered.claims[1].disputed = 50
  expect payments_in(distribute(entered)) == [100, 33.33, 66.66, 0]
}

test "an outsider's dispute doesn't hold up a junior's money for its two seniors" {
  found = distribute(Estate {
    company: "Co",
    assets: [cash(200)],
    claims: [
      owed_to("Bank", 100),
      owed_to("Fund", 100),
      owed_to("Owner", 100),
      Claim { ..owed_to("Acme", 100), disputed: 100 },
    ],
    agreements: [behind("Owner", "Bank"), behind("Owner", "Fund")],
  })

  expect payments_in(found) == [75, 75, 0, 0] and reserves_in(found) == [0, 0, 0, 50]
}

test "an outsider's dispute doesn't hold up a chain of agreements" {
  found = distribute(Estate {
    company: "Co",
    assets: [cash(200)],
    claims: [
      owed_to("Bank", 100),
      owed_to("Fund", 100),
      owed_to("Owner", 100),
      Claim { ..owed_to("Acme", 100), disputed: 100 },
    ],
    agreements: [behind("Owner", "Fund"), behind("Fund", "Bank")],
  })

  expect payments_in(found) == [100, 50, 0, 0] and reserves_in(found) == [0, 0, 0, 50]
}

// Director stands behind two creditors and Parent behind one of them, so they aren't one pool.
fn overlapping_agreements() -> Estate {
  Estate {
    company: "Co",
    assets: [cash(100_000)],
    claims: [
      owed_to("Bank", 200_000),
      owed_to("Supplier", 100_000),
      owed_to("Director", 60_000),
      owed_to("Parent", 36_000),
      owed_to("Landlord", 4_000),
    ],
    agreements: [
      behind("Director", "Bank"),
      behind("Director", "Supplier"),
      behind("Parent", "Bank"),
    ],
  }
}

test "an outsider's dispute doesn't hold up seniors who share only some of their juniors" {
  var entered = overlapping_agreements()
  entered.claims[4].disputed = 100
  now = distribute(entered)
  expect payments_in(now) == [69_000, 30_000, 0, 0, 975] and reserves_in(now) == [0, 0, 0, 0, 25]

  entered.claims[4] = owed_to("Landlord", 3_900)
  lost = distribute(entered)
  expect payments_in(lost) == [69_017.25, 30_007.50, 0, 0, 975.25]
  expect reserves_in(lost) == [0, 0, 0, 0, 0]
}

test "a disputed junior holds up only what it would hand over" {
  var entered = overlapping_agreements()
  entered.claims[2].disputed = 60_000
  found = distribute(entered)
  expect payments_in(found) == [59_000, 25_000, 0, 0, 1_000]
  expect reserves_in(found) == [10_000, 5_000, 0, 0, 0]
}

test "a disputed senior doesn't hold up another senior's share of their junior" {
  var entered = overlapping_agreements()
  entered.claims[1].disputed = 100_000
  found = distribute(entered)
  expect payments_in(found) == [69_000, 0, 0, 0, 1_000]
    and reserves_in(found) == [0, 30_000, 0, 0, 0]
}

test "a partly disputed senior shares its junior's money by what the two seniors are short of" {
  found = distribute(Estate {
    company: "Co",
    assets: [cash(200)],
    claims: [
      Claim { ..owed_to("Bank", 200), disputed: 100 },
      owed_to("Fund", 100),
      owed_to("Owner", 100),
    ],
    agreements: [behind("Owner", "Bank"), behind("Owner", "Fund")],
  })

  expect payments_in(found) == [75, 66.66, 0] and reserves_in(found) == [58.33, 0.01, 0]
}

test "money from marshalling doesn't wait for a claim that could only be paid after it" {
  var entered = Estate {
    company: "Co",
    assets: [
      Asset { name: "Building", proceeds: 200_000, secures: ["Bank", "Finance", "Investor"] },
      Asset { name: "Machines", proceeds: 200_000, secures: ["Bank"] },
    ],
    claims: [
      Claim { ..owed_to("Bank", 200_000), disputed: 100 },
      owed_to("Finance", 200_000),
      owed_to("Investor", 150_000),
    ],
  }

  now = distribute(entered)
  expect payments_in(now) == [199_900, 200_000, 0] and reserves_in(now) == [100, 0, 0]

  entered.claims[0] = owed_to("Bank", 199_900)
  lost = distribute(entered)
  expect payments_in(lost) == [199_900, 200_000, 100] and reserves_in(lost) == [0, 0, 0]
}

test "a junior doesn't wait for a dispute that its senior's collateral covers" {
  var entered = Estate {
    company: "Co",
    assets: [Asset { name: "Building", proceeds: 500_000, secures: ["Bank"] }, cash(100_000)],
    claims: [
      Claim { ..owed_to("Bank", 500_000), disputed: 60_000 },
      owed_to("Owner", 100_000),
      owed_to("Acme", 100_000),
    ],
    agreements: [behind("Owner", "Bank")],
  }

  now = distribute(entered)
  expect payments_in(now) == [440_000, 50_000, 50_000] and reserves_in(now) == [60_000, 0, 0]

  entered.claims[0] = owed_to("Bank", 440_000)
  expect payments_in(distribute(entered)) == [440_000, 80_000, 80_000]
}

test "a junior's payment doesn't fall when its disputed senior gains collateral" {
  var entered = Estate {
    company: "Co",
    assets: [Asset { name: "van", proceeds: 100, secures: ["Bank", "Lender"] }, cash(200)],
    claims: [
      Claim { ..owed_to("Bank", 100), disputed: 100 },
      Claim { ..owed_to("Lender", 100), disputed: 100 },
      owed_to("Owner", 100),
    ],
    agreements: [behind("Owner", "Lender")],
  }

  expect payments_in(distribute(entered)) == [0, 0, 100]
  entered.claims[0] = owed_to("Bank", 0)
  expect payments_in(distribute(entered)) == [0, 0, 100]
}

// Notes is both a senior and a junior.
fn notes_in_the_middle(building: Amount, in_cash: Amount) -> Estate {
  Estate {
    company: "Co",
    assets: [Asset { name: "Building", proceeds: building, secures: ["Bank"] }, cash(in_cash)],
    claims: [
      owed_to("Bank", 200_000),
      owed_to("Supplier", 200_000),
      owed_to("Notes", 100_000),
      owed_to("Director", 96_000),
      owed_to("Landlord", 4_000),
    ],
    agreements: [
      behind("Director", "Supplier"),
      behind("Director", "Notes"),
      behind("Notes", "Bank"),
    ],
  }
}

// Each handover as (junior, senior, amount), in the order of those names.
fn Distribution.handed(self) -> List<(Text, Text, Amount)> {
  @handovers
    .map(each => (@creditors[each.junior].name, @creditors[each.senior].name, each.amount))
    .sorted()
}

test "a senior keeps its share though it stands behind a bank that's whole" {
  found = distribute(notes_in_the_middle(200_000, 200_000))
  expect payments_in(found) == [200_000, 132_000, 66_000, 0, 2_000]
  expect reserves_in(found) == [0, 0, 0, 0, 0]
  expect found.handed() == [("Director", "Notes", 16_000), ("Director", "Supplier", 32_000)]
}

test "a junior passes on what it was handed, and each pair is listed once" {
  var entered = notes_in_the_middle(0, 300_000)
  entered.assets.remove(0)
  found = distribute(entered)
  expect payments_in(found) == [178_800, 119_200, 0, 0, 2_000]
  expect found.handed() == [
    ("Director", "Bank", 19_200),
    ("Director", "Notes", 9_600),
    ("Director", "Supplier", 19_200),
    ("Notes", "Bank", 59_600),
  ]
}

test "a senior that's nearly whole takes the same fraction of every offer" {
  found = distribute(notes_in_the_middle(190_000, 205_000))
  expect payments_in(found) == [200_000, 131_858.17, 61_141.83, 0, 2_000]
  expect found.handed().filter(each => each.1 == "Bank")
    == [("Director", "Bank", 150.19), ("Notes", "Bank", 4_849.81)]
}

// Owner's money reaches Bank partly in the first round, and partly through Fund.
test "a senior's money from a chain doesn't wait, even once one more junior stands behind it" {
  var entered = Estate {
    company: "Co",
    assets: [cash(1_000)],
    claims: [
      owed_to("Bank", 600),
      owed_to("Fund", 200),
      owed_to("Owner", 200),
      owed_to("Aunt", 20),
      owed_to("Uncle", 900),
      Claim { ..owed_to("Acme", 80), disputed: 80 },
    ],
    agreements: [behind("Owner", "Fund"), behind("Fund", "Bank"), behind("Aunt", "Uncle")],
  }

  expect payments_in(distribute(entered)) == [500, 0, 0, 0, 460, 0]
  entered.agreements.push(behind("Aunt", "Bank"))
  expect payments_in(distribute(entered)) == [504, 0, 0, 0, 456, 0]
}

test "a junior's share doesn't wait for an outsider's dispute while its own senior is whole" {
  var entered = notes_in_the_middle(200_000, 200_000)
  entered.claims[4].disputed = 100
  found = distribute(entered)
  expect payments_in(found) == [200_000, 132_000, 66_000, 0, 1_950]
  expect reserves_in(found) == [0, 0, 0, 0, 50]
}

test "a junior's share waits only for what its own senior is short of" {
  var entered = notes_in_the_middle(190_000, 205_000)
  entered.claims[4].disputed = 100
  found = distribute(entered)
  expect found.creditors.map(line => line.paid + line.reserved)
    == [200_000, 131_858.17, 61_141.83, 0, 2_000]
  expect payments_in(found) == [200_000, 130_967.74, 60_483.87, 0, 1_950]
}

// A search found this. README.md says that it can happen.
test "the rounds are followed even where one more agreement in its favor costs a senior" {
  var entered = Estate {
    company: "Co",
    assets: [
      Asset { name: "van", proceeds: 1_000, secures: ["D"] },
      Asset { name: "stock", proceeds: 5_000, secures: ["E"] },
      Asset { name: "shop", proceeds: 30_000, secures: ["F"] },
    ],
    claims: [
      owed_to("A", 30_000),
      owed_to("B", 5_000),
      owed_to("C", 5_000),
      owed_to("D", 100_000),
      owed_to("E", 500_000),
      owed_to("F", 30_000),
    ],
    agreements: [
      behind("C", "B"),
      behind("D", "C"),
      behind("E", "A"),
      behind("E", "C"),
      behind("F", "E"),
    ],
  }

  expect payments_in(distribute(entered)) == [27_342.78, 5_000, 3_657.22, 0, 0, 0]
  entered.agreements.push(behind("D", "A"))
  expect payments_in(distribute(entered)) == [27_278.25, 5_000, 3_721.75, 0, 0, 0]
}

fn with_mill(second_spelling: Str) -> Estate {
  Estate {
    company: "Co",
    assets: [cash(6_000)],
    claims: [
      owed_to("Mill & Co", 1_000),
      Claim { id: "flour", creditor: second_spelling, amount: 5_000 },
      owed_to("Other", 10_000),
    ],
    debts_to_company: [Debt { creditor: "Mill & Co", amount: 4_000 }],
  }
}

test "a stray space doesn't make a second creditor" {
  found = distribute(with_mill(each("Mill  & Co", "Mill\u{a0}& Co", "Mill \u{200b} & Co")))
  expect found.creditors.map(line => line.name) == ["Mill & Co", "Other"]
  expect found.creditors[0].set_off == 4_000 and found.creditors[0].still_owes == 0
  expect payments_in(found) == [1_000, 5_000]
}

test "a dotless i, a dotted capital or a curly apostrophe doesn't escape set-off" {
  (first, second) = each(("Yıldız", "YILDIZ"), ("İpek", "ipek"), ("O'Neil", "O’Neil"))
  found = distribute(Estate {
    company: "Co",
    assets: [cash(100)],
    claims: [
      Claim { id: "1", creditor: first, amount: 100 },
      Claim { id: "2", creditor: second, amount: 100 },
      owed_to("T", 100),
    ],
    debts_to_company: [Debt { creditor: first, amount: 200 }],
  })

  expect found.creditors.map(line => line.name) == [Text(first), "T"]
  expect payments_in(found) == [0, 100] and found.creditors[0].still_owes == 0
}

// Landlord has no agreement, and 100 of its claim is in dispute.
fn with_outsider(in_cash: Amount, claims: [Claim], take agreements: List<Agreement>) -> Estate {
  others = [Claim { ..owed_to("Landlord", 4_000), disputed: 100 }, owed_to("Director", 96_000)]
  Estate { company: "Co", assets: [cash(in_cash)], claims: claims + others, agreements }
}

test "an outsider's dispute doesn't freeze two noteholders who are alike" {
  found = distribute(
    with_outsider(
      600_000,
      [owed_to("Bank", 400_000), owed_to("NoteA", 250_000), owed_to("NoteB", 250_000)],
      ["NoteA", "NoteB"].flat_map(note => [behind(note, "Bank"), behind("Director", note)]),
    )
  )

  expect payments_in(found) == [400_000, 98_800, 98_800, 2_340, 0]
  expect reserves_in(found) == [0, 0, 0, 60, 0]
}

test "noteholders who are alike are paid by what they're owed after set-off, less what was sent" {
  var entered = with_outsider(
    600_000,
    [owed_to("Bank", 400_000), owed_to("NoteA", 300_000), owed_to("NoteB", 250_000)],
    ["NoteA", "NoteB"].flat_map(note => [behind(note, "Bank"), behind("Director", note)]),
  )

  entered.debts_to_company = [Debt { creditor: "NoteB", amount: 50_000 }]
  entered.sent = [sent_to("NoteA", 18_560)]
  found = distribute(entered)
  expect payments_in(found) == [400_000, 100_000, 79_040, 2_340, 0]
  expect reserves_in(found) == [0, 0, 0, 60, 0]
}

test "an outsider's dispute doesn't freeze two banks who are alike" {
  found = distribute(
    with_outsider(
      300_000,
      [
        owed_to("BankA", 200_000),
        owed_to("BankB", 200_000),
        owed_to("Mezz", 250_000),
        owed_to("Trade", 250_000),
      ],
      [behind("Mezz", "BankA"), behind("Mezz", "BankB"), behind("Director", "Mezz")],
    )
  )

  expect payments_in(found) == [111_900, 111_900, 0, 75_000, 1_170, 0]
  expect reserves_in(found) == [0, 0, 0, 0, 30, 0]
}
