// Tries later distributions while collateral is in doubt, from the estate to the distribution.
import ./distribution { distribute }
import ./estate { Asset, Claim, Cost, Estate }
import ./helpers { behind, cash, declaring, owed_to, paid_out, payments_in, reserves_in, sent_to }
import ./money { Amount }

// If Bank's mortgage fails, Land is Lender's.
fn disputed_mortgage(in_cash: Amount = 60_000) -> Estate {
  Estate {
    company: "Co",
    ranking: ["preferred", "ordinary"],
    assets: [
      cash(in_cash),
      Asset { name: "Land", proceeds: 100_000, secures: ["mortgage", "Lender"] },
    ],
    claims: [
      Claim { id: "mortgage", creditor: "Bank", amount: 100_000, disputed: 100_000 },
      owed_to("Bank", 200_000),
      owed_to("Lender", 100_000),
    ],
  }
}

// The first claim's dispute has ended with this amount.
fn Estate.ending_at(self, amount: Amount) -> Estate {
  var ended = copy self
  ended.claims[0] = Claim { ..@claims[0], amount, disputed: 0 }
  ended
}

fn with_late_fee(take entered: Estate) -> Estate {
  Estate { ..entered, costs: [Cost { name: "Fee", amount: 60_000 }] }
}

test "a late fee isn't paid out of collateral that may be a lender's" {
  expect payments_in(distribute(disputed_mortgage())) == [40_000, 20_000]

  entered = with_late_fee(paid_out(disputed_mortgage()))
  found = distribute(entered)
  expect payments_in(found) == [20_000, 0, 0] and found.costs[0].reserved == 20_000
  expect found.creditors[0].reserved == 60_000 and found.creditors[1].ahead == 20_000

  later = paid_out(entered)
  expect payments_in(distribute(later)) == [0, 0, 0]
    and distribute(later).costs[0].reserved == 20_000
  expect payments_in(distribute(later.ending_at(100_000))) == [20_000, 60_000, 0]
  expect payments_in(distribute(later.ending_at(0))) == [0, 0, 80_000]
}

test "a late preferred claim isn't paid out of collateral that may be a lender's" {
  var entered = paid_out(disputed_mortgage())
  entered.claims.push(owed_to("Staff", 60_000, "preferred"))
  found = distribute(entered)
  expect payments_in(found) == [0, 0, 20_000]
  expect reserves_in(found) == [60_000, 0, 20_000]

  later = paid_out(entered)
  expect payments_in(distribute(later)) == [0, 0, 0]
  expect payments_in(distribute(later.ending_at(100_000))) == [60_000, 0, 20_000]
  expect payments_in(distribute(later.ending_at(0))) == [0, 80_000, 0]
}

test "two costs bear the wait in proportion" {
  var entered = paid_out(disputed_mortgage())
  entered.costs = [Cost { name: "Fee", amount: 45_000 }, Cost { name: "Legal", amount: 15_000 }]
  found = distribute(entered)
  expect payments_in(found) == [15_000, 5_000, 0, 0]
  expect reserves_in(found) == [15_000, 5_000, 60_000, 0]
}

test "a run doesn't enlarge a sum that will be missing if a mortgage that was paid fails" {
  var entered = Estate { ..disputed_mortgage(90_000), sent: [sent_to("Bank", 100_000)] }
  entered.claims[1].amount = 100_000
  entered.claims.push(owed_to("T", 100_000))
  found = distribute(entered)
  expect found.creditors[2].paid == 0 and found.creditors[2].reserved == 30_000
  expect distribute(entered.ending_at(0)) fails :money_missing(10_000)
  expect distribute(paid_out(entered).ending_at(0)) fails :money_missing(10_000)
}

test "nothing waits where the collateral can go to nobody else" {
  var entered = with_late_fee(paid_out(disputed_mortgage()))
  entered.assets[1].secures = ["mortgage"]
  expect payments_in(distribute(entered)) == [40_000, 0, 0]
}

test "a small dispute doesn't hold up a large fee" {
  var entered = with_late_fee(disputed_mortgage(110_000))
  entered.claims[0].disputed = 100
  entered.sent = [sent_to("Bank", 139_900), sent_to("Lender", 20_000)]
  expect payments_in(distribute(entered)) == [50_100, 0, 0]
}

// S's reserve could make up Lender's collateral, but then J would be ahead while S is short.
test "another creditor's reserve spares the wait, unless a junior would then have to give back" {
  var entered = paid_out(disputed_mortgage())
  entered.assets[0].proceeds = 100_000
  entered.claims.push(Claim { ..owed_to("S", 50_000, "preferred"), disputed: 50_000 })
  entered.claims.push(owed_to("J", 30_000, "preferred"))
  expect payments_in(distribute(entered)) == [0, 0, 0, 30_000]
  expect payments_in(distribute(paid_out(entered).ending_at(0))) == [0, 80_000, 0, 0]

  entered.agreements = [behind("J", "S")]
  expect payments_in(distribute(entered)) == [0, 0, 0, 10_000]
  expect payments_in(distribute(paid_out(entered).ending_at(0))) == [0, 80_000, 0, 0]
}

// Owner has handed Land to Bank and Fund. If Bank's claim shrinks, more of it is Fund's.
test "collateral that a junior hands to two seniors is kept in hand" {
  entered = with_late_fee(Estate {
    company: "Co",
    assets: [cash(30_000), Asset { name: "Land", proceeds: 100_000, secures: ["Owner"] }],
    claims: [
      Claim { ..owed_to("Bank", 100_000), disputed: 50_000 },
      owed_to("Fund", 150_000),
      owed_to("Owner", 100_000),
    ],
    agreements: [behind("Owner", "Bank"), behind("Owner", "Fund")],
    sent: [sent_to("Bank", 40_000)],
  })

  expect payments_in(distribute(entered)) == [15_000, 0, 60_000, 0]
  expect payments_in(distribute(paid_out(entered).ending_at(50_000))) == [0, 0, 15_000, 0]
}

test "what's kept back bears the wait first" {
  var entered = declaring(disputed_mortgage(125_000), 0)
  entered.sent = paid_out(disputed_mortgage()).sent
  entered.costs = [Cost { name: "Fee", amount: 100_000 }]
  found = distribute(entered)
  expect found.kept_back == 5_000
  expect found.costs[0].paid == 85_000 and found.costs[0].reserved == 15_000
}

test "nothing waits in an estate that has a surplus" {
  found = distribute(Estate { ..disputed_mortgage(500_000), sent: [sent_to("Bank", 300_000)] })
  expect payments_in(found) == [0, 100_000] and found.surplus == 200_000
}

// This is the exception to rule 8 in NOTES.md. Once A's dispute fails, more of J's money is B's.
test "nothing waits where no collateral is in doubt, though a junior may have to give some back" {
  entered = Estate {
    company: "Co",
    assets: [cash(1_850)],
    claims: [
      Claim { ..owed_to("A", 1_000), disputed: 350 },
      owed_to("B", 1_000),
      owed_to("J", 600),
      Claim { ..owed_to("S", 100), disputed: 100 },
      owed_to("K", 1_000),
    ],
    agreements: [behind("J", "A"), behind("J", "B"), behind("K", "S")],
    sent: [sent_to("A", 650)],
  }

  found = distribute(entered)
  expect payments_in(found) == [0, 650, 0, 0, 450] and reserves_in(found) == [0, 0, 0, 100, 0]
  expect distribute(paid_out(entered).ending_at(650)) fails :junior_ahead("K", "S", 25.66)
}
