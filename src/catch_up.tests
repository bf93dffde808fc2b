import ./distribution { distribute }
import ./estate { Asset, Claim, Cost, Debt, Estate, Sent }
import ./helpers {
  after_paying, ahead_in, bakery, behind, cash, owed_to, paid_out, payments_in, reserves_in,
  sent_to,
}
import ./output { Distribution }

// A first distribution has paid the fee, and 30 cents on the dollar.
fn paid_at_thirty(in_cash: Amount) -> Estate {
  Estate {
    company: "Co",
    ranking: ["preferred", "ordinary"],
    assets: [cash(in_cash)],
    costs: [Cost { name: "Fee", amount: 10_000 }],
    claims: [owed_to("A", 100_000), owed_to("B", 200_000)],
    sent: [Sent { cost: "Fee", amount: 10_000 }, sent_to("A", 30_000), sent_to("B", 60_000)],
  }
}

// Rounding may leave a sum up to two cents from the exact one, but puts nobody else ahead.
fn Distribution.expect_ahead(self, exact: [Amount]) {
  ahead = ahead_in(self)
  expect ahead.size == exact.size
  for at, amount in exact {
    expect (Money(ahead[at]) - amount).abs() <= 0.02 and (amount > 0 or ahead[at] == 0)
  }
}

test "only what's left of each share is paid now" {
  same = distribute(paid_at_thirty(100_000))
  expect payments_in(same) == [0, 0, 0] and reserves_in(same) == [0, 0, 0]
  expect same.costs[0].sent == 10_000 and same.creditors.map(line => line.sent) == [30_000, 60_000]
  same.expect_ahead([0, 0, 0])

  more = distribute(paid_at_thirty(130_000))
  expect payments_in(more) == [0, 10_000, 20_000] and reserves_in(more) == [0, 0, 0]
  more.expect_ahead([0, 0, 0])
}

test "a late claim catches up before the others get more" {
  var entered = paid_at_thirty(120_000)
  entered.claims.push(owed_to("C", 100_000))
  found = distribute(entered)
  expect payments_in(found) == [0, 0, 0, 20_000] and reserves_in(found) == [0, 0, 0, 0]
  expect found.classes[1].cents_on_the_dollar == some(20)
  found.expect_ahead([0, 10_000, 20_000, 0])

  entered.assets[0].proceeds = 150_000
  more = distribute(entered)
  expect payments_in(more) == [0, 5_000, 10_000, 35_000] and reserves_in(more) == [0, 0, 0, 0]
  more.expect_ahead([0, 0, 0, 0])
}

test "those who have had less catch up to one rate" {
  var entered = paid_at_thirty(140_000)
  entered.claims += [owed_to("C", 100_000), Claim { ..owed_to("E", 100_000), disputed: 40_000 }]
  entered.sent += [sent_to("C", 4_000), sent_to("C", 6_000)]
  found = distribute(entered)
  expect payments_in(found) == [0, 0, 0, 10_000, 12_000]
    and reserves_in(found) == [0, 0, 0, 0, 8_000]
  found.expect_ahead([0, 10_000, 20_000, 0, 0])
}

test "a creditor's line gives its whole share, whether it's ahead, paid or reserved for" {
  var entered = paid_at_thirty(120_000)
  entered.claims.push(Claim { ..owed_to("C", 150_000), disputed: 50_000 })
  entered.debts_to_company = [Debt { creditor: "C", amount: 50_000 }]
  found = distribute(entered)
  expect found.creditors.map(line => line.owed()) == [100_000, 200_000, 100_000]

  // The least cut leaves the odd cents with those who are ahead.
  expect found.creditors.map(line => line.whole_share()) == [20_000.01, 40_000.01, 20_000]
}

test "a new cost and a late preferred claim stop lower dividends, but take nothing back" {
  var entered = paid_at_thirty(120_000)
  entered.costs.push(Cost { name: "Legal", amount: 5_000 })
  entered.claims.push(owed_to("Staff", 25_000, "preferred"))
  found = distribute(entered)
  expect payments_in(found) == [0, 5_000, 0, 0, 15_000] and reserves_in(found) == [0, 0, 0, 0, 0]
  expect found.classes.map(class => class.cents_on_the_dollar) == [some(60), some(0)]
  found.expect_ahead([0, 0, 30_000, 60_000, 0])

  entered.assets[0].proceeds = 103_000
  less = distribute(entered)
  expect payments_in(less) == [0, 3_000, 0, 0, 0] and reserves_in(less) == [0, 0, 0, 0, 0]
  less.expect_ahead([4_000, 0, 30_000, 60_000, 0])
}

test "what was sent counts against the payable part, and then against the reserve" {
  var entered = paid_at_thirty(130_000)
  entered.claims[1].disputed = 150_000
  found = distribute(entered)
  expect payments_in(found) == [0, 10_000, 0] and reserves_in(found) == [0, 0, 20_000]
  found.expect_ahead([0, 0, 0])
}

test "the bakery's second distribution goes to a latecomer and to a reserve" {
  var entered = paid_out(bakery())
  entered.assets[2].proceeds = 54_000
  entered.claims.push(owed_to("Late", 20_000))
  found = distribute(entered)
  expect payments_in(found) == [0, 0, 0, 0, 0, 0, 0, 0, 5_200]
  expect reserves_in(found) == [0, 0, 0, 0, 0, 2_400, 0, 0, 0]
  expect found.classes[1].cents_on_the_dollar == some(26)
  found.expect_ahead([0, 0, 1_600, 0, 1_200, 0, 0, 0, 0])
}

test "a junior keeps what it's ahead by once its senior was sent all that it's owed" {
  found = distribute(Estate {
    company: "Co",
    assets: [cash(220)],
    claims: ["Bank", "Director", "Trade", "Late"].map(name => owed_to(name, 100)),
    agreements: [behind("Director", "Bank")],
    sent: [sent_to("Bank", 100), sent_to("Director", 20), sent_to("Trade", 60)],
  })

  expect payments_in(found) == [0, 0, 0, 40] and reserves_in(found) == [0, 0, 0, 0]
  found.expect_ahead([20, 20, 20, 0])
}

fn refusal(entered: Estate) -> Text {
  _ = distribute(entered) catch problem { return problem.message() }
  "none"
}

test "nobody can have been sent more than its cost, or its claims after set-off" {
  var entered = paid_at_thirty(100_000)
  entered.claims[0].amount = 25_000
  expect refusal(entered) == `the creditor "A" was sent 5,000.00 more than it's owed`

  entered.claims[0] = Claim { ..owed_to("A", 30_000), disputed: 30_000 }
  expect refusal(entered) == "none"

  entered.debts_to_company = [Debt { creditor: "A", amount: 0.01 }]
  expect refusal(entered) == `the creditor "A" was sent 0.01 more than it's owed`

  entered.costs[0].amount = 9_000
  expect refusal(entered) == `the cost "Fee" was sent 1,000.00 more than it's owed`
}

test "what belongs to a secured claim can't have been spent, nor what there never was" {
  var entered = paid_at_thirty(100_000)
  entered.claims.push(owed_to("Bank", 15_000))
  entered.assets[0].secures = ["Bank"]
  expect distribute(entered) fails :money_missing(15_000)
  expect refusal(entered).starts_with("15,000.00 is missing: ")
  expect distribute(paid_at_thirty(99_999.99)) fails :money_missing(0.01)
}

test "the company's excess is reported after a creditor's, and before a missing sum" {
  var entered = paid_at_thirty(90_000)
  entered.sent.push(Sent { company: "Co", amount: 7 })
  expect distribute(entered) fails :sent_too_much(:company, "Co", 7)

  entered.claims[0].amount = 25_000
  expect distribute(entered) fails :sent_too_much(:creditor, "A", 5_000)
}

test "the company may have been sent its surplus before anyone else was paid" {
  found =
    distribute(Estate { ..paid_at_thirty(310_009), sent: [Sent { company: "Co", amount: 7 }] })
  expect payments_in(found) == [10_000, 100_000, 200_000]
  expect found.sent_to_company == 7 and found.surplus == 2
}

test "a junior can't stay ahead while its senior isn't whole" {
  entered = Estate { ..paid_at_thirty(130_000), agreements: [behind("A", "B")] }
  expect refusal(entered)
    == `"A" is ahead by 30,000.00, and has to give that up while "B", whom it stands behind, isn't whole`
}

// Owner stands behind Fund, which has been paid in full, and through it behind Bank.
fn with_chain(in_cash: Amount, bank_class: Str) -> Estate {
  Estate {
    company: "Co",
    ranking: ["preferred", "ordinary"],
    assets: [cash(in_cash)],
    claims: [
      owed_to("Owner", 100),
      owed_to("Fund", 10),
      owed_to("Bank", 100, bank_class),
      owed_to("Trade", 100),
    ],
    agreements: [behind("Owner", "Fund"), behind("Fund", "Bank")],
    sent: [sent_to("Owner", 90), sent_to("Fund", 10)],
  }
}

test "a junior can't stay ahead while its senior's senior is whole only by handovers" {
  expect distribute(with_chain(270, "ordinary")) fails :junior_ahead("Owner", "Bank", _)
}

test "a junior can stay ahead of a senior whose own share makes it whole" {
  found = distribute(with_chain(270, "preferred"))
  expect payments_in(found) == [0, 0, 100, 70]
  found.expect_ahead([23, 0, 0, 0])
}

// A search found these. Notes gets less as the funds grow, since it hands its dividend to Bank and
// is offered less by Owner. Once it has been paid, a deeper cut than the least is no longer enough.
test "the least cut is found where a deeper one would raise a junior's share" {
  entered = Estate {
    company: "Co",
    ranking: ["preferred", "ordinary", "deferred"],
    assets: [
      cash(each(110, 130, 150, 170)),
      Asset { name: "Van", proceeds: 50, secures: ["Notes"] },
      Asset { name: "Shop", proceeds: 500, secures: ["Owner"] },
    ],
    claims: [
      owed_to("Bank", 300, "deferred"),
      owed_to("Fund", 500, "deferred"),
      owed_to("Notes", 100),
      owed_to("Owner", 500),
      owed_to("Trade", 100, "deferred"),
    ],
    agreements: [
      behind("Fund", "Bank"),
      behind("Notes", "Bank"),
      behind("Owner", "Fund"),
      behind("Owner", "Notes"),
    ],
    sent: [sent_to("Trade", 100)],
  }

  first = distribute(entered)
  again = distribute(after_paying(entered, first))
  expect payments_in(again) == [0, 0, 0, 0, 0]
  expect again.creditors.map(line => line.ahead) == first.creditors.map(line => line.ahead)
}

// One share rises over much of the range of cuts, while the fee is due at every cut but the last.
test "a small late fee in a tangle of agreements is found to get nothing, without delay" {
  var entered = Estate {
    company: "Co",
    ranking: ["preferred", "ordinary"],
    assets: [cash(121_000_000), Asset { name: "Land", proceeds: 50_000_000, secures: ["D"] }],
    claims: [
      owed_to("A", 20_000_000),
      owed_to("B", 10_000_000, "preferred"),
      owed_to("C", 80_000_000),
      owed_to("D", 70_000_000),
    ] + List.filled_by(2_000, at => owed_to("trade {at}", 500)),
    agreements: [behind("B", "A"), behind("C", "A"), behind("D", "B"), behind("D", "C")],
  }

  entered = paid_out(entered)
  entered.costs = [Cost { name: "Fee", amount: 25 }]
  found = distribute(entered)
  expect payments_in(found).all(paid => paid == 0)
  expect found.creditors.sum(line => line.ahead) == 121_000_000
}
