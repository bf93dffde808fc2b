// Tries declared dividends, from the estate to the distribution.
import ./distribution { distribute }
import ./estate { Cost, Estate, Sent }
import ./helpers { ahead_in, bakery, cash, declaring, owed_to, payments_in, reserves_in, sent_to }
import ./money { Amount }
import ./output { Distribution }

fn two_classes(in_cash: Amount = 130_000) -> Estate {
  Estate {
    company: "Co",
    ranking: ["preferred", "ordinary"],
    assets: [cash(in_cash)],
    costs: [Cost { name: "Fee", amount: 10_000 }],
    claims: [owed_to("Staff", 20_000, "preferred"), owed_to("A", 100_000), owed_to("B", 200_000)],
  }
}

// Each list has the costs, and then the creditors. Nothing is reserved, and there's no surplus.
fn Distribution.expect_to_pay(self, paid: [Amount], kept_back: Amount, ahead: [Amount] = []) {
  expect payments_in(self) == paid
  expect @kept_back == kept_back and @surplus == 0 and reserves_in(self).all(amount => amount == 0)

  found = ahead_in(self)
  expect if ahead.is_empty() { found.all(amount => amount == 0) } else { found == ahead }
}

test "the declared class gets the declared rate, and the rest is kept back" {
  found = distribute(declaring(two_classes(), 25))
  found.expect_to_pay([10_000, 20_000, 25_000, 50_000], kept_back: 25_000)
  expect found.classes[1].cents_on_the_dollar == some(25)

  distribute(declaring(two_classes(), 0)).expect_to_pay([10_000, 20_000, 0, 0], kept_back: 100_000)
}

test "a declared rate that the funds don't reach changes nothing" {
  found = distribute(declaring(two_classes(), 40))
  found.expect_to_pay([10_000, 20_000, 33_333.33, 66_666.67], kept_back: 0)
  expect found.classes[1].cents_on_the_dollar == some(33.33)
}

test "any class can be declared, and its name matches as usual" {
  found = distribute(declaring(two_classes(25_000), 50, " Preferred "))
  found.expect_to_pay([10_000, 10_000, 0, 0], kept_back: 5_000)
  expect distribute(declaring(two_classes(), 25, "wages")) fails :unknown(:class, "wages")
}

test "a lower class gets nothing while the declared rate leaves a higher one short" {
  found = distribute(declaring(two_classes(), 50, "preferred"))
  found.expect_to_pay([10_000, 10_000, 0, 0], kept_back: 110_000)
}

test "a lower class is paid as usual if the declared class is whole, or is owed nothing" {
  found = distribute(declaring(two_classes(), 100, "preferred"))
  found.expect_to_pay([10_000, 20_000, 33_333.33, 66_666.67], kept_back: 0)

  var entered = declaring(two_classes(), 0, "preferred")
  entered.claims[0].amount = 0
  distribute(entered).expect_to_pay([10_000, 0, 40_000, 80_000], kept_back: 0)
}

test "what would be a surplus is kept back while a dividend is declared" {
  solvent = two_classes(400_000)
  expect distribute(solvent).surplus == 70_000 and distribute(solvent).kept_back == 0
  distribute(declaring(solvent, 25))
    .expect_to_pay([10_000, 20_000, 25_000, 50_000], kept_back: 295_000)
  distribute(declaring(solvent, 100))
    .expect_to_pay([10_000, 20_000, 100_000, 200_000], kept_back: 70_000)
}

test "anything that the company was sent is too much while a dividend is declared" {
  entered = Estate { ..two_classes(400_000), sent: [Sent { company: "Co", amount: 7 }] }
  expect distribute(declaring(entered, 100)) fails :sent_too_much(:company, "Co", 7)
}

test "a declared dividend is reserved for and handed over as usual" {
  found = distribute(declaring(bakery(), 12.5))
  expect found.costs[0].paid == 8_000
  expect found.creditors.map(line => line.paid) == [180_000, 75_000, 12_000, 3_750, 2_250, 0, 0]
  expect found.creditors.map(line => line.reserved) == [0, 0, 0, 0, 1_500, 0, 0]
  expect found.handovers.map(each => each.amount) == [1_250]
  expect found.kept_back == 17_500
}

test "a declared class's whole dividend is rounded up, and then shared" {
  found = distribute(
    declaring(
      Estate {
        company: "Co",
        assets: [cash(50)],
        claims: ["X", "Y", "Z"].map(name => owed_to(name, 33.33)),
      },
      25,
    )
  )

  found.expect_to_pay([8.34, 8.33, 8.33], kept_back: 25)
  expect found.classes[0].cents_on_the_dollar == some(25)
}

// The payments at 25 have been sent, and then C has claimed.
fn with_latecomer(amount: Amount) -> Estate {
  var entered = two_classes()
  entered.claims.push(owed_to("C", amount))
  entered.sent = [
    Sent { cost: "Fee", amount: 10_000 },
    sent_to("Staff", 20_000),
    sent_to("A", 25_000),
    sent_to("B", 50_000),
  ]

  entered
}

test "a declared rate counts from the start of the liquidation" {
  entered = with_latecomer(60_000)
  distribute(declaring(entered, 25)).expect_to_pay([0, 0, 0, 0, 15_000], kept_back: 10_000)
  distribute(declaring(entered, 27)).expect_to_pay([0, 0, 2_000, 4_000, 16_200], kept_back: 2_800)
}

test "what's kept back bears what's ahead of the declared rate" {
  distribute(declaring(with_latecomer(60_000), 20))
    .expect_to_pay([0, 0, 0, 0, 12_000], kept_back: 13_000, ahead: [0, 0, 5_000, 10_000, 0])
  distribute(declaring(with_latecomer(125_000), 20))
    .expect_to_pay([0, 0, 0, 0, 25_000], kept_back: 0, ahead: [0, 0, 5_000, 10_000, 0])
}

test "once what's kept back is used up, the shares are cut as if nothing were declared" {
  entered = with_latecomer(130_000)
  found = distribute(declaring(entered, 20))
  expect found.creditors[3].paid == 25_000 and found.kept_back == 0
  expect Distribution { ..found, declared: none } == distribute(entered)
}
