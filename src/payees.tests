test "a tied odd cent goes to a cost before a creditor" {
  expect pro_rata(1, PerPayee { costs: [10], creditors: [10, 10] })
    == PerPayee<Amount> { costs: [0.34], creditors: [0.33, 0.33] }
}

test "a wait moves part of the payment to the reserve, and leaves the share as it was" {
  before = Balance.new(owed: 100, share: 60, payable: 50, sent: 20)
  after = before.after_wait(5)
  expect after == Balance { owed: 100, sent: 20, paid: 25, reserved: 15, ahead: 0 }
  expect before.whole_share() == 60 and after.whole_share() == 60
}
