// Returns what each creditor ends up with, if each is owed 100. An agreement is (junior, senior).
fn after(recovered: [Amount], agreements: [(Size, Size)]) -> List<Amount> {
  var accounts = recovered.map(kept => Account { owed: 100, kept })
  queue = Queue.new(accounts.size, agreements.map(((junior, senior)) => Pair { junior, senior }))
  _ = queue.turn_over(edit accounts)
  accounts.map(account => account.total())
}

test "a junior hands over until its senior is whole, and others are left alone" {
  expect after([40, 40, 40], [(1, 0)]) == [80, 0, 40]
  expect after([70, 70, 70], [(1, 0)]) == [100, 40, 70]
}

test "an agreement that's entered twice counts once" {
  expect after([70, 40, 20], [(1, 0), (1, 0), (2, 0)]) == [100, 20, 10]
}

test "several juniors give in proportion to what they have" {
  expect after([70, 80, 40], [(1, 0), (2, 0)]) == [100, 60, 30]
}

test "several seniors share in proportion to what they need" {
  expect after([40, 80, 40], [(2, 0), (2, 1)]) == [70, 90, 0]
}

test "what one senior doesn't need goes to another" {
  // Creditor 0 is offered 20 and 80, and takes half of each. Creditor 1 gets its 20, and then
  // the 10.
  expect after([50, 50, 40, 80], [(2, 0), (2, 1), (3, 0)]) == [100, 80, 0, 40]
}

test "money moves up a chain" {
  expect after([40, 40, 40], [(0, 1), (1, 2)]) == [0, 20, 100]
  expect after([90, 90, 90], [(0, 1), (1, 2)]) == [70, 100, 100]
}

test "creditors can't stand behind each other" {
  expect after([1, 1], [(0, 1), (1, 0)]) fails Circle { .. }
  expect after([1, 1], [(1, 1)]) fails Circle { creditors: [1] }
}
