fn asset(fund: Amount, take holders: List<Size>) -> Security { Security { fund, holders } }

fn Cover.draws(self) -> List<Amount> { @pledges.map(pledge => pledge.drawn) }

test "an asset that's pledged twice pays its first pledge first" {
  short = cover([asset(100, [1, 0])], [50, 70, 9])
  expect short.draws() == [70, 30] and short.shortfalls == [20, 0, 9] and short.spare == [0]

  ample = cover([asset(200, [1, 0])], [50, 70])
  expect ample.draws() == [70, 50] and ample.shortfalls == [0, 0] and ample.spare == [80]
}

test "a claim on several assets is paid once, from each in proportion" {
  found = cover([asset(300, [0]), asset(100, [0])], [100])
  expect found.draws() == [75, 25] and found.spare == [225, 75]
}

test "later pledges on different assets bear the first in proportion" {
  found = cover([asset(300, [0, 1]), asset(100, [0, 2])], [200, 500, 500])
  expect found.draws() == [150, 150, 50, 50]
}

test "two assets may rank the same claims differently" {
  found = cover([asset(100, [0, 1]), asset(20, [1, 0])], [60, 90])
  expect found.draws() == [60, 40, 20, 0] and found.shortfalls == [0, 30]
}
