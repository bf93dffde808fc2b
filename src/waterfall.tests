const demands: List<Demand> = [
  Demand { rank: 1, amount: 300 },
  Demand { rank: 0, amount: 40 },
  Demand { rank: 3, amount: 50 },
  Demand { rank: 1, amount: 100 },
]

test "each class is paid in full before the next, and shares what reaches it" {
  expect pay_by_rank(30, demands, 4) == Dividends { shares: [0, 30, 0, 0], left: 0 }
  expect pay_by_rank(140, demands, 4) == Dividends { shares: [75, 40, 0, 25], left: 0 }
  expect pay_by_rank(440.01, demands, 4) == Dividends { shares: [300, 40, 0.01, 100], left: 0 }
}

test "what no class needs is left" {
  expect pay_by_rank(500, demands, 4) == Dividends { shares: [300, 40, 50, 100], left: 10 }
  expect pay_by_rank(500, [], 1) == Dividends { shares: [], left: 500 }
}

test "a limit that leaves its class short leaves nothing for a lower one" {
  expect beyond_limit(500, demands, Limit { rank: 1, rate: 25 }) == 360
  expect beyond_limit(139, demands, Limit { rank: 1, rate: 25 }) == 0
  expect beyond_limit(500, demands, Limit { rank: 0, rate: 0 }) == 500
}

test "a limit is rounded up to a cent" {
  expect beyond_limit(500, demands, Limit { rank: 0, rate: 0.01 }) == 499.99
}

test "a limit that leaves its class whole holds back just what no class needs" {
  limit =
    each(Limit { rank: 1, rate: 100 }, Limit { rank: 0, rate: 99.99 }, Limit { rank: 2, rate: 0 })

  expect beyond_limit(490, demands, limit) == 0 and beyond_limit(500, demands, limit) == 10
}
