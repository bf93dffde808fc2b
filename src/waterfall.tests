const demands: List<Demand> = [
  Demand { rank: 1, amount: 300 },
  Demand { rank: 0, amount: 40 },
  Demand { rank: 3, amount: 50 },
  Demand { rank: 1, amount: 100 },
]

test "each class is paid in full before the next, and shares what reaches it" {
  expect pay_by_rank(30, demands, 4) == Dividends { shares: [0, 30, 0, 0], left: 0 }
  expect pay_by_rank(140, demands, 4) == Dividends { shares: [75, 40, 0, 25], left: 0 }
  expect pay_by_rank(440.01, demands, 4) == Dividends { shares: [300, 40, 0.01, 100], left: 0 }
}

test "what no class needs is left" {
  expect pay_by_rank(500, demands, 4) == Dividends { shares: [300, 40, 50, 100], left: 10 }
  expect pay_by_rank(500, [], 1) == Dividends { shares: [], left: 500 }
}
