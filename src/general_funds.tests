// Two costs, and a claim in each of two classes.
fn funds_of(before_cut: Amount, withheld: Amount = 0) -> GeneralFunds {
  GeneralFunds {
    before_cut,
    withheld,
    costs: [30, 10],
    demands: [Demand { rank: 1, amount: 100 }, Demand { rank: 0, amount: 20 }],
    rank_count: 2,
  }
}

test "the costs are paid first, and the classes share the rest" {
  expect funds_of(200).share_out(20) == Shares { to_costs: [15, 5], dividends: [0, 0], surplus: 0 }
  expect funds_of(200).share_out(70)
    == Shares { to_costs: [30, 10], dividends: [10, 20], surplus: 0 }
}

test "a cut falls first on what's withheld" {
  funds = funds_of(100, withheld: 25)
  expect funds.after_cut(10) == 75 and funds.kept_back(10) == 15
  expect funds.after_cut(40) == 60 and funds.kept_back(40) == 0
}

test "the surplus is what sharing out leaves" {
  funds = funds_of(each(39, 159.99, 160, 160.01, 200), withheld: each(0, 39))
  expect funds.surplus() == funds.share_out(funds.after_cut(0)).surplus
}
