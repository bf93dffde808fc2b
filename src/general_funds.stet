// The general funds are what's left of the assets once the secured claims have drawn on them. This
// is the one place that says in what order they're paid: the costs, and then each class in turn.
import ./books { Books }
import ./collateral { Cover }
import ./money { Amount, Money, pro_rata, total }
import ./waterfall { Demand, Limit, are_at_one_rate, are_in_rank_order, are_shares_of }

pub data GeneralFunds {
  before_cut: Amount,     // all of them
  withheld: Amount,       // the part that a declared dividend keeps back, if nobody is ahead
  costs: List<Amount>,    // what each general cost asks of them
  demands: List<Demand>,  // and what each claim does
  rank_count: Size,
}

pub data Shares {
  to_costs: List<Amount>,
  dividends: List<Amount>,  // one for each claim
  surplus: Amount,
}

pub fn GeneralFunds.new(opened: Books, cover: Cover) -> GeneralFunds {
  proved require cover.owed.size == opened.entries.size
  claim result.before_cut.units == total(cover.spare)
  claim result.costs == opened.costs.map(cost => cost.amount)
  claim result.demands.size == opened.entries.size and every at, demand in result.demands {
    demand.rank == opened.entries[at].rank and demand.amount == cover.shortfalls[at]
  }

  claim result.withholds_for(opened.limit)

  before_cut: Amount = cover.spare.sum(spare => spare)
  costs = opened.costs.map(cost => cost.amount)
  demands = List.filled_by(opened.entries.size, at => Demand {
    rank: opened.entries[at].rank,
    amount: cover.shortfalls[at],
  })

  withheld: Amount = match opened.limit {
    some(limit) => waterfall.beyond_limit(left_for_classes(before_cut, costs), demands, limit)
    none => 0
  }

  GeneralFunds { before_cut, withheld, costs, demands, rank_count: opened.rank_count }
}

// Whether what's withheld is all that the costs and a limit on the classes leave.
pub spec fn GeneralFunds.withholds_for(self, limit: Limit?) -> Bool {
  @withheld.units == match limit {
    some(its) => max(@before_cut.units - total(@costs) - its.most_for(@demands), 0)
    none => 0
  }
}

// What's shared out after a cut, which falls first on what's withheld.
pub fn GeneralFunds.after_cut(self, cut: Amount) -> Amount { @before_cut - max(cut, @withheld) }

// What that cut leaves of what's withheld.
pub fn GeneralFunds.kept_back(self, cut: Amount) -> Amount { max(Money(@withheld) - cut, 0) }

pub fn GeneralFunds.share_out(self, after_cut: Amount) -> Shares {
  // The costs take no more than there is, and the classes get just the rest.
  claim total(result.to_costs) + total(result.dividends) + result.surplus.units == after_cut.units
  claim @is_shared_as(after_cut, result)

  to_costs = pro_rata(after_cut, @costs)
  to_classes = waterfall.pay_by_rank(left_for_classes(after_cut, @costs), @demands, @rank_count)
  Shares { to_costs, dividends: to_classes.shares, surplus: to_classes.left }
}

// Whether the costs come first, and then each class in turn, at one rate.
pub spec fn GeneralFunds.is_shared_as(self, after_cut: Amount, shares: Shares) -> Bool {
  rest = max(after_cut.units - total(@costs), 0)
  shares.to_costs.size == @costs.size
    and (after_cut.units < total(@costs)
      or every at, cost in @costs { shares.to_costs[at] == cost })
    and are_shares_of(rest, @demands, shares.dividends)
    and are_in_rank_order(@demands, shares.dividends, shares.surplus)
    and are_at_one_rate(@demands, shares.dividends)
    and (rest > 0 or every dividend in shares.dividends { dividend == 0 })
    and shares.surplus.units == max(rest - @demands.sum(demand => demand.amount.units), 0)
}

// What `share_out` would leave for the company, if nothing were cut.
pub fn GeneralFunds.surplus(self) -> Amount {
  max(Money(left_for_classes(@after_cut(0), @costs)) - @demands.sum(demand => demand.amount), 0)
}

fn left_for_classes(fund: Amount, costs: [Amount]) -> Amount {
  claim result.units == max(fund.units - total(costs), 0)

  max(Money(fund) - costs.sum(cost => cost), 0)
}
