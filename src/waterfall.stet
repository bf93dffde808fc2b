// Pays the general funds down the ranking of classes.
import ./money { Amount, Money, Rate, at_one_rate, at_rate, pro_rata, total }

// What one claim asks of the general funds. Rank 0 is the highest.
pub data Demand { rank: Size, amount: Amount }

pub data Dividends { shares: List<Amount>, left: Amount }

pub fn pay_by_rank(fund: Amount, demands: [Demand], rank_count: Size) -> Dividends {
  require demands.all(demand => demand.rank < rank_count)
  claim result.shares.size == demands.size
  claim total(result.shares) + result.left.units == fund.units
  claim every i in 0..demands.size { result.shares[i] <= demands[i].amount }

  // While a demand is short, nothing goes to a lower rank and nothing is left over.
  claim every i in 0..demands.size {
    if result.shares[i] < demands[i].amount {
      result.left == 0 and every j in 0..demands.size {
        if demands[j].rank > demands[i].rank { result.shares[j] == 0 }
      }
    }
  }

  claim every i in 0..demands.size {
    every j in 0..demands.size {
      if demands[i].rank == demands[j].rank {
        at_one_rate(
          result.shares[i].units,
          demands[i].amount.units,
          result.shares[j].units,
          demands[j].amount.units,
        )
      }
    }
  }

  var shares = List.filled(demands.size, Amount(0)), left = fund
  for rank in 0..rank_count {
    invariant every i in 0..demands.size {
      if demands[i].rank >= rank { shares[i] == 0 }
    }

    invariant every i in 0..demands.size {
      if demands[i].rank < rank and shares[i] < demands[i].amount {
        left == 0 and every j in 0..demands.size {
          if demands[j].rank > demands[i].rank { shares[j] == 0 }
        }
      }
    }

    in_class = demands.map(demand => if demand.rank == rank { demand.amount } else { Amount(0) })
    class_shares = pro_rata(left, in_class)
    left -= class_shares.sum(share => share)
    shares = added(shares, class_shares)
  }

  Dividends { shares, left }
}

// The most that one class may get.
pub data Limit { rank: Size, rate: Rate }

// The part of a fund that no class may have. Once it's taken off, `pay_by_rank` keeps to the limit.
pub fn beyond_limit(fund: Amount, demands: [Demand], limit: Limit) -> Amount {
  above = demands.sum(demand => if demand.rank < limit.rank { demand.amount } else { Amount(0) })
  owed = demands.sum(demand => if demand.rank == limit.rank { demand.amount } else { Amount(0) })
  allowed = at_rate(owed, limit.rate)

  // While the limit leaves its class short, no lower class may have anything.
  most = if allowed < owed { above + allowed } else { demands.sum(demand => demand.amount) }
  max(Money(fund) - most, 0)
}

fn added(a: [Amount], b: [Amount]) -> List<Amount> {
  require a.size == b.size
  claim result.size == a.size and every i in 0..a.size { result[i] == a[i] + b[i] }
  claim total(result) == total(a) + total(b)

  var sums = List<Amount>()
  for at, amount in a { sums.push(amount + b[at]) }
  sums
}
