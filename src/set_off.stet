// Offsets what a creditor owes the company against what the company owes that creditor.
import ./estate { Claim }
import ./money { Amount, is_share, pro_rata, total }

// One creditor's debt to the company, and the positions of its claims.
pub data Mutual { debt: Amount, claims: List<Size> }

// In cents, the total of the amounts that belong to this creditor's claims.
pub spec fn Mutual.total_of(self, amounts: [Amount]) -> Int {
  @claims.sum(at => (amounts.get(at) else 0).units)
}

// Whether the debt cancels as much of its creditor's claims as it can, and each in proportion.
pub spec fn Mutual.leaves(self, amounts: [Amount], left: [Amount]) -> Bool {
  @total_of(amounts) - @total_of(left) == min(@debt.units, @total_of(amounts))
    and every at in @claims {
      at < amounts.size
        and at < left.size
        and is_share(
          amounts[at].units - left[at].units,
          @debt.units,
          amounts[at].units,
          @total_of(amounts),
        )
    }
}

// No claim is listed twice, by one creditor or by two.
pub spec fn are_separate(accounts: [Mutual]) -> Bool {
  opaque
  every a, one in accounts {
    every b, other in accounts {
      every i, at in one.claims {
        every j, other_at in other.claims {
          if at == other_at { a == b and i == j }
        }
      }
    }
  }
}

// What's left of each claim after set-off, if every dispute is upheld, and however they end.
pub data Owed { if_upheld: List<Amount>, certain: List<Amount> }

pub fn owed_on(claims: [Claim], accounts: [Mutual]) -> Owed {
  proved require are_separate(accounts)
  claim result.if_upheld.size == claims.size
    and result.certain.size == claims.size
    and every at, each in claims {
      result.certain[at] <= result.if_upheld[at] <= each.amount
        and result.certain[at].units <= each.amount.units - each.disputed.units
    }

  claim every account in accounts {
    account.leaves(claims.map(each => each.amount), result.if_upheld)
  }

  claim if every each in claims { each.disputed == 0 } { result.certain == result.if_upheld }

  amounts = claims.map(each => each.amount)
  undisputed = claims.map(each => Amount(each.amount - each.disputed))
  if_upheld = balances(amounts, accounts)
  if_rejected = balances(undisputed, accounts)

  // The two set-offs may round an odd cent different ways.
  certain: List<Amount> = List.filled_by(claims.size, at => min(if_rejected[at], if_upheld[at]))
  Owed { if_upheld, certain }
}

// Returns what's left of each claim. A debt is spread over its creditor's claims in
// proportion, so that neither side chooses to cancel the claim that suits it.
fn balances(amounts: [Amount], accounts: [Mutual]) -> List<Amount> {
  proved require are_separate(accounts)
  claim result.size == amounts.size and every i in 0..amounts.size { result[i] <= amounts[i] }
  claim every account in accounts { account.leaves(amounts, result) }

  var left = copy amounts
  for done, account in accounts {
    invariant every i in 0..done { accounts[i].leaves(amounts, left) }

    spec before = left
    offset(edit left, amounts, account)
    prove every i in 0..done { accounts[i].leaves(amounts, left) } by {
      prove every at in accounts[i].claims { not account.claims.has(at) and left[at] == before[at] }
    }
  }

  left
}

fn offset(edit left: List<Amount>, amounts: [Amount], account: Mutual) {
  proved require left.size == amounts.size
  proved require every j, at in account.claims {
    every i in 0..j { account.claims[i] != at }
  }

  claim left.size == amounts.size and account.leaves(amounts, left)
  claim every i in 0..left.size {
    if account.claims.has(i) { left[i] <= amounts[i] } else { left[i] == (old left)[i] }
  }

  shares = pro_rata(account.debt, account.claims.map(at => amounts[at]))
  for nth, at in account.claims {
    invariant left.size == amounts.size
    invariant every i in 0..nth {
      left[account.claims[i]] == amounts[account.claims[i]] - shares[i]
    }

    invariant every i in 0..left.size { account.claims.has(i) or left[i] == (old left)[i] }

    left[at] = amounts[at] - shares[nth]
  }

  prove total(account.claims.map(at => amounts[at])) == account.total_of(amounts)
  prove total(shares) == account.total_of(amounts) - account.total_of(left)
}
