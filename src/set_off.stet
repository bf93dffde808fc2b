// Offsets what a creditor owes the company against what the company owes that creditor.
import ./money { Amount, pro_rata }

// One creditor's debt to the company, and the positions of its claims.
pub data Mutual { debt: Amount, claims: List<Size> }

// Returns what's left of each claim. A debt is spread over its creditor's claims in
// proportion, so that neither side chooses to cancel the claim that suits it.
pub fn balances(amounts: [Amount], accounts: [Mutual]) -> List<Amount> {
  claim result.size == amounts.size and every i in 0..amounts.size { result[i] <= amounts[i] }

  var left = copy amounts
  for account in accounts {
    shares = pro_rata(account.debt, account.claims.map(at => amounts[at]))
    for nth, at in account.claims { left[at] = amounts[at] - shares[nth] }
  }

  left
}
