// Offsets what a creditor owes the company against what the company owes that creditor.
import ./money { Amount, pro_rata }

// One creditor's debt to the company, and the positions of its claims.
pub data Mutual { debt: Amount, claims: List<Size> }

// Returns how much of each claim is canceled. A debt is spread over its creditor's claims in
// proportion, so that neither side chooses to cancel the claim that suits it.
pub fn offsets(amounts: [Amount], accounts: [Mutual]) -> List<Amount> {
  claim result.size == amounts.size and every i in 0..amounts.size { result[i] <= amounts[i] }

  var canceled = List.filled(amounts.size, Amount(0))
  for account in accounts {
    shares = pro_rata(account.debt, account.claims.map(at => amounts[at]))
    for nth, at in account.claims { canceled[at] = shares[nth] }
  }

  canceled
}
