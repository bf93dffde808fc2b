{
  "company": "Harbor Bakery Ltd",
  "ranking": ["preferred", "ordinary"],
  "assets": [
    {"name": "Building", "proceeds": 205000, "sale_costs": 5000, "secures": ["mortgage", "loan"]},
    {"name": "Ovens", "proceeds": 50000, "secures": ["mortgage"]},
    {"name": "Stock and cash", "proceeds": 50000}
  ],
  "costs": [
    {"name": "Liquidator's fee", "amount": 8000}
  ],
  "claims": [
    {"id": "mortgage", "creditor": "First Bank", "amount": 180000},
    {"id": "loan", "creditor": "Quick Finance", "amount": 100000},
    {"id": "wages", "creditor": "Staff", "amount": 12000, "class": "preferred"},
    {"id": "flour", "creditor": "Mill & Co", "amount": 35000},
    {"id": "rent", "creditor": "Quay Estates", "amount": 30000, "disputed": 12000},
    {"id": "director", "creditor": "J. Baker", "amount": 10000},
    {"id": "deposit", "creditor": "Corner Cafe", "amount": 500}
  ],
  "debts_to_company": [
    {"creditor": "Mill & Co", "amount": 5000},
    {"creditor": "Corner Cafe", "amount": 800}
  ],
  "agreements": [
    {"creditor": "J. Baker", "stands_behind": "Quick Finance"}
  ],
  "declared": {"class": "ordinary", "cents_on_the_dollar": 12.5}
}
