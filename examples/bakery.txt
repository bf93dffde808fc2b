Distribution for Harbor Bakery Ltd

COST                Amount      Paid
Liquidator's fee  8,000.00  8,000.00

CLASS           Owed       Paid  Cents on the dollar
preferred  12,000.00  12,000.00               100.00
ordinary   70,000.00  30,000.00                42.85

CLAIM     Creditor      Class        Claimed   Set off   Dividend
wages     Staff         preferred  12,000.00      0.00  12,000.00
flour     Mill & Co     ordinary   35,000.00  5,000.00  12,857.14
rent      Quay Estates  ordinary   30,000.00      0.00  12,857.14
director  J. Baker      ordinary   10,000.00      0.00   4,285.72
deposit   Corner Cafe   ordinary      500.00    500.00       0.00

CREDITOR        Claimed   Set off    Pay now
Staff         12,000.00      0.00  12,000.00
Mill & Co     35,000.00  5,000.00  12,857.14
Quay Estates  30,000.00      0.00  12,857.14
J. Baker      10,000.00      0.00   4,285.72
Corner Cafe      500.00    500.00       0.00

STILL OWES THE COMPANY  Amount
Corner Cafe             300.00

TOTALS                     Amount
Costs                    8,000.00
Payments to creditors   42,000.00
Surplus to the company       0.00
Proceeds                50,000.00
