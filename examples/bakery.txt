Distribution for Harbor Bakery Ltd

COST                Amount      Paid
Liquidator's fee  8,000.00  8,000.00

CLASS           Owed       Paid  Cents on the dollar
preferred  12,000.00  12,000.00               100.00
ordinary   75,000.00  30,000.00                40.00

CLAIM     Creditor      Class        Claimed   Dividend
wages     Staff         preferred  12,000.00  12,000.00
flour     Mill & Co     ordinary   35,000.00  14,000.00
rent      Quay Estates  ordinary   30,000.00  12,000.00
director  J. Baker      ordinary   10,000.00   4,000.00

CREDITOR        Claimed    Pay now
Staff         12,000.00  12,000.00
Mill & Co     35,000.00  14,000.00
Quay Estates  30,000.00  12,000.00
J. Baker      10,000.00   4,000.00

TOTALS                     Amount
Costs                    8,000.00
Payments to creditors   42,000.00
Surplus to the company       0.00
Proceeds                50,000.00
