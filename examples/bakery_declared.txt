Distribution for Harbor Bakery Ltd

ASSET             Proceeds  Sale costs  To secured  To general funds
Building        205,000.00    5,000.00  200,000.00              0.00
Ovens            50,000.00        0.00   50,000.00              0.00
Stock and cash   50,000.00        0.00        0.00         50,000.00

COLLATERAL  Claim         Amount
Building    mortgage  130,000.00
Building    loan       70,000.00
Ovens       mortgage   50,000.00

COST                Amount      Paid
Liquidator's fee  8,000.00  8,000.00

CLASS                          Owed        Paid  Reserved  Cents on the dollar
secured (on collateral)  280,000.00  250,000.00      0.00                89.28
preferred                 12,000.00   12,000.00      0.00               100.00
ordinary                 100,000.00   11,000.00  1,500.00                12.50

CLAIM     Creditor       Class         Claimed   Set off  Collateral   Dividend
mortgage  First Bank     ordinary   180,000.00      0.00  180,000.00       0.00
loan      Quick Finance  ordinary   100,000.00      0.00   70,000.00   3,750.00
wages     Staff          preferred   12,000.00      0.00        0.00  12,000.00
flour     Mill & Co      ordinary    35,000.00  5,000.00        0.00   3,750.00
rent      Quay Estates   ordinary    30,000.00      0.00        0.00   3,750.00
director  J. Baker       ordinary    10,000.00      0.00        0.00   1,250.00
deposit   Corner Cafe    ordinary       500.00    500.00        0.00       0.00

DISPUTE   Disputed  Reserved
rent     12,000.00  1,500.00

HANDED OVER BY  To               Amount
J. Baker        Quick Finance  1,250.00

CREDITOR          Claimed   Set off     Pay now  Reserved
First Bank     180,000.00      0.00  180,000.00      0.00
Quick Finance  100,000.00      0.00   75,000.00      0.00
Staff           12,000.00      0.00   12,000.00      0.00
Mill & Co       35,000.00  5,000.00    3,750.00      0.00
Quay Estates    30,000.00      0.00    2,250.00  1,500.00
J. Baker        10,000.00      0.00        0.00      0.00
Corner Cafe        500.00    500.00        0.00      0.00

STILL OWES THE COMPANY  Amount
Corner Cafe             300.00

TOTALS                      Amount
Costs                    13,000.00
Payments to creditors   273,000.00
Reserves                  1,500.00
Kept back                17,500.00
Surplus to the company        0.00
Proceeds                305,000.00
