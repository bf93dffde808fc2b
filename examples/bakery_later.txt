Distribution for Harbor Bakery Ltd

ASSET             Proceeds  Sale costs  To secured  To general funds
Building        205,000.00    5,000.00  200,000.00              0.00
Ovens            50,000.00        0.00   50,000.00              0.00
Stock and cash   54,000.00        0.00        0.00         54,000.00

COLLATERAL  Claim         Amount
Building    mortgage  130,000.00
Building    loan       70,000.00
Ovens       mortgage   50,000.00

COST                Amount  Already sent  Pay now  Ahead
Liquidator's fee  8,000.00      8,000.00     0.00   0.00

CLASS                          Owed        Paid  Reserved  Cents on the dollar
secured (on collateral)  280,000.00  250,000.00      0.00                89.28
preferred                 12,000.00   12,000.00      0.00               100.00
ordinary                 120,000.00   28,080.02  3,120.00                26.00

CLAIM     Creditor       Class         Claimed   Set off  Collateral   Dividend
mortgage  First Bank     ordinary   180,000.00      0.00  180,000.00       0.00
loan      Quick Finance  ordinary   100,000.00      0.00   70,000.00   7,800.01
wages     Staff          preferred   12,000.00      0.00        0.00  12,000.00
flour     Mill & Co      ordinary    35,000.00  5,000.00        0.00   7,800.01
rent      Quay Estates   ordinary    30,000.00      0.00        0.00   7,800.00
director  J. Baker       ordinary    10,000.00      0.00        0.00   2,600.00
deposit   Corner Cafe    ordinary       500.00    500.00        0.00       0.00
repairs   Late           ordinary    20,000.00      0.00        0.00   5,200.00

DISPUTE   Disputed  Reserved
rent     12,000.00  3,120.00

HANDED OVER BY  To               Amount
J. Baker        Quick Finance  2,600.00

CREDITOR          Claimed   Set off  Already sent   Pay now  Reserved     Ahead
First Bank     180,000.00      0.00    180,000.00      0.00      0.00      0.00
Quick Finance  100,000.00      0.00     82,000.00      0.00      0.00  1,599.99
Staff           12,000.00      0.00     12,000.00      0.00      0.00      0.00
Mill & Co       35,000.00  5,000.00      9,000.00      0.00      0.00  1,199.99
Quay Estates    30,000.00      0.00      5,400.00      0.00  2,400.00      0.00
J. Baker        10,000.00      0.00          0.00      0.00      0.00      0.00
Corner Cafe        500.00    500.00          0.00      0.00      0.00      0.00
Late            20,000.00      0.00          0.00  5,200.00      0.00      0.00

STILL OWES THE COMPANY  Amount
Corner Cafe             300.00

TOTALS                      Amount
Already sent            296,400.00
Costs                     5,000.00
Payments to creditors     5,200.00
Reserves                  2,400.00
Surplus to the company        0.00
Proceeds                309,000.00
