# Paying in stages

This page follows on from [README.md](../README.md), which explains its terms. Most of its examples change [the bakery's estate](../examples/bakery.json).

## When a dispute ends

Set the claim's `amount` and `disputed` to the result, and run it again. Keep a claim that failed, with its pledges and agreements and an `amount` of 0, since taking it out can move money that's already been paid. Enter what was sent too, as below. While other disputes remain, the payable part of a share can fall below what was sent. The difference then comes off that creditor's reserve, and needn't be asked back.

## A later distribution

Keep the proceeds, costs and claims whole, from the start of the liquidation, and list in `sent` all that has gone out. Say that the bakery's liquidator has sent his fee and every "Pay now" of the first report. Then the stock makes 4,000 more, and Late proves an ordinary claim of 20,000. In [examples/bakery_later.json](../examples/bakery_later.json) he raises those proceeds to 54,000, adds the claim, and enters:

    "sent": [
      {"cost": "Liquidator's fee", "amount": 8000},
      {"creditor": "First Bank", "amount": 180000},
      {"creditor": "Quick Finance", "amount": 82000},
      {"creditor": "Staff", "amount": 12000},
      {"creditor": "Mill & Co", "amount": 9000},
      {"creditor": "Quay Estates", "amount": 5400}
    ]

That prints [examples/bakery_later.txt](../examples/bakery_later.txt), which includes:

    CREDITOR          Claimed   Set off  Already sent   Pay now  Reserved     Ahead
    Quick Finance  100,000.00      0.00     82,000.00      0.00      0.00  1,599.99
    Mill & Co       35,000.00  5,000.00      9,000.00      0.00      0.00  1,199.99
    Quay Estates    30,000.00      0.00      5,400.00      0.00  2,400.00      0.00
    Late            20,000.00      0.00          0.00  5,200.00      0.00      0.00

He holds 7,600: the new 4,000, and the 3,600 that he'd reserved. That's enough to bring Late and Quay Estates to 26 cents on the dollar. Quick Finance and Mill & Co had 30, so they're *ahead* of their shares. They keep that, and get nothing until the others have caught up. He sends Late 5,200, and adds it to `sent` for next time.

The shares are worked out as if the general funds were cut by all that's ahead, so anything that's kept back bears that first, then the lowest class, and the costs last. **Pay from "Pay now" in the COST and CREDITOR tables,** which is `paid` in the library and the JSON, beside `sent` and `ahead`. The tables of classes, claims, disputes and handovers show whole shares, with nothing taken off for what was sent. After a cut, a payee's share can be odd cents above theirs, up to about a cent for each cost and two for each claim in the estate.

Enter a surplus that was paid as `{"company": "Harbor Bakery Ltd", "amount": 500}`. Such entries count under "Already sent", and add up to `sent_to_company` in the library and the JSON. `surplus` is then what's still to go.

An estate with `sent` can be refused for these reasons:

| If it's refused because | Then |
|-|-|
| an entry names several payees, none or an unknown one | Give it just a `creditor`, a `cost` or the `company`, named as in the report. `sent[0]` is the first entry. A loss on a sale is the cost "Loss on selling" and the asset's name |
| several costs have an entry's name | Rename those costs, or enter them as one |
| a payee was sent more than it's owed | Check its cost, or its claims and debts. If they're right, get the excess back and take it off the entry |
| the company was sent more than its surplus | If a dividend is declared, take `declared` out, since there's no surplus until then. Otherwise get the excess back and take it off the entry |
| a sum is missing | Look for proceeds that were left out, or a payment that was entered twice. Otherwise money that belongs to secured claims was spent. Get that sum back from those who were paid from the general funds, and take it off their entries. Or have it made good, and enter it as a new asset |
| a junior is ahead while its senior isn't whole | Get that sum back from the junior, and take it off its entry. If it pays the senior directly, add that to the senior's entry too. Run it again, since another junior may be ahead as well. The sum is all that it's ahead by, and can be far more than is needed: after a late cost of 0.01, it may be enough to return that cent |

## When a payment waits for collateral

What a creditor was sent counts against its reserve. So collateral that's reserved for a dispute may no longer be in hand, although the dispute could still give it to someone else. New payments then wait in its place: they're reserved for the same payees, so that sending what a run says never causes or enlarges a missing sum, odd cents aside. No share or sum ahead changes.

Say that Land made 100,000, and secures Bank's disputed mortgage and then Lender's loan, of 100,000 each. Bank was sent a dividend of 40,000 on an overdraft, Lender was sent 20,000, and only Land's money is left. A late fee's share is then 40,000, but if the mortgage fails, Lender is due 80,000. So the report has:

    COST     Amount  Already sent    Pay now   Reserved  Ahead
    Fee   60,000.00          0.00  20,000.00  20,000.00   0.00

That column is there only if some cost has a reserve. It's each cost's `reserved` in the library and the JSON, and counts under "Reserves". The wait falls as a cut does: on what's kept back, then the lowest class, and the costs last. Nothing waits if nothing was sent, or if no asset is pledged twice and no secured creditor stands behind another.

[More may wait than any outcome needs](limits.md#more-may-wait-than-any-outcome-needs).

## A declared dividend

To pay a round rate and keep the rest for late claims and costs, declare it for one class. [examples/bakery_declared.json](../examples/bakery_declared.json) is the bakery with:

    "declared": {"class": "ordinary", "cents_on_the_dollar": 12.5}

That prints [examples/bakery_declared.txt](../examples/bakery_declared.txt), which includes:

    CLASS                          Owed        Paid  Reserved  Cents on the dollar
    secured (on collateral)  280,000.00  250,000.00      0.00                89.28
    preferred                 12,000.00   12,000.00      0.00               100.00
    ordinary                 100,000.00   11,000.00  1,500.00                12.50

    TOTALS                      Amount
    Costs                    13,000.00
    Payments to creditors   273,000.00
    Reserves                  1,500.00
    Kept back                17,500.00
    Surplus to the company        0.00
    Proceeds                305,000.00

The class gets that rate on all that it's owed, rounded up to a cent, or less if the funds don't reach it. What's kept back is reserved for nobody, and is `kept_back` in the library and the JSON. Both also repeat `declared`, if it was entered.

**While the rate leaves its class short, lower classes get nothing,** and their money is kept back too. Nor is there a surplus while anything is declared, even 100. Take `declared` out for the final distribution.

**A rate for a class that's owed nothing keeps nothing back** from the lower classes, since that class is whole. They're paid as usual, with no warning, and a late claim in the declared class may then get nothing. To keep money for it, enter it as disputed, or declare a rate for the lower class.

The rate counts from the start of the liquidation. So to pay 15 more after 25, enter what was sent, as above, and declare 40. One who was sent more than its share at the declared rate is ahead, and what's kept back bears that first.
