# Notes

## Open questions
1. **Should a junior's payment wait where no collateral is in doubt?** The ticket says that nothing waits if no asset is pledged twice and no secured creditor stands behind another, and that's kept. But rule 8 can then fail, if a senior who shares a junior was sent more than is payable to it. Say that there's 1,850 of cash. A claims 1,000, was sent 650, and has since had 350 disputed. B claims 1,000, and J claims 600 and stands behind both. S claims 100, all disputed, and K claims 1,000 and stands behind S. The run pays B 650 and K 450. If A's dispute then fails, more of J's money is B's, the cut deepens, and the estate is refused until K gives back 25.66. No sum is missing, and nobody's collateral is short.

## Rules that must always hold
A payee is a creditor or a general cost. Rules 3 to 10 are about the shares, which are worked out after any cut, and take back nothing that was sent.

1. All that was sent, the company's too, new payments, costs, reserves and what's kept back equal the proceeds to the cent.
2. Nobody recovers more in all than their claim, however many assets secure it.
3. A lower class gets no general funds until every higher class is paid or fully reserved for.
4. Creditors in one class get the same cents on the dollar, to within a cent.
5. A later pledge gets nothing from an asset until the earlier ones are covered.
6. Nothing is paid on a disputed amount, and what it would get is kept in reserve.
7. A junior's money goes only to those whom it stands behind, and it keeps nothing until each of them is paid or reserved for in full.
8. Nobody is paid now what an outcome of the disputes would make them give back, odd cents aside. The open question is an exception.
9. Unless payments wait under rule 14, a creditor who stands behind nobody is never paid less now than it would be in an estate with no agreements.
10. Standing behind one more creditor, who's whole without any handover and stands behind nobody, changes nobody's total of payment and reserve.
11. Nobody who's ahead gets new money, paid or reserved.
12. Send what a run says, enter that, and run it again. Odd cents aside, no creditor or cost is due more, nor is the company, and the reserves are the same. The owner excepts the rare tangles of agreements in which the search misses the least cut, so long as README.md gives that limit.
13. Odd cents aside, no claim in the declared class has a dividend above the declared rate.
14. However the disputes end, sending what a run says never causes or enlarges a missing sum, odd cents aside. So it never leaves secured creditors shorter of their collateral. This outranks every rule on the least that's paid now.

## Other rules
SPEC.md names no country's law. The owner has settled these seven points:

1. **Set-off.** A creditor's debt offsets all of its claims, in proportion, before any collateral is used.
2. **Collateral that was pledged twice.** The claims are paid in the order that the asset lists them. There are no equal ranks: enter lenders who share a pledge as one claim.
3. **Marshalling.** A creditor with several assets must leave one for a later pledge. It's moved to collateral that would otherwise be left over. That comes at the cost of the general funds.
4. **Standing behind another creditor** means handing over all that one recovers, from collateral too, until the other is paid or reserved for in full. The class ranking is applied first, and nobody else's share changes. So a preferred creditor can hand its own dividend to an ordinary one while its class is still short.
5. **The general costs** can't be taken from collateral. An asset bears only the costs of its own sale.
6. **A secured claim can't be preferred too.** SPEC.md makes every shortfall ordinary, so a secured claim that names another class is refused.
7. **Only a claim's amount can be disputed,** and not its class, its pledges or a debt to the company.

And in detail:

- A claim looks first to the assets on which it's listed first, then second, and so on. It's spread over those at one level by what's left of each.
- A claim of nothing keeps its place on an asset, so whoever is listed after it is still second there.
- Where marshalling could help pledges on several assets, it frees each in proportion to what the earlier claim took from it. In a tangle of several such claims, the order of the assets may decide who gains.
- Odd cents go to the shares that rounding cut most, and in a tie to the one listed first. Cents on the dollar, and the payable part of a partly disputed dividend, round down.
- If the general funds can't meet the costs, the costs share them in proportion. A sale that cost more than it made adds its loss to those costs.
- Collateral pays the undisputed part of a claim first.
- A partly disputed claim is paid its class's rate on the undisputed part, even where it's sure of more. A sole creditor with 500 of its 1,000 in dispute is paid 50 of an estate of 100.
- A claim's collateral is never held back on account of the shortfall of another claim that ranks behind it on every asset that secures that other claim.
- An undisputed claim can have a reserve too, where a dispute could change its set-off, what marshalling wins for it, or a handover. README.md says where a reserve errs on the safe side.
- A creditor's own money is what it would be paid now if there were no agreements. One who stands behind nobody is paid now at least its own money, plus a share of the own money of each who stands behind it, directly or through others, up to what it's owed if every dispute fails. The share is at least in proportion to what that junior's seniors are each short of after set-off and their own money, counting disputes as upheld for the others and as failed for this one. Each share may be a cent low.
- Every other creditor is paid now at least that too, less all that those whom it stands behind, directly or through others, could be short of before any handover. That counts collateral that a dispute could send elsewhere (`at_risk`).
- Creditors are alike if all their claims are undisputed, unsecured and in the same class, and they have the same seniors and the same juniors, directly or through others. Odd cents aside, what's payable to each is at least its part of what would be payable to them all as one creditor, in proportion to what each is owed after set-off.
- A junior's money doesn't wait for a disputed amount that its senior's collateral covers, unless marshalling could send that collateral elsewhere.
- Whoever stands behind a creditor also stands behind all whom that one stands behind.
- Money is handed over in rounds, with every figure taken as the round begins. Each junior offers all that it holds, including what it was handed, to all whom it stands behind, in proportion to what they're short of. Each senior takes up to what it's short of, the same fraction of every offer. Rounds go on until no junior holds anything while a senior of its own is short. A tied odd cent goes by the order of the creditors, not of the agreements.
- The rounds stand even in the rare tangles where one more agreement in a creditor's favor costs it more than odd cents.
- The handovers list each pair once, with its total.
- A dot above an i never tells two names apart, whatever other accent it has.
- A claim bears no interest, and what a creditor still owes the company isn't counted in the proceeds.

On later distributions:

- A payee's share is its payment plus its reserve, by the rules above. One who was sent more is ahead by the difference, and keeps it.
- All shares are worked out as if the general funds were cut by the least sum that covers all that's ahead, measured against the shares after that cut. Collateral and set-off don't change.
- The rounds stand, and not every cut need be tried. How many are tried hardly grows with the sums.
- Where there's a cut, a payee's share can be odd cents above what the tables of classes, claims and handovers give it, and the cut deeper to pay for them. A payee keeps a cent that rounding gave it at a deeper cut that was tried. Cents that are still left go to those who'd get them with one cent less cut, seniors before their juniors.
- What a creditor was sent counts first against the payable part of its share, and then against its reserve.
- As much of the new payments as rule 14 needs is reserved instead, for the same payees, costs included. That changes no share, no sum ahead and no refusal. README.md says where it errs on the safe side, but no more waits than the collateral that's in doubt: what would be reserved if there were no general funds.
- What's kept back bears that wait first. Each payee is then paid what would be payable to it after a deeper cut, and no less than the collateral that it's sure of. A surplus never waits.
- Nothing waits if no creditor was sent more than is payable to it, if every creditor's share is all that it's owed, or if no asset is pledged twice and no secured creditor stands behind another.
- An estate is refused if a payee was sent more than it's owed with every dispute upheld, or if cutting all the general funds isn't enough.
- The company can't be ahead. An estate is refused if it was sent more than its whole surplus, with every dispute upheld. While a dividend is declared there's none, so anything that it was sent is too much.
- An estate is also refused if a junior is ahead, while one whom it stands behind, directly or through others, is whole neither by what it was sent nor by its share before handovers. That's so even if it's ahead by a cent, or was rightly paid at the time.
- Only the first mistake in what was sent is reported: a wrong entry, then a cost, a creditor or the company that was sent too much, then a missing sum, and then a junior who's ahead.
- The costs of a sale that its asset bears are never entered as sent, so TOTALS always has them under "Costs".

On a declared dividend:

- The declared class gets the lesser of what would reach it and the declared rate on all that it's owed, rounded up to a cent. That's after set-off and collateral, with every dispute upheld, and counts from the start of the liquidation. It's shared, reserved for and handed over as usual.
- While that leaves the class short, lower classes get nothing. If it doesn't, as when 100 is declared or the class is owed nothing, they get what they would with nothing declared.
- All the general funds that no cost or class gets are kept back. They're reserved for nobody, and there's no surplus, even where 100 is declared and every claim is met.
- What's kept back bears a cut first. If it covers all that's ahead, no share changes, even by an odd cent.
- The class shows the rate that it gets, so rounding up can put a class that's owed under 100.00 above the declared rate.
- `kept_back` is 0.00 if nothing is declared. The report has the row "Kept back" just where something is declared, even if it's 0.00.
