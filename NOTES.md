# Notes

## Open questions
1. **Which gives way where the rounds and rule 9 clash?** In rare tangles, the rounds cost a creditor more than odd cents when one more stands behind it. A is owed 30,000, B and C 5,000 each, D 100,000, E 500,000 and F 30,000. Collateral pays D 1,000, E 5,000 and F 30,000, and there's nothing else. C stands behind B, D behind C, E behind A and C, and F behind E. A gets 27,342.78, but 27,278.25 if D stands behind A too. The program follows the rounds, and never pays such a creditor less than with no agreements. The alternative is another rule for sharing, since keeping rule 9 with this one would mean trying every subset of the agreements.

## Rules that must always hold
1. Payments, costs and reserves equal the proceeds to the cent.
2. Nobody recovers more than their claim, however many assets secure it.
3. A lower class gets no general funds until every higher class is paid or fully reserved for.
4. Creditors in one class get the same cents on the dollar, to within a cent.
5. A later pledge gets nothing from an asset until the earlier ones are covered.
6. Nothing is paid on a disputed amount, and what it would get is kept in reserve.
7. A junior's money goes only to those whom it stands behind, and it keeps nothing until each of them is paid or reserved for in full.
8. However the disputes end, nobody has to give back more than odd cents.
9. A creditor who stands behind nobody is never paid less now because others agreed to stand behind it. That's exact against an estate with no agreements. Between two sets of agreements, rounding can move odd cents.
10. Standing behind one more creditor, who's whole without any handover and stands behind nobody, changes nobody's total of payment and reserve.

## Other rules
SPEC.md names no country's law. The owner has settled these seven points:

1. **Set-off.** A creditor's debt offsets all of its claims, in proportion, before any collateral is used.
2. **Collateral that was pledged twice.** The claims are paid in the order that the asset lists them. There are no equal ranks: enter lenders who share a pledge as one claim.
3. **Marshalling.** A creditor with several assets must leave one for a later pledge. It's moved to collateral that would otherwise be left over. That comes at the cost of the general funds.
4. **Standing behind another creditor** means handing over all that one recovers, from collateral too, until the other is paid or reserved for in full. The class ranking is applied first, and nobody else's share changes. So a preferred creditor can hand its own dividend to an ordinary one while its class is still short.
5. **The general costs** can't be taken from collateral. An asset bears only the costs of its own sale.
6. **A secured claim can't be preferred too.** SPEC.md makes every shortfall ordinary, so a secured claim that names another class is refused.
7. **Only a claim's amount can be disputed,** and not its class, its pledges or a debt to the company.

And in detail:

- A claim looks first to the assets on which it's listed first, then second, and so on. It's spread over those at one level by what's left of each.
- A claim of nothing keeps its place on an asset, so whoever is listed after it is still second there.
- Where marshalling could help pledges on several assets, it frees each in proportion to what the earlier claim took from it. In a tangle of several such claims, the order of the assets may decide who gains.
- Odd cents go to the shares that rounding cut most, and in a tie to the one listed first. Cents on the dollar, and the payable part of a partly disputed dividend, round down.
- If the general funds can't meet the costs, the costs share them in proportion. A sale that cost more than it made adds its loss to those costs.
- Collateral pays the undisputed part of a claim first.
- A partly disputed claim is paid its class's rate on the undisputed part, even where it's sure of more. A sole creditor with 500 of its 1,000 in dispute is paid 50 of an estate of 100.
- A claim's collateral is never held back on account of the shortfall of another claim that ranks behind it on every asset that secures that other claim.
- An undisputed claim can have a reserve too, where a dispute could change its set-off, what marshalling wins for it, or a handover. README.md says where a reserve errs on the safe side.
- A creditor's own money is what it would be paid now if there were no agreements. One who stands behind nobody is paid now at least its own money, plus a share of the own money of each who stands behind it, directly or through others, up to what it's owed if every dispute fails. The share is at least in proportion to what that junior's seniors are each short of after set-off and their own money, counting disputes as upheld for the others and as failed for this one. Each share may be a cent low.
- Every other creditor is paid now at least that too, less all that those whom it stands behind, directly or through others, could be short of before any handover. That counts collateral that a dispute could send elsewhere (`at_risk`).
- A junior's money doesn't wait for a disputed amount that its senior's collateral covers, unless marshalling could send that collateral elsewhere.
- Whoever stands behind a creditor also stands behind all whom that one stands behind.
- Money is handed over in rounds, with every figure taken as the round begins. Each junior offers all that it holds, including what it was handed, to all whom it stands behind, in proportion to what they're short of. Each senior takes up to what it's short of, the same fraction of every offer. Rounds go on until no junior holds anything while a senior of its own is short. A tied odd cent goes by the order of the creditors, not of the agreements.
- The handovers list each pair once, with its total.
- A claim bears no interest, and what a creditor still owes the company isn't counted in the proceeds.
