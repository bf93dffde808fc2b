# Notes

## Rules that must always hold
A payee is a creditor or a general cost. Rules 3 to 10 are about the shares, which are worked out after any cut, and take back nothing that was sent.

1. All that was sent, the company's too, new payments, costs, reserves and what's kept back equal the proceeds to the cent.
2. Nobody recovers more in all than their claim, however many assets secure it.
3. A lower class gets no general funds until every higher class is paid or fully reserved for.
4. Creditors in one class get the same cents on the dollar, to within a cent.
5. A later pledge gets nothing from an asset until the earlier ones are covered.
6. Nothing is paid on a disputed amount, and what it would get is kept in reserve.
7. A junior's money goes only to those whom it stands behind, and it keeps nothing until each of them is paid or reserved for in full.
8. Nobody is paid now what an outcome of the disputes would make them give back, odd cents aside. The exception is where a senior who shares a junior with another was sent more than is payable to it. If no collateral is in doubt, nothing waits there, and another junior may have to give some back. docs/limits.md has an example.
9. Unless payments wait under rule 14, each creditor is paid now at least its own money, which is what it would be paid now with no agreements, plus a part of the own money of each of its juniors, up to what it's owed if every dispute fails, less all that its seniors could be short of before any handover.
   - Its part is in proportion to what that junior's seniors are each short of after set-off and their own money, counting disputes as upheld for the others and as failed for this one. Each part may be a cent low.
   - What a senior could be short of counts collateral that a dispute could send elsewhere (`at_risk`), but no other disputed amount that its collateral covers.
10. Standing behind one more creditor, who's whole without any handover and stands behind nobody, changes nobody's total of payment and reserve.
11. Nobody who's ahead gets new money, paid or reserved.
12. Send what a run says, enter that, and run it again. Odd cents aside, no creditor or cost is due more, nor is the company, and the reserves are the same. The exception is the rare tangles of agreements in which the search misses the least cut, which docs/limits.md has to give.
13. Odd cents aside, no claim in the declared class has a dividend above the declared rate.
14. However the disputes end, sending what a run says never causes or enlarges a missing sum, odd cents aside, so it never leaves secured creditors shorter of their collateral. New payments wait as far as that needs, which outranks every rule on the least that's paid now, and changes no refusal.
    - Once what's kept back has borne the wait, each payee is paid what would be payable to it after a deeper cut, and no less than the collateral that it's sure of.
    - Nothing waits if no creditor was sent more than is payable to it, or if every creditor's share is all that it's owed. So a surplus never waits.

## Other rules
These are the rules that SPEC.md, README.md and its pages in docs/ don't give.

On set-off and collateral:

- A claim bears no interest, and what a creditor still owes the company isn't counted in the proceeds.
- Pledges have no equal ranks. Lenders who share a pledge are entered as one claim.
- A secured claim that names any class but ordinary is refused.
- A claim looks first to the assets on which it's listed first, then second, and so on. It's spread over those at one level by what's left of each.
- A claim of nothing keeps its place on an asset, so whoever is listed after it is still second there.
- Where marshalling could help pledges on several assets, it frees each in proportion to what the earlier claim took from it. In a tangle of several such claims, the order of the assets may decide who gains.

On the general funds:

- A sale that cost more than it made adds its loss to the general costs.
- If the general funds can't meet the costs, the costs share them in proportion.
- Odd cents go to the shares that rounding cut most, and in a tie to the one listed first. Cents on the dollar, and the payable part of a partly disputed dividend, round down.

On disputes:

- Only a claim's amount can be disputed, and not its class, its pledges or a debt to the company.
- Collateral pays the undisputed part of a claim first.
- A partly disputed claim is paid its class's rate on the undisputed part, even where it's sure of more. A sole creditor with 500 of its 1,000 in dispute is paid 50 of an estate of 100.
- An undisputed claim can have a reserve too, where a dispute could change its set-off, what marshalling wins for it, or a handover.

On agreements:

- A junior hands over what its collateral brings too. No outsider's share changes, so a preferred creditor can hand its own dividend to an ordinary one while its class is still short.
- Whoever stands behind a creditor also stands behind all whom that one stands behind. "Junior" and "senior" include those, in every rule.
- Money is handed over in rounds, with every figure taken as the round begins. Each junior offers all that it holds, including what it was handed, to all its seniors, in proportion to what they're short of. Each senior takes up to what it's short of, the same fraction of every offer. Rounds go on until no junior holds anything while a senior of its own is short. A tied odd cent goes by the order of the creditors, not of the agreements.

On later distributions:

- The cut is the least sum that covers all that's ahead, measured against the shares after that cut. It changes no collateral or set-off.
- Where a cut leaves odd cents, it can be deeper to pay for them. A payee keeps a cent that rounding gave it at a deeper cut that was tried. Cents that are still left go to those who'd get them with one cent less cut, seniors before their juniors.
- Whether a payee or the company was sent too much is judged with every dispute upheld. The company can't be ahead.
- A junior who's ahead of a senior that isn't whole is refused even if it's ahead by a cent, or was rightly paid at the time.
- Only the first mistake in what was sent is reported: a wrong entry, then a cost, a creditor or the company that was sent too much, then a missing sum, and then a junior who's ahead.
- The costs of a sale that its asset bears are never entered as sent, so TOTALS always has them under "Costs".

On a declared dividend:

- The rate applies to what the class is owed after set-off and collateral, with every dispute upheld. The class shows the rate that it gets, so rounding up can put a class that's owed under 100.00 above the declared rate.
- `kept_back` is 0.00 if nothing is declared. The report has the row "Kept back" just where something is declared, even if it's 0.00.

On names and the report:

- The table of who still owes the company also lists a creditor who would owe only if disputes failed.
- A dot above an i never tells two names apart, whatever other accent it has.
