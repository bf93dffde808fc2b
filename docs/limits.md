# Limits

This page gives the known limits of the program. [README.md](../README.md) explains its terms, and [later.md](later.md) explains later distributions. Handovers are made in *rounds*, which [NOTES.md](../NOTES.md) describes.

## Where a reserve may be more than any outcome needs

The program doesn't try every way that the disputes could end. It pays what a worst case leaves, and in these places that can be worse than any real outcome:

- **Collateral that marshalling won for a claim.** While any claim that's linked to it through shared assets is in dispute, however small, it waits up to the shortfalls of the other linked claims. Those that rank behind it on all their assets don't count.
- **A creditor who stands behind another.** It's paid at least its own money, which is what it would be paid with no agreements, and a part of each junior's, less all that its own seniors could be short of, though others may end up bearing some of that. That may leave nothing. It's counted as recovering the least while its seniors need the most, which may be in different outcomes.
- **A creditor whom others stand behind.** Of each junior's money, it can count on its offer in the first round, or else on all that the junior's other seniors can't need, leaving out those who stand behind it too. More may be sure to come in a later round, and yet wait while anything in the estate is in dispute. So may a junior's disputed collateral on which the senior has the next pledge.
- **Creditors who are nearly alike.** Those whose claims are all undisputed, unsecured and in one class, and who have the same seniors and juniors, directly or through others, are *alike*. Odd cents aside, each is paid at least its part of what they would be as one creditor, in proportion to what each is owed after set-off. Any others count as each other's rivals.
- **Dividends.** They're counted at the rate with every dispute upheld, even where the worst case is that one fails, which raises the rate. That affects a partly disputed claim, and anyone whose set-off or handover a dispute could change.
- **Odd cents,** as each payable share rounds down.

## Odd cents

**Odd cents can add up where many juniors stand behind many seniors,** since each tie favors the senior who's listed first. Say that 1,000 juniors each stand behind the same 1,000 seniors, everyone claims 100, and there's 50,000 of cash. The first 500 seniors get 55.00, and the rest 45.00.

## More may wait than any outcome needs

When [a payment waits for collateral](later.md#when-a-payment-waits-for-collateral), the wait is never more than the collateral that's in doubt, which is what would be reserved if there were no general funds. Within that, it errs on the safe side in these ways:

- Creditors are linked if they share an asset, or if one is secured and stands behind the other, directly or through others. All of their doubtful collateral is counted as going to whichever of them has had least in advance, even if that one couldn't get it or isn't owed so much.
- How much of it is in doubt is a worst case, as [above](#where-a-reserve-may-be-more-than-any-outcome-needs).
- A dividend waits even if its payee is the one who would get the collateral.
- Reserved dividends count toward making the collateral up, but not once any junior has had or is paid anything, since it might then have to give some back.

## A junior may have to give money back

This is the exception to rule 8 in [NOTES.md](../NOTES.md). A junior may have to give money back once a dispute ends, if a senior who shares a junior with another was sent more than is payable to it. Nothing waits for that, since no sum is missing and nobody's collateral is short.

Say that there's 1,850 of cash. A claims 1,000, was sent 650, and has since had 350 disputed. B claims 1,000, and J claims 600 and stands behind both. S claims 100, all disputed, and K claims 1,000 and stands behind S. The run pays B 650 and K 450. If A's dispute then fails, more of J's money is B's, the cut deepens, and the estate is refused until K gives back 25.66.

## The limit on running it again

Once a run's payments are entered, the next run normally finds nothing more due, and the same reserves. **In rare tangles of agreements that can fail.** The rounds can give a creditor less as the funds grow, so a cut can be enough although a deeper one isn't. The search allows for that, but tries at most 128 more cuts for it, however large the sums. It can miss one at which such a share is just turning, or one that's enough only by a small claim's odd cent. It then takes a deeper cut, with other sums ahead, or wrongly says that money is missing.

For example, A is owed 500, B 100 (preferred), C 300, D 200 and E 20 (in a class below ordinary). Collateral pays A 250, C 150 and D 200, and there's 51 of cash. B and C stand behind A, D stands behind B and C, and E was sent 20. The run is right, but once its payments are entered, 3.23 is said to be missing. If only a run's own payments were added, go by that earlier run.

## Names

Names and ids match whatever their case and surrounding spaces. Any run of Unicode white space counts as one space, and U+00AD, U+200B, U+2060 and U+FEFF count as nothing, even within such a run. I, i, ı and İ count as one letter, and the apostrophes U+0027, U+2018, U+2019 and U+02BC as one. **Other look-alikes remain different names,** such as a Latin and a Cyrillic "a", or a hyphen and a dash. A name that's blank by those rules, or holds a control character, is refused.

## Time and memory

An estate of 100,000 claims takes about a second, even with most creditors ahead. If they all have agreements too, it takes about 4, since finding a cut works the shares out 30 times or more. Payments that wait take as many again, which makes that 3 seconds, or about 7 with agreements. Time grows with the square of the size of a tangle, so 20,000 assets under one pledge with half pledged again take under a minute. A claim that failed is slow in the same way: with an `amount` of 0, it takes 3 seconds if it's pledged on 20,000 assets, and 95 if on 100,000. 100,000 lenders whom two assets rank in opposite orders take about 20 seconds. So does a dispute among 20,000 creditors who share one junior, each have another of their own and also stand behind someone. Time also grows with the number of classes times the number of claims.

**A chain of agreements is practical to about 1,000 deep.** Its time can grow with the cube of its depth. A chain of 500 takes up to 2 seconds. One of 1,000 usually takes 1 to 4 seconds, and 20 if equal claims are nearly paid in full. One of 3,000 takes 15 seconds or much more, and most of a gigabyte. A cut multiplies those times, by about ten in the one chain of 1,000 that was measured, and a payment that waits by about as much.
