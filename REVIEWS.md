# Reviews

## 2027-01-07, a second review, of 6762dc3

Two bugs were found. The first pays out money that belongs to a secured creditor. The code hasn't changed since the first review, below, so its bug is still open too.

### What was tried
- 100,000 small random estates that changed after a first run was paid: a late dispute, debt, pledge, agreement, claim, cost or declared rate, a later sale, another ranking, or arbitrary sums sent. Many had several claims to a creditor, and some had amounts of a few cents. Their disputes were then ended, before or after the second run was paid. None panicked. In 40, a run paid more than one outcome allowed, as in bug 1, or was accepted and then refused once a dispute ended.
- 6,000 estates in which up to 60 equal juniors each stand behind up to 60 seniors, and some with hundreds, for the time of a cut and for rule 12. Nothing was wrong.
- Amounts with exponents or in quotes, other encodings, the case of names in several languages, and a surplus or a loss on a sale that was already paid.
- 100,000 each of assets under one pledge, costs, claims by one creditor, and agreements in a circle.

### Bug 1: a later distribution spends collateral that's reserved for a dispute
The dispute is known from the start, and the liquidator sends just what each run says. Start from this estate:

    {"company": "Co",
     "assets": [{"name": "Land", "proceeds": 100000, "secures": ["mortgage", "loan"]},
                {"name": "Cash", "proceeds": 60000}],
     "claims": [{"id": "mortgage", "creditor": "Bank", "amount": 100000, "disputed": 100000},
                {"id": "overdraft", "creditor": "Bank", "amount": 200000},
                {"id": "loan", "creditor": "Lender", "amount": 100000}]}

The first run rightly pays Bank 40,000 and Lender 20,000, and reserves Land's 100,000. That's all that he then holds. A fee comes in, so add:

    "costs": [{"name": "Fee", "amount": 60000}],
    "sent": [{"creditor": "Bank", "amount": 40000}, {"creditor": "Lender", "amount": 20000}]

**The right answer** pays Fee no more than 20,000 now, and holds 80,000. If the mortgage fails, Land is Lender's, and Lender is due 80,000 more. The program itself gives Fee 20,000 and Lender 80,000 if the mortgage fails before this run. With just 20,000 sent to Fee, it accepts either outcome. Rule 8 says that however the disputes end, nobody has to give back more than odd cents, and README.md says that it reserves whatever depends on a dispute.

**The program** pays Fee 40,000 now and reserves only 60,000, with no warning. Enter that 40,000 as sent, and let the mortgage fail, with an `amount` and `disputed` of 0. It then exits with 1:

    liquidate: 20,000.00 is missing: money that belongs to secured claims has been spent, or more was sent than there ever was

So Lender is 20,000 short of its collateral, and the liquidator has to get that back or make it good.

A late preferred claim of 60,000 does the same as the fee. It can also happen with no late cost or claim, where a mortgage is disputed after it was paid. Take the same estate with Cash of 90,000, an overdraft of 100,000, an ordinary claim by T of 100,000, and just 100,000 sent to Bank. Lender and T are each paid 30,000 now, and 40,000 is missing once the mortgage fails.

The run does follow NOTES.md's rules for the cut, and its rule that what was sent counts against a creditor's reserve. Here those can't hold together with rule 8, so the owner may have to say which gives way.

### Bug 2: a Turkish name in capitals is a second creditor, and escapes set-off
    {"company": "Co",
     "assets": [{"name": "Cash", "proceeds": 100}],
     "claims": [{"id": "1", "creditor": "Yıldız", "amount": 100},
                {"id": "2", "creditor": "YILDIZ", "amount": 100},
                {"id": "3", "creditor": "T", "amount": 100}],
     "debts_to_company": [{"creditor": "Yıldız", "amount": 200}]}

**The right answer** sets off both of Yıldız's claims, and pays T 100. YILDIZ is that name in capitals, and README.md says that names "match whatever their case". Straße and STRASSE do match.

**The program** pays YILDIZ 50 and T 50, with no warning, and says that Yıldız still owes 100. İpek and ipek are two creditors as well. This is a small bug, and the owner might rather have README.md name the exception.

### For the owner to decide
1. **A surplus that was paid can't be entered as sent.** There's 150,000 of cash, and A claims 100,000. Pay A and the company, and enter A's payment. The next run shows the surplus of 50,000 again, and an entry for the company is refused as an unknown creditor. If Late then proves 30,000, it says to pay Late 30,000 and the company 20,000, though nothing is in hand. README.md says to list "all that has gone out". Should `sent` take the company as a payee?
2. **A failed claim with very many pledges is slow.** One claim is the only pledge on 100,000 assets of 1,000 each. With an `amount` of 50,000,000, the run takes 0.3 s. With 0, which is how README.md says to keep a claim that failed, it takes 95 s, or 3 s for 20,000 assets. README.md warns that time grows with the square of a tangle, but here nothing is pledged twice.
3. **Odd cents add up where many juniors stand behind many seniors.** There's 50,000 of cash, and 1,000 juniors each stand behind the same 1,000 seniors. Everyone claims 100. The first 500 seniors are paid 55.00 and the rest 45.00, though they're all alike. That follows the rule for a tied odd cent, which favors the same seniors each time.

## 2027-01-07, of 624504f

One bug was found, in the time that a later distribution can take. No wrong figure was found beyond the limit that README.md gives.

### What was tried
- 30,000 random estates, each through up to four distributions, with late claims and costs, more cash, ended disputes, and a rate that was raised, lowered or taken out. These checked the declared class's total, that nobody gives money back when disputes end, and that nothing more is due once a run is entered.
- 20,000 more against a separate model of the most that collateral can pay, and 1,900 of those against one of the least cut.
- Tangles of agreements in which a share rises as the funds fall, with sums in the millions.
- Odd rates, the largest amounts, names in other scripts, repeated fields, a file that's cut short, doubled or behind a link, a full disk, and the program's own JSON as its input.

### Bug: one small late cost makes a later distribution take minutes
Start from this estate, in which everything has been sent just as its first run said. Then a fee of 1,000 comes in.

    python3 - > slow.json <<'END'
    import json
    def claim(name, amount, rank="ordinary"):
        return {"id": name, "creditor": name, "amount": amount, "class": rank}
    trade = [f"t{n}" for n in range(100_000)]
    sent = {"A": 20_000_000, "B": 10_000_000, "C": 80_000_000, "D": 62_941_176.46}
    sent |= {name: 470.59 if n < 82_354 else 470.58 for n, name in enumerate(trade)}
    print(json.dumps({
        "company": "Co",
        "ranking": ["preferred", "ordinary"],
        "assets": [{"name": "Cash", "proceeds": 170_000_000},
                   {"name": "Land", "proceeds": 50_000_000, "secures": ["D"]}],
        "costs": [{"name": "Fee", "amount": 1000}],
        "claims": [claim("A", 20_000_000), claim("B", 10_000_000, "preferred"),
                   claim("C", 80_000_000), claim("D", 70_000_000)]
                  + [claim(name, 500) for name in trade],
        "agreements": [{"creditor": a, "stands_behind": b} for a, b in ["BA", "CA", "DB", "DC"]],
        "sent": [{"creditor": name, "amount": amount} for name, amount in sent.items()],
    }))
    END
    tmp/main slow.json

**The right answer** is that nothing is paid, as nothing is in hand, and it should come in seconds. README.md says that 100,000 claims take about a second with most creditors ahead, and about 4 if they all have agreements. This estate has just four agreements.

**The program** gave that answer after about 4 minutes, and printed nothing until then. Smaller estates show it too. Each of these has the same four large claims, and was paid as its own first run said:

| Trade claims | Cash | Late fee | Time |
|-|-|-|-|
| 2,000 | 121,000,000 | 25 | 83 s |
| 2,000 | 121,000,000 | 25,000 | 0.1 s |
| none | 120,000,000 | 1 | 9 s |
| none | 120,000,000 | 1,000 | 0.01 s |

The time grows with the sums: with the large claims and Land a tenth the size, and Cash of 13,000,000, the first row takes 9 s. A small late preferred claim does the same as a fee. It needs a rare shape of agreements, which about 1 in 1,000 small random estates had.

### For the owner to decide
Each of these follows a rule or a limit in NOTES.md or README.md, but could hurt a user.

1. **A refusal can ask a junior for far more than is needed.** There's 100,000 of cash. S has a preferred claim of 80,000, all disputed, and J has an ordinary one of 80,000 and stands behind S. The run reserves 80,000 for S and pays J 20,000. Enter that, and a late cost of 0.01. The estate is refused, as J "is ahead by 20,000.00, and has to give that up", and README.md says to get that sum back. Yet if J returns just 0.01, the estate is accepted and S is reserved for in full. Should the message give the least sum that would do?
2. **Declaring a rate for a class that's owed nothing keeps nothing back.** Take the ticket's estate E without Staff, and declare 50, or even 0, for the preferred class. A and B are paid all 120,000, with no warning. If Staff then proves its 20,000, it gets nothing. That's what the ticket says, but late claims are the reason for keeping money back. Should it be refused, or keep everything back?
3. **A declared rate stops lower classes, which the ticket leaves as they were.** In estate E, 99.99 for the preferred class pays A and B nothing and keeps back 100,002. With 100, they're paid 100,000 and nothing is kept back. This is NOTES.md's first open question.
4. **A dispute of a cent can hold up a large payment.** Bank is owed 100,000, and is first on three assets that made 100,000, 100,000 and 0. L2 is second on the first, and L3 on the last, and each is owed 100,000. L2 is paid 100,000, but if 0.01 of Bank's claim is disputed, 50,000 of that is reserved. README.md names this gap.
5. **A look-alike name escapes set-off, with no warning.** There's 100 of cash. O'Neil, O’Neil (with a curly apostrophe) and T each claim 100, and O'Neil owes the company 200. O’Neil is paid 50, which is T's if the two are one person. README.md names this gap.

README.md's example of a missed cut behaves as it says, with 3.23 wrongly called missing. The owner has already accepted that.
