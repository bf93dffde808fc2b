# Reviews

## 2027-01-07, of 624504f

One bug was found, in the time that a later distribution can take. No wrong figure was found beyond the limit that README.md gives.

### What was tried
- 30,000 random estates, each through up to four distributions, with late claims and costs, more cash, ended disputes, and a rate that was raised, lowered or taken out. These checked the declared class's total, that nobody gives money back when disputes end, and that nothing more is due once a run is entered.
- 20,000 more against a separate model of the most that collateral can pay, and 1,900 of those against one of the least cut.
- Tangles of agreements in which a share rises as the funds fall, with sums in the millions.
- Odd rates, the largest amounts, names in other scripts, repeated fields, a file that's cut short, doubled or behind a link, a full disk, and the program's own JSON as its input.

### Bug: one small late cost makes a later distribution take minutes
Start from this estate, in which everything has been sent just as its first run said. Then a fee of 1,000 comes in.

    python3 - > slow.json <<'END'
    import json
    def claim(name, amount, rank="ordinary"):
        return {"id": name, "creditor": name, "amount": amount, "class": rank}
    trade = [f"t{n}" for n in range(100_000)]
    sent = {"A": 20_000_000, "B": 10_000_000, "C": 80_000_000, "D": 62_941_176.46}
    sent |= {name: 470.59 if n < 82_354 else 470.58 for n, name in enumerate(trade)}
    print(json.dumps({
        "company": "Co",
        "ranking": ["preferred", "ordinary"],
        "assets": [{"name": "Cash", "proceeds": 170_000_000},
                   {"name": "Land", "proceeds": 50_000_000, "secures": ["D"]}],
        "costs": [{"name": "Fee", "amount": 1000}],
        "claims": [claim("A", 20_000_000), claim("B", 10_000_000, "preferred"),
                   claim("C", 80_000_000), claim("D", 70_000_000)]
                  + [claim(name, 500) for name in trade],
        "agreements": [{"creditor": a, "stands_behind": b} for a, b in ["BA", "CA", "DB", "DC"]],
        "sent": [{"creditor": name, "amount": amount} for name, amount in sent.items()],
    }))
    END
    tmp/main slow.json

**The right answer** is that nothing is paid, as nothing is in hand, and it should come in seconds. README.md says that 100,000 claims take about a second with most creditors ahead, and about 4 if they all have agreements. This estate has just four agreements.

**The program** gave that answer after about 4 minutes, and printed nothing until then. Smaller estates show it too. Each of these has the same four large claims, and was paid as its own first run said:

| Trade claims | Cash | Late fee | Time |
|-|-|-|-|
| 2,000 | 121,000,000 | 25 | 83 s |
| 2,000 | 121,000,000 | 25,000 | 0.1 s |
| none | 120,000,000 | 1 | 9 s |
| none | 120,000,000 | 1,000 | 0.01 s |

The time grows with the sums: with the large claims and Land a tenth the size, and Cash of 13,000,000, the first row takes 9 s. A small late preferred claim does the same as a fee. It needs a rare shape of agreements, which about 1 in 1,000 small random estates had.

### For the owner to decide
Each of these follows a rule or a limit in NOTES.md or README.md, but could hurt a user.

1. **A refusal can ask a junior for far more than is needed.** There's 100,000 of cash. S has a preferred claim of 80,000, all disputed, and J has an ordinary one of 80,000 and stands behind S. The run reserves 80,000 for S and pays J 20,000. Enter that, and a late cost of 0.01. The estate is refused, as J "is ahead by 20,000.00, and has to give that up", and README.md says to get that sum back. Yet if J returns just 0.01, the estate is accepted and S is reserved for in full. Should the message give the least sum that would do?
2. **Declaring a rate for a class that's owed nothing keeps nothing back.** Take the ticket's estate E without Staff, and declare 50, or even 0, for the preferred class. A and B are paid all 120,000, with no warning. If Staff then proves its 20,000, it gets nothing. That's what the ticket says, but late claims are the reason for keeping money back. Should it be refused, or keep everything back?
3. **A declared rate stops lower classes, which the ticket leaves as they were.** In estate E, 99.99 for the preferred class pays A and B nothing and keeps back 100,002. With 100, they're paid 100,000 and nothing is kept back. This is NOTES.md's first open question.
4. **A dispute of a cent can hold up a large payment.** Bank is owed 100,000, and is first on three assets that made 100,000, 100,000 and 0. L2 is second on the first, and L3 on the last, and each is owed 100,000. L2 is paid 100,000, but if 0.01 of Bank's claim is disputed, 50,000 of that is reserved. README.md names this gap.
5. **A look-alike name escapes set-off, with no warning.** There's 100 of cash. O'Neil, O’Neil (with a curly apostrophe) and T each claim 100, and O'Neil owes the company 200. O’Neil is paid 50, which is T's if the two are one person. README.md names this gap.

README.md's example of a missed cut behaves as it says, with 3.23 wrongly called missing. The owner has already accepted that.
