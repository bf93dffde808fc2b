#!/usr/bin/env python3
"""Runs large estates through the built program, $PROGRAM, and checks that each adds up in time."""
import json
import os
import random
import re
import subprocess
import sys
import time
from concurrent.futures import ProcessPoolExecutor
from decimal import Decimal

SCALE = int(sys.argv[1]) if len(sys.argv) > 1 else 1
TIME_LIMIT = 40 * SCALE**2  # in seconds, for estates that each take a few at most
rng = random.Random(1)


def claim(name, amount=None, **more):
    return {"id": name, "creditor": name, "amount": amount or rng.randint(100, 10_000), **more}


def asset(number, proceeds, *secures):
    return {"name": f"asset {number}", "proceeds": proceeds, "secures": secures}


def retailer():
    """Very many small creditors, with some of every feature."""
    count = 100_000 * SCALE
    claims = [claim(f"c{n}", disputed=50 * (n % 20 == 0)) for n in range(count)]
    for each in claims[::10]:
        each["class"] = "wages"
    return {
        "ranking": ["wages", "ordinary"],
        "assets": [asset(0, count * 1_000)]
        + [asset(n, 8_000, f"c{n}", f"c{n + 1}") for n in range(1, count, 50)],
        "claims": claims,
        "debts_to_company": [{"creditor": f"c{n}", "amount": 700} for n in range(0, count, 7)],
        "agreements": [{"creditor": "c3", "stands_behind": f"c{n}"} for n in range(4, count, 3)],
    }


def blanket_pledge():
    """A bank is first on every asset, and half of them are pledged again."""
    count = 2_000 * SCALE
    return {
        "assets": [asset(n, 1_000, "bank", *[f"c{n}"] * (n % 2)) for n in range(count)],
        "claims": [claim("bank", count * 700, disputed=1)] + [claim(f"c{n}") for n in range(count)],
    }


def long_lists_of_pledges():
    """Marshalling pays half of very many lenders, who rank behind a bank on one asset or on two."""
    count = 50_000 * SCALE
    lenders = [f"c{n}" for n in range(count)]
    return {
        "assets": [
            asset(0, count * 300, "bank", *lenders),
            asset(1, count * 200, "bank", *lenders[::2]),
            asset(2, count * 500, "bank"),
        ],
        "claims": [claim("bank", count * 500, disputed=1)] + [claim(name, 1_000) for name in lenders],
    }


def chain_of_agreements():
    """Each creditor stands behind the one before."""
    count = 1_000 * SCALE
    return {
        "assets": [asset(0, count * 2_000)],
        "claims": [claim(f"c{n}", disputed=n % 2) for n in range(count)],
        "agreements": [{"creditor": f"c{n + 1}", "stands_behind": f"c{n}"} for n in range(count - 1)],
    }


def trade_creditors(agreements_for):
    """Very many suppliers, whose agreements are given by a function, and one small dispute."""
    suppliers = [f"c{n}" for n in range(100_000 * SCALE)]
    pairs = [("parent", "bank")] + [pair for name in suppliers for pair in agreements_for(name)]
    return {
        "assets": [asset(0, len(suppliers) * 1_000)],
        "claims": [claim(name) for name in ["bank", "director", "parent"] + suppliers]
        + [claim("landlord", disputed=100)],
        "agreements": [{"creditor": junior, "stands_behind": senior} for junior, senior in pairs],
    }


def many_seniors():
    return trade_creditors(lambda supplier: [("director", supplier), ("director", "bank")])


def many_in_the_middle():
    return trade_creditors(lambda supplier: [("director", supplier), (supplier, "bank")])


def many_juniors():
    return trade_creditors(lambda supplier: [(supplier, "parent")])


def many_with_mixed_agreements():
    """Each supplier has some of the possible agreements, in any order."""
    return trade_creditors(
        lambda supplier: rng.sample(
            [("director", supplier), ("parent", supplier), (supplier, "bank")], rng.randint(0, 3)
        )
    )


def later_retailer():
    """Most of the retailer's creditors were sent more than the new claims leave for them."""
    estate = retailer()
    paid = [each for n, each in enumerate(estate["claims"]) if n % 7 and n % 9 and n != 3]
    estate["sent"] = [{"creditor": each["id"], "amount": each["amount"] // 4} for each in paid]
    return estate


def later_in_blocks():
    """Claims are of two sizes, so one cent less of funds can move the odd cents of thousands."""
    count = 100_000 * SCALE
    return {
        "assets": [asset(0, count * 61 + 1)],
        "claims": [claim(f"c{n}", 100 if n % 4 == 0 else 300) for n in range(count)],
        "sent": [{"creditor": f"c{n}", "amount": 79} for n in range(count) if n % 4],
    }


def later_with_collateral_in_doubt():
    """A mortgage is disputed after it was paid, so part of the latecomers' money waits."""
    estate = later_retailer()
    estate["assets"].append(asset("land", 2_000_000 * SCALE, "mortgage", "loan"))
    estate["claims"] += [claim("mortgage", 2_000_000 * SCALE, disputed=2_000_000 * SCALE), claim("loan", 2_000_000 * SCALE)]
    estate["sent"].append({"creditor": "mortgage", "amount": 2_000_000 * SCALE})
    return estate


def largest_amounts():
    """Totals just under the most that can be counted."""
    huge = 30_000_000_000_000_000
    return {
        "assets": [asset(0, huge, "a", "b"), asset(1, huge // 7, "a"), asset(2, huge)],
        "claims": [claim("a", huge), claim("b", huge, disputed=huge // 3), claim("c", huge)],
        "debts_to_company": [{"creditor": "c", "amount": 1}],
        "agreements": [{"creditor": "c", "stands_behind": "b"}],
    }


def later_with_largest_amounts():
    sent = [{"creditor": "b", "amount": 30_000_000_000_000_000}]
    return {**largest_amounts(), "agreements": [], "sent": sent}


def declaring(rate, estate):
    return {**estate, "declared": {"class": "ordinary", "cents_on_the_dollar": rate}}


def declared_for_retailer():
    return declaring(7.5, retailer())


def declared_below_what_was_sent():
    """What's kept back doesn't cover all that's ahead, so the shares are cut too."""
    return declaring(5, later_retailer())


def declared_with_largest_amounts():
    return declaring(12.34, largest_amounts())


def distributed(title, text, time_limit=TIME_LIMIT):
    started = time.monotonic()
    run = subprocess.run(
        [os.environ["PROGRAM"], "--json"], input=text, stdout=subprocess.PIPE, check=True, timeout=time_limit
    )
    print(f"{title}: {time.monotonic() - started:.1f} s")
    return json.loads(run.stdout, parse_float=Decimal)


def check(title, estate):
    text = json.dumps(estate).encode()
    found = distributed(title, text)
    creditors = found["creditors"]
    spent = found["surplus"] + sum(each["sent"] + each["paid"] + each["reserved"] for each in creditors)
    assert spent + found["kept_back"] == sum(each["proceeds"] for each in estate["assets"])
    assert (found["kept_back"] > 0) == ("declared" in estate and "sent" not in estate)
    for each in creditors:
        new_money = each["paid"] + each["reserved"]
        assert each["set_off"] + each["sent"] + new_money <= each["claimed"]
        assert each["ahead"] == 0 or new_money == 0
    subprocess.run([os.environ["PROGRAM"]], input=text, stdout=subprocess.DEVNULL, check=True)

    if "sent" in estate:
        assert sum(each["ahead"] > 0 for each in creditors) >= len(creditors) // 2
        estate["sent"] += [{"creditor": each["name"], "amount": each["paid"]} for each in creditors]
        # The amounts lose their quotes, as a float couldn't hold the largest.
        text = re.sub(r'"([0-9.]+)"', r"\1", json.dumps(estate, default=str)).encode()
        again = distributed(f"{title}, once that's sent", text)["creditors"]
        assert again == [{**each, "sent": each["sent"] + each["paid"], "paid": 0} for each in creditors]


def check_late_fee(count, cash, fee):
    """Everything has been sent, in a tangle where a deeper cut raises a share. Then a fee comes in."""
    claims = [claim("A", 20_000_000), claim("B", 10_000_000), claim("C", 80_000_000), claim("D", 70_000_000)]
    claims[1]["class"] = "preferred"
    estate = {
        "company": "Co",
        "ranking": ["preferred", "ordinary"],
        "assets": [asset(0, cash), asset(1, 50_000_000, "D")],
        "claims": claims + [claim(f"c{n}", 500) for n in range(count)],
        "agreements": [{"creditor": a, "stands_behind": b} for a, b in ["BA", "CA", "DB", "DC"]],
    }
    first = distributed(f"a tangle and {count} others", json.dumps(estate).encode())
    estate["sent"] = [{"creditor": each["name"], "amount": float(each["paid"])} for each in first["creditors"]]
    estate["costs"] = [{"name": "Fee", "amount": fee}]
    found = distributed(f"and then a fee of {fee}", json.dumps(estate).encode(), time_limit=10)
    assert all(each["paid"] == 0 for each in found["costs"] + found["creditors"])


MAKERS = [
    retailer,
    blanket_pledge,
    long_lists_of_pledges,
    chain_of_agreements,
    many_seniors,
    many_in_the_middle,
    many_juniors,
    many_with_mixed_agreements,
    later_retailer,
    later_in_blocks,
    later_with_collateral_in_doubt,
    largest_amounts,
    later_with_largest_amounts,
    declared_for_retailer,
    declared_below_what_was_sent,
    declared_with_largest_amounts,
]

if __name__ == "__main__":
    # These have a tighter limit, so they run alone.
    check_late_fee(2_000, 121_000_000, 25)
    check_late_fee(100_000, 170_000_000, 1_000)
    with ProcessPoolExecutor(max_workers=3) as pool:
        checks = [pool.submit(check, make.__name__, {"company": "Co", **make()}) for make in MAKERS]
        for each in checks:
            each.result()
