#!/usr/bin/env python3
"""Runs the built program on large and awkward blocks, and audits each report from its text alone."""
import os
import random
import subprocess
from collections import Counter
from decimal import Decimal
from fractions import Fraction


def number(cell):
    return Fraction(cell.replace(",", ""))


def rounded(value):
    return Fraction(int(value * 10_000 + Fraction(1, 2)), 10_000)


def run(orders, fills, lot):
    """Returns the report's sections, each as rows of cells without its title."""
    with open("orders.csv", "w") as file:
        file.write("fund,shares\n")
        file.writelines(f"{fund},{shares}\n" for fund, shares in orders.items())
    with open("fills.csv", "w") as file:
        file.write("fill,shares,price\n")
        file.writelines(f"{fill},{shares},{price}\n" for fill, (shares, price) in fills.items())

    command = [os.environ["PROGRAM"], "orders.csv", "fills.csv", "--lot", str(lot)]
    report = subprocess.run(command, check=True, stdout=subprocess.PIPE, text=True, timeout=120).stdout
    return [[line.split() for line in section.splitlines()[1:]] for section in report.split("\n\n")]


def audit(orders, fills, lot):
    """Checks the rules in NOTES.md, and returns the spreads before and after."""
    funds, spreads, allocations, reconciliation = run(orders, fills, lot)

    received, paid, used = Counter(), Counter(), Counter()
    for fund, fill, *cells in allocations[1:]:
        shares, price, cost = map(number, cells)
        assert shares > 0 and shares % lot == 0
        assert price == Fraction(fills[fill][1]) and cost == shares * price
        received[fund] += shares
        paid[fund] += cost
        used[fill] += shares

    assert used == {fill: shares for fill, (shares, _) in fills.items()}
    filled, ordered = sum(used.values()), sum(orders.values())

    assert [row[0] for row in funds[1:]] == list(orders)
    for fund, order, shares, cost, _, average in funds[1:]:
        assert [number(order), number(shares), number(cost)] == [orders[fund], received[fund], paid[fund]]
        assert abs(received[fund] - orders[fund] * filled / ordered) < lot
        assert number(average) == rounded(paid[fund] / received[fund]) if received[fund] else average == "-"

    costs = {fill: shares * Fraction(price) for fill, (shares, price) in fills.items()}
    total = sum(costs.values())
    assert sum(paid.values()) == total
    assert [[row[0], *map(number, row[1:])] for row in reconciliation[1:]] == [
        *([fill, Fraction(price), shares, shares, costs[fill], costs[fill], 0] for fill, (shares, price) in fills.items()),
        ["Total", filled, filled, total, total, 0],
    ]

    before, after = (number(row[-1]) for row in spreads)
    averages = [paid[fund] / shares for fund, shares in received.items()]
    assert after == rounded(max(averages) - min(averages)) <= before
    return before, after


def orders_for(fills, fund_count, lot, rng):
    """Orders of very different sizes, which add up to a little more than was filled."""
    lots = sum(shares for shares, _ in fills.values()) // lot
    weights = [rng.lognormvariate(0, 2) for _ in range(fund_count)]
    scale = 1.1 * lots / sum(weights)
    return {f"fund{at}": (int(weight * scale) + 1) * lot for at, weight in enumerate(weights)}


def audit_a_busy_day(rng):
    fills, price = {}, Decimal(2500)
    for at in range(20_000):
        price += Decimal("0.5") * rng.choice([-1, 0, 0, 1])
        fills[f"F{at}"] = (rng.randint(1, 20) * 100, price)

    before, after = audit(orders_for(fills, 100, 100, rng), fills, 100)
    assert after < before / 10, (before, after)


def audit_an_awkward_block(rng):
    """Fills of one lot sit beside fills of millions, and the prices have four places."""
    lot = rng.choice([1, 10, 100])
    fills = {
        f"F{at}": (rng.randint(1, 10 ** rng.randint(0, 7)) * lot, Decimal(rng.randint(1, 10**8)).scaleb(-4))
        for at in range(rng.randint(1, 12))
    }
    audit(orders_for(fills, rng.randint(1, 8), lot, rng), fills, lot)


if __name__ == "__main__":
    generator = random.Random(1)
    audit_a_busy_day(generator)
    for _ in range(100):
        audit_an_awkward_block(generator)
