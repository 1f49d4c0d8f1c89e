#!/usr/bin/env python3
"""Times the built program on blocks of thousands of funds, which are too many for audit.py."""
import os
import random
import resource
import subprocess
from itertools import accumulate


def run(orders, fills, most_seconds):
    """Returns the report. An order is a number of lots, and a fill is its lots and its price."""
    with open("orders.csv", "w") as file:
        file.write("fund,shares\n")
        file.writelines(f"fund{at},{lots * 100}\n" for at, lots in enumerate(orders))
    with open("fills.csv", "w") as file:
        file.write("fill,shares,price\n")
        file.writelines(f"F{at},{lots * 100},{price}\n" for at, (lots, price) in enumerate(fills))

    command = [os.environ["PROGRAM"], "orders.csv", "fills.csv"]
    return subprocess.run(command, check=True, stdout=subprocess.PIPE, text=True, timeout=most_seconds).stdout


def check_many_equal_funds():
    """Half of the funds tie for the best average and half for the worst, and nothing can help."""
    report = run([3] * 5000, [(7500, 500), (7500, 501)], most_seconds=60)
    assert "In rotation  0.3333\nNow          0.3333\n" in report


def timed(orders, fills, most_seconds):
    """Returns the processor's seconds, and the report."""
    before = resource.getrusage(resource.RUSAGE_CHILDREN)
    report = run(orders, fills, most_seconds)
    after = resource.getrusage(resource.RUSAGE_CHILDREN)
    return (after.ru_utime + after.ru_stime) - (before.ru_utime + before.ru_stime), report


def processor_seconds(sizes, prices, fund_count):
    """The funds come in equal groups, one for each size, and each price gets an equal fill."""
    orders = [sizes[at * len(sizes) // fund_count] for at in range(fund_count)]
    fills = [(sum(orders) // len(prices), price) for price in prices]
    return timed(orders, fills, most_seconds=300)[0]


def check_growth(rng):
    """Eight times the funds make 64 times the pairs. If each pair looked at each fund, it'd be 512."""
    sizes = [rng.randint(1, 6) for _ in range(rng.randint(1, 5))]
    prices = rng.sample(range(500, 520), rng.randint(2, 5))

    # The small block is timed on both sides of the large one, in case the machine's load changes.
    first, many, last = (processor_seconds(sizes, prices, count) for count in (400, 3200, 400))
    few = max(first, last)
    assert many < 180 * few, f"sizes {sizes}, prices {prices}: {few:.2f} s, and then {many:.2f} s"


def check_listings(sizes, fills):
    """Listing the orders by size takes about as long as mixing them. Returns the reports."""
    upward = sorted(sizes)
    mixed = random.Random(1).sample(upward, len(upward))

    # The mixed orders are timed first and last, in case the machine's load changes.
    runs = [timed(orders, fills, most_seconds=60) for orders in (mixed, upward, upward[::-1], mixed)]
    first, up, down, last = seconds = [seconds for seconds, _ in runs]
    assert max(up, down) < 3 * max(first, last), f"mixed, upward, downward and mixed took {seconds}"
    return [report for _, report in runs]


def check_graded_funds():
    for report in check_listings(range(1, 1001), [(25_025, 500 + at / 2) for at in range(20)]):
        assert "Now          0.2505\n" in report
    for report in check_listings(range(2, 1001, 2), [(12, 500 + at * 21 // 20_000 / 2) for at in range(20_000)]):
        assert "Now          0.0007\n" in report


def check_drawn_listings(rng):
    """Sizes that are spread evenly, skewed or mostly small, and prices that rise, fall or wander."""
    for size in (lambda: rng.randint(1, 1000), lambda: int(rng.lognormvariate(5, 1)) + 1, lambda: rng.choice([1, rng.randint(1, 900)])):
        for steps in ([0.5], [-0.5], [-0.5, 0.5, 1]):
            sizes = [size() for _ in range(400)]
            count = rng.choice([3, 10, 30])
            prices = accumulate((rng.choice(steps) for _ in range(count - 1)), initial=500)
            check_listings(sizes, [(sum(sizes) // count, price) for price in prices])


if __name__ == "__main__":
    generator = random.Random(1)
    for _ in range(3):
        check_growth(generator)
    check_many_equal_funds()
    check_graded_funds()
    check_drawn_listings(generator)
