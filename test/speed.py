#!/usr/bin/env python3
"""Times the built program on blocks of thousands of funds, which are too many for audit.py."""
import os
import random
import resource
import subprocess


def run(orders, fills, most_seconds):
    """Returns the report. An order is a number of lots, and a fill is its lots and its price."""
    with open("orders.csv", "w") as file:
        file.write("fund,shares\n")
        file.writelines(f"fund{at},{lots * 100}\n" for at, lots in enumerate(orders))
    with open("fills.csv", "w") as file:
        file.write("fill,shares,price\n")
        file.writelines(f"F{at},{lots * 100},{price}\n" for at, (lots, price) in enumerate(fills))

    command = [os.environ["PROGRAM"], "orders.csv", "fills.csv"]
    return subprocess.run(command, check=True, stdout=subprocess.PIPE, text=True, timeout=most_seconds).stdout


def check_many_equal_funds():
    """Half of the funds tie for the best average and half for the worst, and nothing can help."""
    report = run([3] * 5000, [(7500, 500), (7500, 501)], most_seconds=60)
    assert "In rotation  0.3333\nNow          0.3333\n" in report


def timed(orders, fills, most_seconds):
    """Returns the processor's seconds, and the report."""
    before = resource.getrusage(resource.RUSAGE_CHILDREN)
    report = run(orders, fills, most_seconds)
    after = resource.getrusage(resource.RUSAGE_CHILDREN)
    return (after.ru_utime + after.ru_stime) - (before.ru_utime + before.ru_stime), report


def processor_seconds(sizes, prices, fund_count):
    """The funds come in equal groups, one for each size, and each price gets an equal fill."""
    orders = [sizes[at * len(sizes) // fund_count] for at in range(fund_count)]
    fills = [(sum(orders) // len(prices), price) for price in prices]
    return timed(orders, fills, most_seconds=300)[0]


def check_growth(rng):
    """Eight times the funds make 64 times the pairs. If each pair looked at each fund, it'd be 512."""
    sizes = [rng.randint(1, 6) for _ in range(rng.randint(1, 5))]
    prices = rng.sample(range(500, 520), rng.randint(2, 5))

    # The small block is timed on both sides of the large one, in case the machine's load changes.
    first, many, last = (processor_seconds(sizes, prices, count) for count in (400, 3200, 400))
    few = max(first, last)
    assert many < 180 * few, f"sizes {sizes}, prices {prices}: {few:.2f} s, and then {many:.2f} s"


if __name__ == "__main__":
    generator = random.Random(1)
    for _ in range(3):
        check_growth(generator)
    check_many_equal_funds()
