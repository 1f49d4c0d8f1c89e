#!/usr/bin/env python3
"""Checks how the time grows with the number of funds, up to thousands, which are too many for
audit.py."""
import random

from helpers.program import LOT, Block, named_fills, named_orders, output
from helpers.timing import equal_fills, timed


def check_many_equal_funds():
    """Half of the funds tie for the best average and half for the worst, and nothing can help."""
    block = Block(named_orders([300] * 5000), named_fills([(750_000, 500), (750_000, 501)]))
    report = output(block, most_seconds=60)
    assert "In rotation  0.3333\nNow          0.3333\n" in report


def processor_seconds(sizes, prices, fund_count):
    """The funds come in equal groups, one for each size, and each price gets an equal fill."""
    orders = [sizes[at * len(sizes) // fund_count] for at in range(fund_count)]
    block = Block(named_orders(orders), named_fills(equal_fills(orders, prices)))
    return timed(block, most_seconds=300)[0]


def check_growth(rng):
    """Eight times the funds make 64 times the pairs. If each pair looked at each fund, it'd be 512."""
    sizes = [rng.randint(1, 6) * LOT for _ in range(rng.randint(1, 5))]
    prices = rng.sample(range(500, 520), rng.randint(2, 5))

    # The small block is timed on both sides of the large one, in case the machine's load changes.
    first, many, last = (processor_seconds(sizes, prices, count) for count in (400, 3200, 400))
    few = max(first, last)
    assert many < 180 * few, f"sizes {sizes}, prices {prices}: {few:.2f} s, and then {many:.2f} s"


if __name__ == "__main__":
    generator = random.Random(1)
    for _ in range(3):
        check_growth(generator)
    check_many_equal_funds()
