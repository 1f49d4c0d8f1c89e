#!/usr/bin/env python3
"""The search can stop short of the narrowest spread, and where it stops depends on the order of its
exchanges. So this checks that a change to it doesn't leave the spreads wider on the whole."""
import random
import re
from decimal import Decimal
from itertools import accumulate

from helpers.program import LOT, Block, named_fills, named_orders, output

# What the spreads came to when the search took the funds as they were listed.
MOST_IN_ALL = Decimal("97.8766")


def drawn_block(rng):
    count, most = rng.randint(10, 150), rng.choice([10, 100, 1000])
    orders = [rng.randint(1, most) * LOT for _ in range(count)]
    listing = rng.choice(["upward", "downward", "mixed"])
    if listing != "mixed":
        orders.sort(reverse=listing == "downward")

    ends = sorted(rng.sample(range(LOT, sum(orders), LOT), min(rng.choice([2, 4, 20, 60]), count))) + [sum(orders)]
    steps = rng.choice([[0.5], [-1, -0.5, 0], [-1, -0.5, 0.5, 1], [-3, 0.5, 4]])
    prices = accumulate((rng.choice(steps) for _ in ends), initial=500)
    fills = [(end - start, price) for start, end, price in zip([0] + ends, ends, prices)]
    return Block(named_orders(orders), named_fills(fills))


if __name__ == "__main__":
    generator = random.Random(1)
    reports = (output(drawn_block(generator), most_seconds=60) for _ in range(400))
    total = sum(Decimal(re.search(r"^Now +(\S+)$", report, re.MULTILINE)[1]) for report in reports)
    assert total <= MOST_IN_ALL, f"the spreads add up to {total}"
