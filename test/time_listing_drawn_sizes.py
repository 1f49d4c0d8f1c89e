#!/usr/bin/env python3
"""Checks that listing the orders by size doesn't slow down blocks of 300 funds, whose sizes and
prices are drawn at random."""
import random
from itertools import accumulate

from helpers.program import LOT
from helpers.timing import check_listings, equal_fills


def check_drawn_listings(rng):
    """Sizes that are spread evenly, skewed or mostly small, and prices that rise, fall or wander."""
    for lots in (lambda: rng.randint(1, 1000), lambda: int(rng.lognormvariate(5, 1)) + 1, lambda: rng.choice([1, rng.randint(1, 900)])):
        for steps in ([0.5], [-0.5], [-0.5, 0.5, 1]):
            orders = [lots() * LOT for _ in range(300)]
            count = rng.choice([3, 10, 30])
            prices = accumulate((rng.choice(steps) for _ in range(count - 1)), initial=500)
            check_listings(orders, equal_fills(orders, list(prices)))


if __name__ == "__main__":
    check_drawn_listings(random.Random(1))
