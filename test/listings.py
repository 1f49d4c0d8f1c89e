#!/usr/bin/env python3
"""Checks that the order in which the funds are listed makes little difference to the time."""
import random
from itertools import accumulate

from speed import timed


def check_listings(sizes, fills):
    """Listing the orders by size takes about as long as mixing them. Returns the reports."""
    upward = sorted(sizes)
    mixed = random.Random(1).sample(upward, len(upward))

    # The mixed orders are timed first and last, in case the machine's load changes.
    runs = [timed(orders, fills, most_seconds=60) for orders in (mixed, upward, upward[::-1], mixed)]
    first, up, down, last = seconds = [seconds for seconds, _ in runs]
    assert max(up, down) < 3 * max(first, last), f"mixed, upward, downward and mixed took {seconds}"
    return [report for _, report in runs]


def check_drawn_listings(rng):
    """Sizes that are spread evenly, skewed or mostly small, and prices that rise, fall or wander."""
    for size in (lambda: rng.randint(1, 1000), lambda: int(rng.lognormvariate(5, 1)) + 1, lambda: rng.choice([1, rng.randint(1, 900)])):
        for steps in ([0.5], [-0.5], [-0.5, 0.5, 1]):
            sizes = [size() for _ in range(300)]
            count = rng.choice([3, 10, 30])
            prices = accumulate((rng.choice(steps) for _ in range(count - 1)), initial=500)
            check_listings(sizes, [(sum(sizes) // count, price) for price in prices])


if __name__ == "__main__":
    check_drawn_listings(random.Random(1))
