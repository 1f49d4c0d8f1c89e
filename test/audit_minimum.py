#!/usr/bin/env python3
"""Bills blocks of many sizes with a minimum, and compares each with the rule in exact fractions."""
import random
from fractions import Fraction

from helpers.program import Block, named_orders, output, run
from helpers.rounding import in_whole_yen


def exact_parts(commission, shares, minimum):
    """Raises every fund that's below the minimum, shares out the rest, and starts again."""
    raised = set()
    while True:
        rest = commission - minimum * len(raised)
        others = sum(own for fund, own in enumerate(shares) if fund not in raised)
        parts = [minimum if fund in raised else Fraction(rest * own, others) for fund, own in enumerate(shares)]
        below = {fund for fund, own in enumerate(shares) if own > 0 and parts[fund] < minimum}
        if not below:
            return parts
        raised |= below


def audit_minimums(shares, percent, plus, rng):
    """The orders are filled in full, at the lowest price."""
    block = Block(named_orders(shares), {"F": (sum(shares), "0.0001")}, lot=1)
    scale = [(0, percent, plus)]

    amount = sum(shares) // 10_000
    commission = amount * percent // 100 + plus
    amounts = in_whole_yen(amount, [Fraction(own, 10_000) for own in shares])
    highest = min(commission // len(shares), 10**9)
    just_above_a_part = commission * rng.choice(shares) // sum(shares) + 1
    for minimum in {highest, rng.randint(0, highest), min(just_above_a_part, highest)}:
        commissions = in_whole_yen(commission, exact_parts(commission, shares, minimum))
        tax = commission // 10
        taxes = in_whole_yen(tax, [Fraction(tax * own, commission) if own else 0 for own in commissions])
        table = output(block, "--minimum", minimum, "--csv", "bills", scale=scale)
        rows = [[int(cell) for cell in line.split(",")[1:]] for line in table.splitlines()[1:]]
        assert rows == [[own, *figures, sum(figures)] for own, *figures in zip(shares, amounts, commissions, taxes)]

        # Nobody pays less than the minimum, or less than a fund with fewer shares.
        by_shares = [paid for _, paid in sorted(zip(shares, commissions))]
        assert by_shares[0] >= minimum and by_shares == sorted(by_shares)

    refused = run(block, "--minimum", highest + 1, "--csv", "bills", scale=scale)
    assert (refused.returncode, refused.stdout) == (2, b"") and b"--minimum" in refused.stderr


if __name__ == "__main__":
    generator = random.Random(1)
    for _ in range(30):
        sizes = [generator.randint(1, 10 ** generator.randint(0, 9)) for _ in range(generator.randint(1, 12))]
        funds = generator.choices(sizes, k=generator.randint(1, 20))
        audit_minimums(funds, generator.choice([0, 1, 100]), generator.choice([0, 7, 36_323, 10**9]), generator)

    # Many funds, and then the most shares on the dearest scale, where the minimum reaches a billion.
    audit_minimums([int(generator.lognormvariate(5, 2)) + 1 for _ in range(1000)], 1, 10**7, generator)
    doubling = [2**power for power in range(63)]
    audit_minimums(generator.sample(doubling, len(doubling)), 100, 10**9, generator)
