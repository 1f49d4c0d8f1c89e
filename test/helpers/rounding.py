"""The model of rounding that the audits of the bills share."""
import math


def in_whole_yen(figure, exact_parts):
    """Shares out a figure of the block's bill, and checks rule 11 of NOTES.md on the way."""
    parts = [math.floor(exact) for exact in exact_parts]
    while sum(parts) < figure:
        remainders = [exact - part for exact, part in zip(exact_parts, parts)]
        parts[remainders.index(max(remainders))] += 1
    assert sum(parts) == figure and all(abs(part - exact) < 1 for part, exact in zip(parts, exact_parts))
    return parts
