"""The brokerage's old way of sharing out a block trade. Every amount is a number of lots."""
from collections import deque


def settle_quantities(ordered, filled):
    """Shares `filled` lots among the funds, in proportion to what each one ordered.

    Each fund gets its share rounded down. The lots left over go to the largest remainders, and a
    tie goes to the fund that is listed first.
    """
    total = sum(ordered)
    if filled > total:
        raise ValueError("more lots were filled than ordered")

    quantities = [order * filled // total for order in ordered]
    by_remainder = sorted(range(len(ordered)), key=lambda fund: -(ordered[fund] * filled % total))
    for fund in by_remainder[: filled - sum(quantities)]:
        quantities[fund] += 1
    return quantities


def deal_in_rotation(quantities, fills):
    """Deals out the fills in order, one lot to each fund in turn, until each has its quantity.

    The turn carries over from one fill to the next. Returns a row for each fund, which says how
    many lots it gets from each fill.
    """
    if sum(quantities) != sum(fills):
        raise ValueError("the quantities don't add up to the fills")

    dealt = [[0] * len(fills) for _ in quantities]
    owed = list(quantities)
    waiting = deque(fund for fund, quantity in enumerate(quantities) if quantity > 0)
    for fill, left in enumerate(fills):
        while left > 0:
            # Whole rounds leave the turn where it was, so deal as many as possible at once.
            rounds = left // len(waiting)
            lots_each = min(rounds, *(owed[fund] for fund in waiting)) if rounds else 1
            for _ in range(min(left, len(waiting))):
                fund = waiting.popleft()
                dealt[fund][fill] += lots_each
                owed[fund] -= lots_each
                left -= lots_each
                if owed[fund] > 0:
                    waiting.append(fund)
    return dealt
