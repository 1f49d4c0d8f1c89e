"""Ways to time the built program."""
import random
import resource

from helpers.program import LOT, Block, named_fills, named_orders, output


def equal_fills(orders, prices):
    """A fill at each price, all of one size, which is as many whole lots as the orders allow."""
    lots = sum(orders) // LOT // len(prices)
    return [(lots * LOT, price) for price in prices]


def timed(block, most_seconds):
    """Returns the processor's seconds, and the report."""
    before = resource.getrusage(resource.RUSAGE_CHILDREN)
    report = output(block, most_seconds=most_seconds)
    after = resource.getrusage(resource.RUSAGE_CHILDREN)
    return (after.ru_utime + after.ru_stime) - (before.ru_utime + before.ru_stime), report


def check_listings(orders, fills):
    """Listing the orders by size takes about as long as mixing them. Returns the reports.

    An order is its shares, and a fill is its shares and its price.
    """
    upward = sorted(orders)
    mixed = random.Random(1).sample(upward, len(upward))

    # The mixed orders are timed first and last, in case the machine's load changes.
    listings = (mixed, upward, upward[::-1], mixed)
    runs = [timed(Block(named_orders(listing), named_fills(fills)), most_seconds=60) for listing in listings]
    first, up, down, last = seconds = [seconds for seconds, _ in runs]
    assert max(up, down) < 3 * max(first, last), f"mixed, upward, downward and mixed took {seconds}"
    return [report for _, report in runs]
