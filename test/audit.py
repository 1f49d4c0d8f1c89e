#!/usr/bin/env python3
"""Runs the built program on large and awkward blocks, and audits each report from its text alone."""
import math
import random
from bisect import bisect_right
from collections import Counter
from decimal import Decimal
from fractions import Fraction
from functools import cache
from itertools import combinations

from helpers.program import Block, named_fills, named_orders, output
from helpers.rounding import in_whole_yen


def number(cell):
    return Fraction(cell.replace(",", ""))


def units(price):
    """A price in ten-thousandths of a yen, which is how hands, averages and spreads count here."""
    return int(price * 10_000)


def shown(amount):
    """An amount in those units, rounded half up and written in yen."""
    yen, fraction = divmod(int(amount + Fraction(1, 2)), 10_000)
    return f"{yen:,}.{fraction:04}"


def sections(report):
    """The report's sections, each as rows of cells without its title."""
    return [[line.split() for line in section.splitlines()[1:]] for section in report.split("\n\n")]


def settled(orders, filled):
    """Each fund's lots, by the largest remainders. `orders` and `filled` count lots too."""
    total = sum(orders)
    shares = [Fraction(order * filled, total) for order in orders]
    quantities = [int(share) for share in shares]
    while sum(quantities) < filled:
        shortfalls = [share - quantity for share, quantity in zip(shares, quantities)]
        quantities[shortfalls.index(max(shortfalls))] += 1
    return quantities


def dealt_so_far(quantities, count):
    """How many of the first `count` lots each fund gets in rotation.

    The old module goes through the fills with a queue. This finds how many rounds are complete, so
    that the two share no mistake.
    """
    rounds, too_many = 0, max(quantities) + 1
    while too_many - rounds > 1:
        middle = (rounds + too_many) // 2
        if sum([quantity if quantity < middle else middle for quantity in quantities]) <= count:
            rounds = middle
        else:
            too_many = middle

    dealt = [min(quantity, rounds) for quantity in quantities]
    waiting = [fund for fund, quantity in enumerate(quantities) if quantity > rounds]
    for fund in waiting[: count - sum(dealt)]:
        dealt[fund] += 1
    return dealt


def in_rotation(quantities, fills, lot):
    """The hand that the rotation deals to each fund. A hand counts its lots at each price."""
    hands, count, before = [Counter() for _ in quantities], 0, [0] * len(quantities)
    for shares, price in fills.values():
        count += shares // lot
        after = dealt_so_far(quantities, count)
        for hand, had, has in zip(hands, before, after):
            if has > had:
                hand[units(price)] += has - had
        before = after
    return hands


def average(hand):
    return Fraction(sum(price * lots for price, lots in hand.items()), hand.total())


def spread(hands):
    averages = [average(hand) for hand in hands if hand]
    return max(averages) - min(averages)


def narrowing_exchange(hands):
    """Finds an exchange of one lot or two that would narrow the spread, or returns None.

    For each two funds, it solves for the amounts that would leave every two averages closer than
    the spread, if they passed from one fund to the other. Then it looks for lots that differ by one
    of those amounts. So it doesn't rely on the search's reasons for skipping exchanges.
    """
    hands = sorted((hand for hand in hands if hand), key=average)
    averages, width = [average(hand) for hand in hands], spread(hands)

    @cache
    def totals(fund, count):
        hand = hands[fund]
        if count == 1:
            return sorted(hand)
        return sorted({a + b for a in hand for b in hand if a < b or a == b and hand[a] >= 2})

    for a, b in combinations(range(len(hands)), 2):
        others = averages[:a] + averages[a + 1 : b] + averages[b + 1 :]
        if others and others[-1] - others[0] >= width:
            continue

        # If b passes t to a, then a's average rises by t / lots_a, and b's falls by t / lots_b.
        lots_a, lots_b = hands[a].total(), hands[b].total()
        gap, scale = averages[b] - averages[a], Fraction(lots_a * lots_b, lots_a + lots_b)
        ranges = [((gap - width) * scale, (gap + width) * scale)]
        if others:
            floor, ceiling = others[-1] - width, others[0] + width
            ranges.append(((floor - averages[a]) * lots_a, (ceiling - averages[a]) * lots_a))
            ranges.append(((averages[b] - ceiling) * lots_b, (averages[b] - floor) * lots_b))
        above = math.floor(max(low for low, _ in ranges))
        below = math.ceil(min(high for _, high in ranges))

        for count in (1, 2):
            given = totals(b, count)
            for taken in totals(a, count):
                at = bisect_right(given, taken + above)
                if at < len(given) and given[at] < taken + below:
                    return f"{count} at {shown(taken)} from {hands[a]} for {shown(given[at])} from {hands[b]}"
    return None


def check_narrowing_exchange(rng):
    """An audit that never found an exchange would pass too, so this compares it with trying each one."""
    funds = [[rng.randrange(30) for _ in range(rng.randint(1, 4))] for _ in range(rng.randint(1, 4))]
    hands = [Counter(prices) for prices in funds]
    spreads = []
    for a, b in combinations(range(len(funds)), 2):
        for count in (1, 2):
            for given in map(Counter, combinations(funds[a], count)):
                for taken in map(Counter, combinations(funds[b], count)):
                    changed = {a: hands[a] - given + taken, b: hands[b] - taken + given}
                    spreads.append(spread(changed.get(fund, hand) for fund, hand in enumerate(hands)))
    assert (narrowing_exchange(hands) is not None) == any(new < spread(hands) for new in spreads), funds


def shown_average(hand):
    return shown(average(hand)) if hand else "-"


def some_percent(rng):
    return Decimal(rng.choice([0, 1, 10**6, rng.randint(0, 10**4), rng.randint(0, 10**6)])).scaleb(-4)


def audit_bills(block, report, shares, costs):
    """Bills the block on a scale whose tiers may begin right at its amount."""
    amount = math.floor(sum(costs))
    rng = random.Random(amount)
    overs = {0, *rng.sample([amount // 2, max(amount - 1, 0), amount, amount + 1, 10**20], rng.randint(0, 4))}
    tiers = [(over, some_percent(rng), rng.choice([0, 1, rng.randint(0, 9999), 10**9])) for over in sorted(overs)]
    tax_rate = rng.choice([None, some_percent(rng)])

    _, percent, plus = max((tier for tier in tiers if tier[0] < amount), default=tiers[0])
    commission = amount * Fraction(percent) // 100 + plus
    tax = commission * Fraction(10 if tax_rate is None else tax_rate) // 100
    amounts = in_whole_yen(amount, costs)
    commissions = in_whole_yen(commission, [Fraction(commission * own, sum(shares)) for own in shares])
    taxes = in_whole_yen(tax, [Fraction(tax * own, commission) if own else 0 for own in commissions])
    rows = [(fund, own, *bill, sum(bill)) for fund, own, *bill in zip(block.orders, shares, amounts, commissions, taxes)]
    total = ("Total", sum(shares), amount, commission, tax, amount + commission + tax)

    options = [] if tax_rate is None else ["--tax", tax_rate]
    *same_report, bills = sections(output(block, *options, scale=tiers))
    assert same_report == report
    assert bills[1:] == [[name, *(f"{int(figure):,}" for figure in figures)] for name, *figures in [*rows, total]]
    assert output(block, *options, "--csv", "bills", scale=tiers) == "fund,shares,amount,commission,tax,to_pay\n" + "".join(
        ",".join(map(str, row)) + "\n" for row in rows if row[1] > 0
    )


def audit(block):
    """Checks the rules in NOTES.md, and returns the funds' hands before and after."""
    orders, fills, lot = block
    report = sections(output(block))
    funds, spreads, allocations, reconciliation = report

    received, paid, used = Counter(), Counter(), Counter()
    hands = {fund: Counter() for fund in orders}
    for fund, fill, *cells in allocations[1:]:
        shares, price, cost = map(number, cells)
        assert shares > 0 and shares % lot == 0
        assert price == Fraction(fills[fill][1]) and cost == shares * price
        received[fund] += shares
        paid[fund] += cost
        used[fill] += shares
        hands[fund][units(price)] += shares // lot

    assert used == {fill: shares for fill, (shares, _) in fills.items()}
    filled = sum(used.values())

    quantities = settled([shares // lot for shares in orders.values()], filled // lot)
    before, after = in_rotation(quantities, fills, lot), list(hands.values())
    assert [received[fund] for fund in orders] == [quantity * lot for quantity in quantities]
    assert all(received[fund] <= orders[fund] for fund in orders)
    assert [[row[0], *map(number, row[1:4]), *row[4:]] for row in funds[1:]] == [
        [fund, orders[fund], received[fund], paid[fund], shown_average(old), shown_average(new)]
        for fund, old, new in zip(orders, before, after)
    ]

    costs = {fill: shares * Fraction(price) for fill, (shares, price) in fills.items()}
    total = sum(costs.values())
    assert sum(paid.values()) == total
    assert [[row[0], *map(number, row[1:])] for row in reconciliation[1:]] == [
        *([fill, Fraction(price), shares, shares, costs[fill], costs[fill], 0] for fill, (shares, price) in fills.items()),
        ["Total", filled, filled, total, total, 0],
    ]

    assert spreads == [["In", "rotation", shown(spread(before))], ["Now", shown(spread(after))]]
    assert spread(after) <= spread(before)
    assert (exchange := narrowing_exchange(after)) is None, exchange

    audit_bills(block, report, [received[fund] for fund in orders], [paid[fund] for fund in orders])
    assert output(block, "--csv", "trades") == "fund,price,shares\n" + "".join(
        f"{fund},{Decimal(price).scaleb(-4)},{hand[price] * lot}\n" for fund, hand in hands.items() for price in sorted(hand)
    )
    return before, after


def orders_for(fills, fund_count, lot, rng):
    """Orders of very different sizes, which add up to a little more than was filled."""
    lots = sum(shares for shares, _ in fills.values()) // lot
    weights = [rng.lognormvariate(0, 2) for _ in range(fund_count)]
    scale = 1.1 * lots / sum(weights)
    return named_orders((int(weight * scale) + 1) * lot for weight in weights)


def audit_a_busy_day(rng):
    fills, price = {}, Decimal(2500)
    for at in range(20_000):
        price += Decimal("0.5") * rng.choice([-1, 0, 0, 1])
        fills[f"F{at}"] = (rng.randint(1, 20) * 100, price)

    before, after = audit(Block(orders_for(fills, 100, 100, rng), fills))
    assert spread(after) < spread(before) / 10


def audit_an_awkward_block(rng):
    """Fills of one lot sit beside fills of millions, and the prices have four places."""
    lot = rng.choice([1, 10, 100])
    fills = {
        f"F{at}": (rng.randint(1, 10 ** rng.randint(0, 7)) * lot, Decimal(rng.randint(1, 10**8)).scaleb(-4))
        for at in range(rng.randint(1, 12))
    }
    audit(Block(orders_for(fills, rng.randint(1, 8), lot, rng), fills, lot))


def audit_a_block_with_ties(rng):
    """Few sizes and few prices, so that funds tie for a spare lot and for the ends of the spread."""
    orders = named_orders(rng.choice([2, 4, 12]) * 100 for _ in range(rng.randint(2, 30)))
    prices = sorted(Decimal(rng.choice([500, 501, 503, 510])) for _ in range(sum(orders.values()) // 100))
    block = Block(orders, named_fills((100, price) for price in prices[rng.randrange(len(orders)) :]))
    audit(block)
    assert output(block) == output(block)


def audit_a_block_with_many_prices(rng):
    """Nearly every lot has a price of its own, so the last steps take exchanges of two lots."""
    orders = named_orders(rng.randint(5, 40) * 100 for _ in range(rng.randint(2, 12)))
    fills, left = {}, sum(orders.values())
    while left > 0:
        shares = min(left, rng.choice([100, 100, 200, 300]))
        fills[f"F{len(fills)}"] = (shares, Decimal(rng.randint(24_000_000, 26_000_000)).scaleb(-4))
        left -= shares
    audit(Block(orders, fills))


def audit_the_costliest_block(rng):
    """The fills cost exactly the most that can be counted, in a few dear shares or many cheap ones."""
    fills, left = {}, 2**63 - 1
    for at in range(rng.randint(1, 8)):
        shares = rng.randint(1, 10 ** rng.choice([0, 1, 9, 15]))
        price = rng.randint(1, left // 2 // shares)
        fills[f"F{at}"] = (shares, Decimal(price).scaleb(-4))
        left -= shares * price
    fills["last"] = (1, Decimal(left).scaleb(-4))
    audit(Block(orders_for(fills, rng.randint(2, 6), 1, rng), fills, lot=1))


if __name__ == "__main__":
    generator = random.Random(1)
    for _ in range(1000):
        check_narrowing_exchange(generator)
    audit_a_busy_day(generator)
    for _ in range(100):
        audit_an_awkward_block(generator)
    for _ in range(30):
        audit_a_block_with_ties(generator)
        audit_a_block_with_many_prices(generator)
        audit_the_costliest_block(generator)
