import random
import ./block { Block, Price, Yen }
import ./samples { block_of }

fn narrowed(block: Block) -> Narrowing { narrow(Allocation.by_rotation(block)) }

fn widths(narrowing: Narrowing) -> Text {
  "{narrowing.spread_before.width(100)} to {narrowing.spread_after.width(100)}"
}

expect nearest_difference([10, 20, 30], [5, 18], 14) == (30, 18)
expect nearest_difference([10, 20, 30], [5, 18], 15) == (20, 5)
expect nearest_difference([10, 20, 30], [5, 18], 1) == (20, 18)
expect nearest_difference([10, 20], [20, 30], 7) is none

test "a sweep takes the funds from the two ends in turn, and leaves out those with no lots" {
  costs: List<(Yen, Lots)> = [(503, 1), (0, 0), (1000, 2), (509, 1), (1506, 3), (505, 1)]
  portions = costs.map(((cost, quantity)) => Portion { quantity, lots: [quantity], cost })
  expect outside_in(portions) == [3, 2, 5, 4, 0]
}

test "a small fund no longer keeps all the early, cheap lots" {
  expect widths(narrowed(block_of([2, 6], [(4, 500), (4, 510)]))) == "6.6667 to 0.0000"
}

test "two lots are exchanged where no single lot would help" {
  // The funds start with 500, 500, 513, 513 and 504, 506, 508, 510. The second pays 2 yen more, and
  // any single lot would pass at least 4, but 504 + 510 for 500 + 513 passes just the 1 that's
  // needed.
  prices: List<Price> = [500, 504, 500, 506, 513, 508, 513, 510]
  block = block_of([4, 4], prices.map(price => (Count(1), price)))
  expect widths(narrowed(block)) == "0.5000 to 0.0000"
}

test "funds that are tied at an end move together, where none could narrow the spread alone" {
  // Single exchanges leave both small funds at 519, and the others at 510.3333. They need the two
  // lots at 508.
  block = block_of([3, 1, 1, 3], [(2, 504), (2, 508), (4, 519)])
  expect widths(narrowed(block)) == "11.3333 to 6.0000"
}

test "a fund of any size reaches an end by having its average, or one beyond it" {
  spread = Spread { best: Purchase { cost: 500, lots: 1 }, worst: Purchase { cost: 510, lots: 1 } }
  costs: List<Yen> = [999, 1000, 1001, 1019, 1020, 1021]
  end = each(End.all)
  expect costs.filter(cost => end.is_average_reached_by(Purchase { cost, lots: 2 }, spread))
    == if end is :best { costs[..2] } else { costs[4..] }
}

test "tied funds stay as they are if moving them all wouldn't narrow the spread" {
  narrowing = narrowed(block_of([1, 1, 9], [(1, 502), (1, 502), (5, 500), (4, 502)]))
  expect narrowing.after == narrowing.before
}

test "a block with one fund or one price is left as it is" {
  block = each(block_of([3], [(1, 500), (2, 510)]), block_of([1, 2], [(1, 500), (2, 500)]))
  narrowing = narrowed(block)
  expect narrowing.after == narrowing.before and widths(narrowing) == "0.0000 to 0.0000"
}

test "billions of lots aren't exchanged one by one" {
  billion = 1_000_000_000
  block = block_of([2 * billion, 6 * billion], [(4 * billion, 500), (4 * billion, 510)])
  expect widths(narrowed(block)) == "6.6667 to 0.0000"
}

// The rest is a plain model of SPEC.md, in which a fund is just a list of its lots' prices.

type FewLots = Int where 1 <= it <= 6
type Ticks = Int where 0 <= it <= 40
type Orders = List<FewLots> where 1 <= it.size <= 5

// Fills the orders from `pieces`, for as long as those fit.
fn small_block(orders: Orders, pieces: [(FewLots, Ticks)]) -> Block {
  var fills: List<(Count, Price)> = [(1, 502)], room = orders.sum() - 1
  for (lots, ticks) in pieces {
    if lots > room { continue }
    fills.push((lots, Price.units(5_000_000 + 1000 * ticks)))
    room -= lots
  }

  block_of(orders.map(lots => Count(lots)), fills)
}

// Leaves out the funds that got nothing.
fn prices_by_fund(allocation: Allocation) -> List<List<Int>> {
  var funds = List<List<Int>>()
  for portion in allocation.portions {
    var prices = List<Int>()
    for at, fill in allocation.block.fills { prices.grow_by(portion.lots[at], fill.price.units) }
    if not prices.is_empty() { funds.push(prices) }
  }

  funds
}

// In sixtieths, since every fund's size divides 60.
fn gap(funds: [List<Int>]) -> Int {
  averages = funds.map(prices => prices.sum() * 60 / prices.size).sorted()
  averages[averages.size - 1] - averages[0]
}

fn exchanged(take funds: List<List<Int>>, a: Int, i: Int, b: Int, j: Int) -> List<List<Int>> {
  (funds[a][i], funds[b][j]) = (funds[b][j], funds[a][i])
  funds
}

// Tries every exchange of one lot or two between two funds.
fn can_be_narrowed(funds: List<List<Int>>) -> Bool {
  for a in 0..funds.size {
    for b in 0..a {
      for i in 0..funds[a].size {
        for j in 0..funds[b].size {
          once = exchanged(funds, a, i, b, j)
          if gap(once) < gap(funds) { return true }
          for k in 0..i {
            for l in 0..j {
              if gap(exchanged(once, a, k, b, l)) < gap(funds) { return true }
            }
          }
        }
      }
    }
  }

  false
}

// Whether one lot for one would move some two funds' averages toward each other, without crossing.
fn can_be_evened_out(funds: List<List<Int>>) -> Bool {
  funds.any(dearer => funds.any(cheaper => dearer.any(given => cheaper.any(taken => {
    transfer = given - taken
    transfer > 0
      and (dearer.sum() - transfer) * cheaper.size >= (cheaper.sum() + transfer) * dearer.size
  }))))
}

fn expect_rules_to_hold(block: Block) {
  narrowing = narrowed(block)
  before = prices_by_fund(narrowing.before)
  after = prices_by_fund(narrowing.after)
  expect after.map(prices => prices.size) == before.map(prices => prices.size)
  expect after.flatten().sorted() == before.flatten().sorted()
  expect gap(after) <= gap(before)
  expect narrowing.spread_before.width(100).units == (gap(before) + 30) / 60
  expect narrowing.spread_after.width(100).units == (gap(after) + 30) / 60
  expect not can_be_narrowed(after)
  expect not can_be_evened_out(after)
}

test "the rules hold, and no exchange is left that would narrow the spread" (
  orders: Orders,
  pieces: List<(FewLots, Ticks)>,
) {
  expect_rules_to_hold(small_block(orders, pieces))
}

// Generated lists are mostly short, so these blocks are filled to the brim.
test "the same holds of complete orders with many prices" {
  var rng = random.new(1)
  for _ in 0..300 {
    orders = List.filled_by(2 + rng.below(4), _ => FewLots(1 + rng.below(6)))
    pieces = List.filled_by(40, _ => (FewLots(1 + rng.below(3)), Ticks(rng.below(41))))
    expect_rules_to_hold(small_block(orders, pieces))
  }
}
