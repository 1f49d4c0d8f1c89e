// Blocks and cells for the tests of several modules.
import ./block { Block, Count, Fill, Order, Price }

// The funds ordered these numbers of 100-share lots, and each fill is its lots and its price.
pub fn block_of(orders: [Count], fills: [(Count, Price)]) -> Block {
  Block.new(
    100,
    List.filled_by(orders.size, at => Order { fund: "fund {at}", lots: orders[at] }),
    List.filled_by(fills.size, at => Fill { id: "F{at}", lots: fills[at].0, price: fills[at].1 }),
  ) catch problem {
    panic("{problem.message}")
  }
}

// The cell as CSV, in quotes whether or not it needs them.
pub fn quoted(cell: Str) -> Text { `"` + cell.replace(`"`, `""`) + `"` }
