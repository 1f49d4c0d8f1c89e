// The report, as plain text in four sections, and a fifth if there are bills.
import unicode { Align }
import ./allocation { Allocation, Portion }
import ./billing { Bill, Bills }
import ./block { Block, Count, Yen }
import ./narrowing { Narrowing }

pub fn text(narrowing: Narrowing, bills: Bills? = none) -> Text {
  var sections: List<Text> = [
    funds(narrowing),
    spreads(narrowing),
    allocations(narrowing.after),
    reconciliation(narrowing.after),
  ]

  if bills is some(billed) { sections.push(bills_section(narrowing.after.block, billed)) }
  sections.join("\n")
}

fn funds(narrowing: Narrowing) -> Text {
  block = narrowing.after.block
  style = Style.of(block)
  var rows: List<List<Text>> = [
    ["Fund", "Ordered", "Received", "Cost", "Average in rotation", "Average now"],
  ]

  for fund, portion in narrowing.after.portions {
    rows.push([
      block.orders[fund].fund,
      style.shares(block.orders[fund].lots),
      style.shares(portion.quantity),
      style.cost(portion.cost),
      style.average(narrowing.before.portions[fund]),
      style.average(portion),
    ])
  }

  section("Funds", rows, name_columns: 1)
}

fn spreads(narrowing: Narrowing) -> Text {
  lot_size = narrowing.after.block.lot_size
  rows: List<List<Text>> = [
    ["In rotation", narrowing.spread_before.width(lot_size).text().with_commas()],
    ["Now", narrowing.spread_after.width(lot_size).text().with_commas()],
  ]

  section("Spread of average prices", rows, name_columns: 1)
}

fn allocations(allocation: Allocation) -> Text {
  block = allocation.block
  style = Style.of(block)
  var rows: List<List<Text>> = [["Fund", "Fill", "Shares", "Price", "Cost"]]
  for fund, portion in allocation.portions {
    for at, lots in portion.lots {
      if lots == 0 { continue }
      rows.push([
        block.orders[fund].fund,
        block.fills[at].id,
        style.shares(lots),
        style.price(block.fills[at].price),
        style.cost(block.cost_of(at, lots)),
      ])
    }
  }

  section("Allocations", rows, name_columns: 2)
}

// Some lots and their cost, on one side of the reconciliation.
data Amount { lots: Int, cost: Yen }

// The filled side comes from the fills alone, and the allocated side from the funds' portions.
fn reconciliation(allocation: Allocation) -> Text {
  Allocation { block, portions } = allocation
  style = Style.of(block)
  var rows: List<List<Text>> = [
    ["Fill", "Price", "Filled", "Allocated", "Cost filled", "Cost allocated", "Difference"],
  ]

  var all_filled = Amount { lots: 0, cost: 0 }
  for at, fill in block.fills {
    filled = Amount { lots: fill.lots, cost: block.cost_of(at, fill.lots) }
    allocated = Amount {
      lots: portions.sum(portion => portion.lots[at]),
      cost: portions.sum(portion => block.cost_of(at, portion.lots[at])),
    }

    rows.push([fill.id, style.price(fill.price)] + style.side_by_side(filled, allocated))
    all_filled.lots += filled.lots
    all_filled.cost += filled.cost
  }

  all_allocated = Amount {
    lots: portions.sum(portion => portion.quantity),
    cost: portions.sum(portion => portion.cost),
  }

  rows.push(["Total", ""] + style.side_by_side(all_filled, all_allocated))
  section("Reconciliation", rows, name_columns: 1)
}

fn bills_section(block: Block, bills: Bills) -> Text {
  var rows: List<List<Text>> = [["Fund", "Shares", "Amount", "Commission", "Tax", "To pay"]]
  for fund, bill in bills.funds { rows.push(bill_row(block.orders[fund].fund, bill)) }
  rows.push(bill_row("Total", bills.block))
  section("Bills", rows, name_columns: 1)
}

fn bill_row(take name: Text, bill: Bill) -> List<Text> {
  figures = [bill.shares, bill.amount, bill.commission, bill.tax, bill.to_pay()]
  [name] + figures.map(figure => figure.with_commas())
}

// The first columns hold names, and the rest hold numbers.
fn section(title: Str, rows: [List<Text>], name_columns: Int) -> Text {
  alignments =
    List.filled_by(rows[0].size, at => if at < name_columns { Align.left } else { :right })
  "{title}\n{unicode.format_table(rows, alignments)}"
}

// How a block's numbers are shown. Prices and costs get the fewest decimal places that show all of
// them exactly, so that they line up and nothing is rounded.
type Style { lot_size: Count, price_places: Int, cost_places: Int }

fn Style.of(block: Block) -> Style {
  var style = Style { lot_size: block.lot_size, price_places: 0, cost_places: 0 }
  for at, fill in block.fills {
    style.price_places = max(style.price_places, places_needed(fill.price))
    style.cost_places = max(style.cost_places, places_needed(block.cost_of(at, 1)))
  }

  style
}

fn Style.shares(self, lots: Int) -> Text { (lots * @lot_size).with_commas() }
fn Style.price(self, price: Yen) -> Text { with_places(price, @price_places) }
fn Style.cost(self, cost: Yen) -> Text { with_places(cost, @cost_places) }

fn Style.average(self, portion: Portion) -> Text {
  average = portion.purchase().average_price(@lot_size) else return "-"
  average.text().with_commas()
}

fn Style.side_by_side(self, filled: Amount, allocated: Amount) -> List<Text> {
  [
    @shares(filled.lots),
    @shares(allocated.lots),
    @cost(filled.cost),
    @cost(allocated.cost),
    @cost(allocated.cost - filled.cost),
  ]
}

fn places_needed(amount: Yen) -> Int {
  (_, fraction) = amount.text().without_trailing_zeros().cut('.')
  fraction?.size else 0
}

fn with_places(amount: Yen, places: Int) -> Text {
  require places_needed(amount) <= places

  full = amount.text().with_commas()
  full[..full.size - (Yen.places - places)].trim_suffix(".")
}
