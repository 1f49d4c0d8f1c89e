// Reads the orders, the fills and the commission scale from CSV. The files count shares, and the
// program counts lots.
import big
import csv
import ./block { Count, Fill, Order, Price }
import ./names { is_total, key_of }
import ./scale { Percent, Plus, Scale, Tier }
import ./stray_quotes

data OrderRow { fund: Text, shares: Count }
data FillRow { fill: Text, shares: Count, price: Price, side: Text = "", code: Text = "" }
data TierRow { over: big.Integer, percent: Percent, plus: Plus }

OrderRow is csv.Csv
FillRow is csv.Csv
TierRow is csv.Csv

pub data BadRow { line: Int, problem: Text }

BadRow is Shown {
  fn text(self) -> Text { "line {@line}: {@problem}" }
}

pub data EmptyScale {}

EmptyScale is Shown {
  fn text(self) -> Text { "the scale has no rows" }
}

const trimmed = csv.RecordOptions { trim_cells: true }
const fill_options = csv.RecordOptions { trim_cells: true, allow_missing: ["side", "code"] }

pub fn parse_orders(text: Str, lot_size: Count) -> List<Order> {
  // No order is a row of totals, and no two have the same name.
  claim if succeeds {
    every order in result { not is_total(key_of(order.fund)) }
  }

  claim if succeeds {
    every j in 0..result.size {
      every i in 0..j { key_of(result[i].fund) != key_of(result[j].fund) }
    }
  }

  var rows = check_quotes_and_open(text), keys_seen = Set<Text>(), orders = List<Order>()
  while rows.next() {
    invariant every order in orders { keys_seen.has(key_of(order.fund)) }

    row = rows.decode<OrderRow>(trimmed)
    add_name(edit keys_seen, row.fund, "fund", rows.line)
    orders.push(Order { fund: row.fund, lots: whole_lots(row.shares, lot_size, rows.line) })
  }

  orders
}

spec fn is_same_trade(a: FillRow, b: FillRow) -> Bool {
  key_of(a.side) == key_of(b.side) and key_of(a.code) == key_of(b.code)
}

pub fn parse_fills(text: Str, lot_size: Count) -> List<Fill> {
  // No fill is a row of totals, and no two have the same name.
  claim if succeeds {
    every fill in result { not is_total(key_of(fill.id)) }
  }

  claim if succeeds {
    every j in 0..result.size {
      every i in 0..j { key_of(result[i].id) != key_of(result[j].id) }
    }
  }

  // Every two rows have the same side and the same code.
  claim if succeeds {
    every csv.Reader.decode<FillRow>(_, _) returned row {
      every csv.Reader.decode<FillRow>(_, _) returned other { is_same_trade(row, other) }
    }
  }

  var rows = check_quotes_and_open(text), keys_seen = Set<Text>(), fills = List<Fill>()
  var first_row: FillRow? = none
  while rows.next() {
    invariant every fill in fills { keys_seen.has(key_of(fill.id)) }
    invariant every csv.Reader.decode<FillRow>(_, _) returned row {
      first_row is some(first) and is_same_trade(row, first)
    }

    row = rows.decode<FillRow>(fill_options)
    add_name(edit keys_seen, row.fill, "fill", rows.line)
    lots = whole_lots(row.shares, lot_size, rows.line)
    fills.push(Fill { id: row.fill, lots, price: row.price })
    if first_row is some(first) {
      check_same(row.side, first.side, "side", rows.line)
      check_same(row.code, first.code, "code", rows.line)
    } else {
      first_row = row
    }
  }

  fills
}

pub fn parse_scale(text: Str) -> Scale {
  claim if succeeds { result[0].over.value() == 0 }
  claim if succeeds {
    every at in 1..result.size { result[at - 1].over.value() < result[at].over.value() }
  }

  var rows = check_quotes_and_open(text), tiers = List<Tier>()
  while rows.next() {
    TierRow { over, percent, plus } = rows.decode<TierRow>(trimmed)
    if tiers.is_empty() and not over.is_zero() {
      fail BadRow { line: rows.line, problem: "over must be 0 in the first row" }
    }

    if tiers.last() is some(before) and over.compare(before.over) <= 0 {
      fail BadRow { line: rows.line, problem: "over must be higher than in the row before" }
    }

    tiers.push(Tier { over, percent, plus })
  }

  Scale.of(tiers) else fail EmptyScale {}
}

// Reads the whole text once, to refuse it if stray quotes may have hidden a row. Then it returns a
// reader of the rows below the header.
fn check_quotes_and_open(text: Str) -> csv.Reader {
  if stray_quotes.first_suspect(text) is some(row) {
    problem = "{row.sign.description}, so a stray quote may have hidden a row"
    fail BadRow { line: row.line, problem }
  }

  csv.named_reader(text, ',')
}

// A repeated name is most likely a row that was pasted twice, so it's refused and not merged.
fn add_name(edit keys_seen: Set<Text>, name: Str, column: Str, line: Int) {
  key = key_of(name)
  if key.is_empty() { fail BadRow { line, problem: "the {column} is blank" } }
  if is_total(key) {
    fail BadRow { line, problem: "{column} {name} looks like a row of totals" }
  }

  if not keys_seen.add(key) {
    fail BadRow { line, problem: "{column} {name} is listed twice" }
  }
}

fn check_same(value: Str, first: Str, column: Str, line: Int) {
  claim succeeds == (key_of(value) == key_of(first))

  // Keys are slow to make, and most rows spell the value as the first does.
  if value != first and key_of(value) != key_of(first) {
    fail BadRow { line, problem: "{column} differs from the first fill's" }
  }
}

fn whole_lots(shares: Count, lot_size: Count, line: Int) -> Count {
  claim fails == (shares % lot_size != 0)
  claim if succeeds { result * lot_size == shares }

  if shares % lot_size != 0 {
    fail BadRow { line, problem: "{shares} shares aren't a whole number of lots of {lot_size}" }
  }

  shares / lot_size
}
