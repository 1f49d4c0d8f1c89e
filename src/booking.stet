// The tables for booking, as CSV for another program to read.
import ./allocation { Allocation }
import ./billing { Bills }
import ./block { Block }
import ./trades { trades_of }

pub fn bills_table(block: Block, bills: Bills) -> Text {
  var text = "fund,shares,amount,commission,tax,to_pay\n"
  for fund, bill in bills.funds {
    if bill.shares == 0 { continue }
    name = cell(block.orders[fund].fund)
    text.add("{name},{bill.shares},{bill.amount},{bill.commission},{bill.tax},{bill.to_pay()}\n")
  }

  text
}

pub fn trades_table(allocation: Allocation) -> Text {
  Allocation { block, portions } = allocation
  var text = "fund,price,shares\n"
  for fund, portion in portions {
    name = cell(block.orders[fund].fund)
    for trade in trades_of(block, portion.lots) {
      text.add("{name},{trade.price},{trade.shares}\n")
    }
  }

  text
}

// csv.Writer would also quote a name that starts with a byte-order mark, which CSV doesn't need
// below a header.
fn cell(name: Str) -> Text {
  if name.find_in(needing_quotes) is none { name } else { `"` + name.replace(`"`, `""`) + `"` }
}

const needing_quotes = ascii_set(",\"\r\n")
