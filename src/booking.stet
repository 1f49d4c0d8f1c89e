// The tables for booking, as CSV for another program to read.
import ./billing { Bills }
import ./block { Block }

pub fn bills_table(block: Block, bills: Bills) -> Text {
  var text = "fund,shares,amount,commission,tax,to_pay\n"
  for fund, bill in bills.funds {
    if bill.shares == 0 { continue }
    name = cell(block.orders[fund].fund)
    text.add("{name},{bill.shares},{bill.amount},{bill.commission},{bill.tax},{bill.to_pay()}\n")
  }

  text
}

// csv.Writer would also quote a name that starts with a byte-order mark, which CSV doesn't need
// below a header.
fn cell(name: Str) -> Text {
  if name.find_in(needing_quotes) is none { name } else { `"` + name.replace(`"`, `""`) + `"` }
}

const needing_quotes = ascii_set(",\"\r\n")
