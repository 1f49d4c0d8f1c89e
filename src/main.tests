// These tests run the real main, with the real Python, on a simulated machine.
import sim
import server/scenarios { CommandResult, run_command, start_command, write_file }
import ./old_module { Deal, OldModule }

const example_orders: Str = embed "../example/orders.csv"
pub const example_fills: Str = embed "../example/fills.csv"
const example_fees: Str = embed "../example/fees.csv"
pub const example_report: Str = embed "../example/report.txt"

pub const example_files: List<(Text, Text)> = [
  ("orders", example_orders),
  ("fills", example_fills),
  ("fees", example_fees),
]

// Runs a scene on a machine that has the program and the example's files.
pub fn with_tool(scene: fn()) {
  scenarios.run(main, autostart: false, files: example_files.map(x => (x.0, x.1.bytes)), scene)
}

// Replaces the example's files with these rows, each under its usual header.
pub fn write_inputs(orders: Str, fills: Str, tiers: Str) {
  write_file("orders", "fund,shares\n{orders}")
  write_file("fills", "fill,shares,price\n{fills}")
  write_file("fees", "over,percent,plus\n{tiers}")
}

pub fn refusal(exit_code: u8, message: Str) -> CommandResult {
  CommandResult { exit_code, stderr: "share-out: {message}\n" }
}

pub fn bills_table(rows: Str) -> CommandResult {
  CommandResult { stdout: "fund,shares,amount,commission,tax,to_pay\n{rows}" }
}

pub fn trades_table(rows: Str) -> CommandResult {
  CommandResult { stdout: "fund,price,shares\n{rows}" }
}

test "the example is shared out" with scenarios {
  with_tool(() => {
    expect run_command("orders fills") == CommandResult { stdout: example_report }
  })
}

test "the lot size can be chosen" with scenarios {
  with_tool(() => {
    expect run_command("orders fills --lot 1").stdout.contains("Small Cap         400       300")
    expect run_command("orders fills --lot 1000")
      == refusal(1, "orders: line 3: 600 shares aren't a whole number of lots of 1000")
  })
}

test "a report or a table that can't be written exits with 3" with scenarios {
  options = each("", " --fees fees --csv bills", " --fees fees --csv trades")
  with_tool(() => {
    process = start_command("orders fills{options}")
    process.close_output()
    expect process.wait_for_exit(1m) == 3
  })
}

// What can go wrong in Python. The runtime panics if its process dies or exits, or if its answer
// isn't made of whole numbers, so `crash` stands for all of those.
type Mishap = crash | exception(Text) | wrong_deal(Deal)

Mishap is OldModule {
  fn deal(self, _ordered: [Int], _fills: [Int]) -> Deal fails glue.LibraryError {
    match self {
      :crash => panic("A call of foreign code failed.")
      :exception(message) => fail glue.LibraryError { message }
      :wrong_deal(deal) => deal
    }
  }
}

fn run_despite(mishap: Mishap) -> CommandResult {
  if mishap is :crash { sim.allow_panics(1) }
  var result = CommandResult {}
  with OldModule = mishap {
    with_tool(() => { result = run_command("orders fills") })
  }

  result
}

test "each kind of failure in Python is named, and nothing is printed" with scenarios {
  (mishap, message) = each(
    (
      Mishap.wrong_deal(Deal { quantities: [], lots: [] }),
      "the old module's deal is wrong: it doesn't list each fund and each fill once",
    ),
    (Mishap.exception("MemoryError"), "the old module failed: MemoryError"),
    (Mishap.crash, "the old module gave no usable deal: the work panicked"),
  )

  expect run_despite(mishap) == refusal(4, message)
}

test "whatever goes wrong in Python, the exit code is 4" (mishap: Mishap) with scenarios {
  result = run_despite(mishap)
  expect result.exit_code == 4 and result.stdout == ""
  expect result.stderr.contains("share-out: the old module")
}

test "a wrong option exits with 2" with scenarios {
  (options, message) = each(
    ("--lot 0", "--lot: must be 1 or more"),
    ("--csv bills", "--csv bills needs --fees"),
    ("--fees fees --csv report", "--csv has to be one of bills, trades"),
    ("--csv trades --tax 8", "--tax needs --fees"),
    ("--tax 10", "--tax needs --fees"),
    ("--fees fees --tax 100.0001", "--tax: must be from 0 to 100"),
    ("--fees fees --tax -1", "--tax: must be from 0 to 100"),
    ("--fees fees --tax 8.00001", "--tax has to be a number with at most 4 decimal places"),
    ("--fees fees --tax 8%", "--tax has to be a number with at most 4 decimal places"),
    ("--minimum 2500", "--minimum needs --fees"),
    ("--minimum 0", "--minimum needs --fees"),
    ("--minimum 2500 --csv trades", "--minimum needs --fees"),
    ("--fees fees --minimum -1", "--minimum: must be from 0 to a billion"),
    ("--fees fees --minimum 1000000001", "--minimum: must be from 0 to a billion"),
    ("--fees fees --minimum 2500.5", "--minimum has to be an integer"),
    ("--fees fees --minimum 2,500", "--minimum has to be an integer"),
  )

  with_tool(() => {
    expect run_command("orders fills {options}") == refusal(2, "{message} (see --help)")
  })
}

test "the trades are listed by fund and then by price, with or without a scale" with scenarios {
  fees = each("", " --fees fees")
  with_tool(() => {
    write_inputs(
      "B,400\nA,400\n",
      "F1,200,1000.5\nF2,200,999\nF3,200,1000.5\nF4,200,999\n",
      "0,1,0\n",
    )
    expect run_command("orders fills --csv trades{fees}")
      == trades_table("B,999.0000,200\nB,1000.5000,200\nA,999.0000,200\nA,1000.5000,200\n")
  })
}

test "the trades quote a name, and leave out a fund that receives nothing" with scenarios {
  name = each("\"年金,ﾌｧﾝﾄﾞ\"", "\"年金\nﾌｧﾝﾄﾞ\"")
  with_tool(() => {
    write_inputs("Tiny,1000\n{name},9000\n", "F1,2000,0.0001\n", "")
    expect run_command("orders fills --lot 1000 --csv trades")
      == trades_table("{name},0.0001,2000\n")
  })
}

test "funds that are tied at the worst average are moved off it together" with scenarios {
  report = """
    Funds
    Fund  Ordered  Received     Cost  Average in rotation  Average now
    A         300       300  154,200             514.0000     514.0000
    B         100       100   50,800             504.0000     508.0000
    C         100       100   50,800             508.0000     508.0000
    D         300       300  154,200             515.3333     514.0000

    Spread of average prices
    In rotation  11.3333
    Now           6.0000

    Allocations
    Fund  Fill  Shares  Price     Cost
    A     F1       100    504   50,400
    A     F3       200    519  103,800
    B     F2       100    508   50,800
    C     F2       100    508   50,800
    D     F1       100    504   50,400
    D     F3       200    519  103,800

    Reconciliation
    Fill   Price  Filled  Allocated  Cost filled  Cost allocated  Difference
    F1       504     200        200      100,800         100,800           0
    F2       508     200        200      101,600         101,600           0
    F3       519     400        400      207,600         207,600           0
    Total            800        800      410,000         410,000           0

    """

  with_tool(() => {
    write_inputs("A,300\nB,100\nC,100\nD,300\n", "F1,200,504\nF2,200,508\nF3,400,519\n", "")
    expect run_command("orders fills") == CommandResult { stdout: report }
  })
}

test "two funds exchange two lots where one wouldn't help" with scenarios {
  with_tool(() => {
    write_inputs(
      "A,400\nB,400\n",
      "F1,100,500\nF2,100,504\nF3,100,500\nF4,100,506\n"
        + "F5,100,513\nF6,100,508\nF7,100,513\nF8,100,510\n",
      "",
    )
    expect run_command("orders fills --csv trades") == trades_table("""
      A,500.0000,100
      A,504.0000,100
      A,510.0000,100
      A,513.0000,100
      B,500.0000,100
      B,506.0000,100
      B,508.0000,100
      B,513.0000,100

      """)
  })
}

// Other allocations would keep the rules too, so this notices a change in the order of the search.
test "six funds of different sizes each get just these lots" with scenarios {
  with_tool(() => {
    write_inputs(
      "A,200\nB,300\nC,500\nD,800\nE,1300\nF,2100\n",
      "F1,900,2500\nF2,1100,2501.5\nF3,700,2504\nF4,1200,2507.5\nF5,800,2511\n",
      "",
    )
    expect run_command("orders fills --csv trades") == trades_table("""
      A,2501.5000,100
      A,2507.5000,100
      B,2501.5000,200
      B,2511.0000,100
      C,2500.0000,100
      C,2504.0000,200
      C,2511.0000,100
      D,2500.0000,100
      D,2501.5000,200
      D,2504.0000,100
      D,2507.5000,200
      D,2511.0000,100
      E,2500.0000,200
      E,2501.5000,300
      E,2504.0000,200
      E,2507.5000,300
      E,2511.0000,200
      F,2500.0000,500
      F,2501.5000,300
      F,2504.0000,200
      F,2507.5000,600
      F,2511.0000,300

      """)
  })
}

test "a spreadsheet's files are shared out, and a spare lot goes to the first fund" with scenarios {
  with_tool(() => {
    write_file("orders", "\u{feff}shares,note,fund\r\n50,,C\r\n\r\n 50 ,new,A\r\n50,,B\r\n")
    write_file("fills", "price,fill,time,shares\r\n812.3,F1,09:00,40\r\n")
    expect run_command("orders fills --lot 10 --csv trades")
      == trades_table("C,812.3000,20\nA,812.3000,10\nB,812.3000,10\n")
  })
}
