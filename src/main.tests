// These tests run the real main, with the real Python, on a simulated machine. This file has the
// shared helpers, and then the tests of the options, of lost output and of failures in Python. Each
// other subject has a file in end_to_end/.
import sim
import server/scenarios { CommandResult, run_command, start_command, write_file }
import ./old_module { Deal, OldModule }

const example_orders: Str = embed "../example/orders.csv"
pub const example_fills: Str = embed "../example/fills.csv"
const example_fees: Str = embed "../example/fees.csv"
pub const example_report: Str = embed "../example/report.txt"

pub const example_files: List<(Text, Text)> = [
  ("orders", example_orders),
  ("fills", example_fills),
  ("fees", example_fees),
]

// Runs a scene on a machine that has the program and the example's files.
pub fn with_tool(scene: fn()) {
  scenarios.run(main, autostart: false, files: example_files.map(x => (x.0, x.1.bytes)), scene)
}

// Replaces the example's files with these rows, each under its usual header.
pub fn write_inputs(orders: Str, fills: Str, tiers: Str) {
  write_file("orders", "fund,shares\n{orders}")
  write_file("fills", "fill,shares,price\n{fills}")
  write_file("fees", "over,percent,plus\n{tiers}")
}

pub fn refusal(exit_code: u8, message: Str) -> CommandResult {
  CommandResult { exit_code, stderr: "share-out: {message}\n" }
}

pub fn bills_table(rows: Str) -> CommandResult {
  CommandResult { stdout: "fund,shares,amount,commission,tax,to_pay\n{rows}" }
}

pub fn trades_table(rows: Str) -> CommandResult {
  CommandResult { stdout: "fund,price,shares\n{rows}" }
}

// What can go wrong in Python. The runtime panics if its process dies or exits, or if its answer
// isn't made of whole numbers, so `crash` stands for all of those.
type Mishap = crash | exception(Text) | wrong_deal(Deal)

Mishap is OldModule {
  fn deal(self, _ordered: [Int], _fills: [Int]) -> Deal fails glue.LibraryError {
    match self {
      :crash => panic("A call of foreign code failed.")
      :exception(message) => fail glue.LibraryError { message }
      :wrong_deal(deal) => deal
    }
  }
}

fn run_despite(mishap: Mishap) -> CommandResult {
  if mishap is :crash { sim.allow_panics(1) }
  var result = CommandResult {}
  with OldModule = mishap {
    with_tool(() => { result = run_command("orders fills") })
  }

  result
}

test "the example is shared out" with scenarios {
  with_tool(() => {
    expect run_command("orders fills") == CommandResult { stdout: example_report }
  })
}

test "the lot size can be chosen" with scenarios {
  with_tool(() => {
    expect run_command("orders fills --lot 1").stdout.contains("Small Cap         400       300")
    expect run_command("orders fills --lot 1000")
      == refusal(1, "orders: line 3: 600 shares aren't a whole number of lots of 1000")
  })
}

test "a wrong option exits with 2" with scenarios {
  (options, message) = each(
    ("--lot 0", "--lot: must be 1 or more"),
    ("--csv bills", "--csv bills needs --fees"),
    ("--fees fees --csv report", "--csv has to be one of bills, trades"),
    ("--csv trades --tax 8", "--tax needs --fees"),
    ("--tax 10", "--tax needs --fees"),
    ("--fees fees --tax 100.0001", "--tax: must be from 0 to 100"),
    ("--fees fees --tax -1", "--tax: must be from 0 to 100"),
    ("--fees fees --tax 8.00001", "--tax has to be a number with at most 4 decimal places"),
    ("--fees fees --tax 8%", "--tax has to be a number with at most 4 decimal places"),
    ("--minimum 2500", "--minimum needs --fees"),
    ("--minimum 0", "--minimum needs --fees"),
    ("--minimum 2500 --csv trades", "--minimum needs --fees"),
    ("--fees fees --minimum -1", "--minimum: must be from 0 to a billion"),
    ("--fees fees --minimum 1000000001", "--minimum: must be from 0 to a billion"),
    ("--fees fees --minimum 2500.5", "--minimum has to be an integer"),
    ("--fees fees --minimum 2,500", "--minimum has to be an integer"),
  )

  with_tool(() => {
    expect run_command("orders fills {options}") == refusal(2, "{message} (see --help)")
  })
}

test "a report or a table that can't be written exits with 3" with scenarios {
  options = each("", " --fees fees --csv bills", " --fees fees --csv trades")
  with_tool(() => {
    process = start_command("orders fills{options}")
    process.close_output()
    expect process.wait_for_exit(1m) == 3
  })
}

test "each kind of failure in Python is named, and nothing is printed" with scenarios {
  (mishap, message) = each(
    (
      Mishap.wrong_deal(Deal { quantities: [], lots: [] }),
      "the old module's deal is wrong: it doesn't list each fund and each fill once",
    ),
    (Mishap.exception("MemoryError"), "the old module failed: MemoryError"),
    (Mishap.crash, "the old module gave no usable deal: the work panicked"),
  )

  expect run_despite(mishap) == refusal(4, message)
}

test "whatever goes wrong in Python, the exit code is 4" (mishap: Mishap) with scenarios {
  result = run_despite(mishap)
  expect result.exit_code == 4 and result.stdout == ""
  expect result.stderr.contains("share-out: the old module")
}
