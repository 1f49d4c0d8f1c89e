// These tests run the real main, with the real Python, on a simulated machine.
import sim
import server/scenarios { CommandResult, run_command, start_command, write_file }
import ./old_module { Deal, OldModule }

const example_orders: Str = embed "../example/orders.csv"
pub const example_fills: Str = embed "../example/fills.csv"
const example_fees: Str = embed "../example/fees.csv"
pub const example_report: Str = embed "../example/report.txt"

pub const example_files: List<(Text, Text)> = [
  ("orders", example_orders),
  ("fills", example_fills),
  ("fees", example_fees),
]

// Runs a scene on a machine that has the program and the example's files.
pub fn with_tool(scene: fn()) {
  scenarios.run(main, autostart: false, files: example_files.map(x => (x.0, x.1.bytes)), scene)
}

// Replaces the example's files with these rows, each under its usual header.
pub fn write_inputs(orders: Str, fills: Str, tiers: Str) {
  write_file("orders", "fund,shares\n{orders}")
  write_file("fills", "fill,shares,price\n{fills}")
  write_file("fees", "over,percent,plus\n{tiers}")
}

pub fn refusal(exit_code: u8, message: Str) -> CommandResult {
  CommandResult { exit_code, stderr: "share-out: {message}\n" }
}

pub fn bills_table(rows: Str) -> CommandResult {
  CommandResult { stdout: "fund,shares,amount,commission,tax,to_pay\n{rows}" }
}

pub fn trades_table(rows: Str) -> CommandResult {
  CommandResult { stdout: "fund,price,shares\n{rows}" }
}

test "the example is shared out" with scenarios {
  with_tool(() => {
    expect run_command("orders fills") == CommandResult { stdout: example_report }
  })
}

test "the lot size can be chosen" with scenarios {
  with_tool(() => {
    expect run_command("orders fills --lot 1").stdout.contains("Small Cap         400       300")
    expect run_command("orders fills --lot 1000")
      == refusal(1, "orders: line 3: 600 shares aren't a whole number of lots of 1000")
  })
}

test "a report or a table that can't be written exits with 3" with scenarios {
  options = each("", " --fees fees --csv bills", " --fees fees --csv trades")
  with_tool(() => {
    process = start_command("orders fills{options}")
    process.close_output()
    expect process.wait_for_exit(1m) == 3
  })
}

// What can go wrong in Python. The runtime panics if its process dies or exits, or if its answer
// isn't made of whole numbers, so `crash` stands for all of those.
type Mishap = crash | exception(Text) | wrong_deal(Deal)

Mishap is OldModule {
  fn deal(self, _ordered: [Int], _fills: [Int]) -> Deal fails glue.LibraryError {
    match self {
      :crash => panic("A call of foreign code failed.")
      :exception(message) => fail glue.LibraryError { message }
      :wrong_deal(deal) => deal
    }
  }
}

fn run_despite(mishap: Mishap) -> CommandResult {
  if mishap is :crash { sim.allow_panics(1) }
  var result = CommandResult {}
  with OldModule = mishap {
    with_tool(() => { result = run_command("orders fills") })
  }

  result
}

test "each kind of failure in Python is named, and nothing is printed" with scenarios {
  (mishap, message) = each(
    (
      Mishap.wrong_deal(Deal { quantities: [], lots: [] }),
      "the old module's deal is wrong: it doesn't list each fund and each fill once",
    ),
    (Mishap.exception("MemoryError"), "the old module failed: MemoryError"),
    (Mishap.crash, "the old module gave no usable deal: the work panicked"),
  )

  expect run_despite(mishap) == refusal(4, message)
}

test "whatever goes wrong in Python, the exit code is 4" (mishap: Mishap) with scenarios {
  result = run_despite(mishap)
  expect result.exit_code == 4 and result.stdout == ""
  expect result.stderr.contains("share-out: the old module")
}

test "with a scale, the report ends with the bills" with scenarios {
  bills = """
    Bills
    Fund          Shares     Amount  Commission    Tax     To pay
    年金ファンド     800  2,004,400      19,372  1,937  2,025,709
    Topix Core       400  1,002,150       9,686    969  1,012,805
    Small Cap        300    751,600       7,265    726    759,591
    Total          1,500  3,758,150      36,323  3,632  3,798,105

    """

  with_tool(() => {
    expect run_command("orders fills --fees fees")
      == CommandResult { stdout: "{example_report}\n{bills}" }
    expect run_command("orders fills --fees fees --tax 0.0028").stdout
      .ends_with("Total          1,500  3,758,150      36,323    1  3,794,474\n")
  })
}

test "the bills list a fund that receives nothing, with zeros" with scenarios {
  report = """
    Funds
    Fund  Ordered  Received     Cost  Average in rotation  Average now
    A         100         0        0                    -            -
    B         900       200  100,100             500.5000     500.5000

    Spread of average prices
    In rotation  0.0000
    Now          0.0000

    Allocations
    Fund  Fill  Shares  Price     Cost
    B     F1       200  500.5  100,100

    Reconciliation
    Fill   Price  Filled  Allocated  Cost filled  Cost allocated  Difference
    F1     500.5     200        200      100,100         100,100           0
    Total            200        200      100,100         100,100           0

    Bills
    Fund   Shares   Amount  Commission  Tax   To pay
    A           0        0           0    0        0
    B         200  100,100           0    0  100,100
    Total     200  100,100           0    0  100,100

    """

  with_tool(() => {
    write_inputs("A,100\nB,900\n", "F1,200,500.5\n", "0,0,0\n")
    expect run_command("orders fills --fees fees") == CommandResult { stdout: report }
  })
}

test "a wrong option exits with 2" with scenarios {
  (options, message) = each(
    ("--lot 0", "--lot: must be 1 or more"),
    ("--csv bills", "--csv bills needs --fees"),
    ("--fees fees --csv report", "--csv has to be one of bills, trades"),
    ("--csv trades --tax 8", "--tax needs --fees"),
    ("--tax 10", "--tax needs --fees"),
    ("--fees fees --tax 100.0001", "--tax: must be from 0 to 100"),
    ("--fees fees --tax -1", "--tax: must be from 0 to 100"),
    ("--fees fees --tax 8.00001", "--tax has to be a number with at most 4 decimal places"),
    ("--fees fees --tax 8%", "--tax has to be a number with at most 4 decimal places"),
    ("--minimum 2500", "--minimum needs --fees"),
    ("--minimum 0", "--minimum needs --fees"),
    ("--minimum 2500 --csv trades", "--minimum needs --fees"),
    ("--fees fees --minimum -1", "--minimum: must be from 0 to a billion"),
    ("--fees fees --minimum 1000000001", "--minimum: must be from 0 to a billion"),
    ("--fees fees --minimum 2500.5", "--minimum has to be an integer"),
    ("--fees fees --minimum 2,500", "--minimum has to be an integer"),
  )

  with_tool(() => {
    expect run_command("orders fills {options}") == refusal(2, "{message} (see --help)")
  })
}

test "the table of bills leaves out a fund that receives nothing" with scenarios {
  sato = `"Sato, Kato ""A"""`
  with_tool(() => {
    write_inputs(
      "Tiny,1\n{sato},20\nB,20\nC,20\n",
      "F1,1,100.6\nF2,1,200.6\nF3,1,300.7\n",
      "0,0,50\n",
    )
    expect run_command("orders fills --lot 1 --fees fees --csv bills")
      == bills_table("{sato},1,100,17,2,119\nB,1,200,17,2,219\nC,1,301,16,1,318\n")

    // A fund that receives shares keeps its row, even with nothing to pay.
    write_inputs("A,1\n", "F1,1,0.5\n", "0,0,0\n")
    expect run_command("orders fills --lot 1 --fees fees --csv bills")
      == bills_table("A,1,0,0,0,0\n")
  })
}

test "among equal funds, the spare yen go to the first" with scenarios {
  with_tool(() => {
    write_inputs("A,100\nB,100\nC,100\nD,100\n", "F1,400,2500.0024\n", "0,0,535\n1000000,0,640\n")
    expect run_command("orders fills --fees fees --tax 8 --csv bills") == bills_table("""
      A,100,250000,134,11,250145
      B,100,250000,134,11,250145
      C,100,250000,134,10,250144
      D,100,250000,133,10,250143

      """)
  })
}

test "the costliest block can be billed on the dearest scale" with scenarios {
  with_tool(() => {
    write_inputs("A,1\nB,1\n", "F1,1,922337203685477.5806\nF2,1,0.0001\n", "0,100,1000000000\n")
    expect run_command("orders fills --lot 1 --fees fees --tax 100 --csv bills") == bills_table("""
      A,1,922337203685477,461169101842739,461169101842739,1844675407370955
      B,1,0,461169101842738,461169101842738,922338203685476

      """)
  })
}

test "the trades are listed by fund and then by price, with or without a scale" with scenarios {
  fees = each("", " --fees fees")
  with_tool(() => {
    write_inputs(
      "B,400\nA,400\n",
      "F1,200,1000.5\nF2,200,999\nF3,200,1000.5\nF4,200,999\n",
      "0,1,0\n",
    )
    expect run_command("orders fills --csv trades{fees}")
      == trades_table("B,999.0000,200\nB,1000.5000,200\nA,999.0000,200\nA,1000.5000,200\n")
  })
}

test "the trades quote a name, and leave out a fund that receives nothing" with scenarios {
  name = each("\"年金,ﾌｧﾝﾄﾞ\"", "\"年金\nﾌｧﾝﾄﾞ\"")
  with_tool(() => {
    write_inputs("Tiny,1000\n{name},9000\n", "F1,2000,0.0001\n", "")
    expect run_command("orders fills --lot 1000 --csv trades")
      == trades_table("{name},0.0001,2000\n")
  })
}

test "the report's bills raise a small fund to the minimum" with scenarios {
  bills = """
    Bills
    Fund          Shares     Amount  Commission    Tax     To pay
    年金ファンド     800  2,004,400      18,882  1,888  2,025,170
    Topix Core       400  1,002,150       9,441    944  1,012,535
    Small Cap        300    751,600       8,000    800    760,400
    Total          1,500  3,758,150      36,323  3,632  3,798,105

    """

  with_tool(() => {
    expect run_command("orders fills --fees fees --minimum 8000")
      == CommandResult { stdout: "{example_report}\n{bills}" }
  })
}

test "the table of bills follows the minimum too" with scenarios {
  with_tool(() => {
    expect run_command("orders fills --fees fees --minimum 9500 --csv bills") == bills_table("""
      年金ファンド,800,2004400,17323,1732,2023455
      Topix Core,400,1002150,9500,950,1012600
      Small Cap,300,751600,9500,950,762050

      """)

    write_inputs("Alpha,700\nBeta,200\nGamma,100\n", "F1,1000,1000\n", "0,0,10008\n")
    expect run_command("orders fills --fees fees --minimum 1001 --csv bills") == bills_table("""
      Alpha,700,700000,7005,700,707705
      Beta,200,200000,2002,200,202202
      Gamma,100,100000,1001,100,101101

      """)
  })
}

test "a minimum that no fund is below changes nothing" with scenarios {
  minimum = each("", " --minimum 0", " --minimum 2500")
  with_tool(() => {
    expect run_command("orders fills --fees fees{minimum} --csv bills") == bills_table("""
      年金ファンド,800,2004400,19372,1937,2025709
      Topix Core,400,1002150,9686,969,1012805
      Small Cap,300,751600,7265,726,759591

      """)
  })
}

test "a fund that receives nothing doesn't pay the minimum" with scenarios {
  bills = """
    Bills
    Fund   Shares     Amount  Commission    Tax     To pay
    Alpha   5,000    755,000       6,863    549    762,412
    Beta    5,000    755,000       6,862    549    762,411
    Small     100     15,100       2,500    200     17,800
    Tiny        0          0           0      0          0
    Total  10,100  1,525,100      16,225  1,298  1,542,623

    """

  with_tool(() => {
    write_file("orders", "fund,shares\nAlpha,50000\nBeta,50000\nSmall,1000\nTiny,100\n")
    write_file("fills", "fill,shares,price\nF1,10100,151\n")
    report = run_command("orders fills").stdout
    expect run_command("orders fills --fees fees --minimum 2500 --tax 8")
      == CommandResult { stdout: "{report}\n{bills}" }
  })
}

test "the trades are as without a minimum, even one that can't be met" with scenarios {
  minimum = each(8000, 1_000_000_000)
  with_tool(() => {
    expect run_command("orders fills --fees fees --minimum {minimum} --csv trades")
      == trades_table("""
        年金ファンド,2500.0000,300
        年金ファンド,2503.5000,200
        年金ファンド,2508.0000,100
        年金ファンド,2514.5000,200
        Topix Core,2500.0000,100
        Topix Core,2503.5000,200
        Topix Core,2514.5000,100
        Small Cap,2500.0000,100
        Small Cap,2508.0000,200

        """)
  })
}

test "a minimum is refused just when the commission can't cover it" with scenarios {
  with_tool(() => {
    expect run_command("orders fills --fees fees --minimum 12107 --csv bills") == bills_table("""
      年金ファンド,800,2004400,12109,1211,2017720
      Topix Core,400,1002150,12107,1211,1015468
      Small Cap,300,751600,12107,1210,764917

      """)

    for table in ["", " --csv bills"] {
      expect run_command("orders fills --fees fees --minimum 12108{table}")
        == refusal(2, "--minimum can be at most 12107, or this block's commission won't cover it")
    }
  })
}

test "funds that are tied at the worst average are moved off it together" with scenarios {
  report = """
    Funds
    Fund  Ordered  Received     Cost  Average in rotation  Average now
    A         300       300  154,200             514.0000     514.0000
    B         100       100   50,800             504.0000     508.0000
    C         100       100   50,800             508.0000     508.0000
    D         300       300  154,200             515.3333     514.0000

    Spread of average prices
    In rotation  11.3333
    Now           6.0000

    Allocations
    Fund  Fill  Shares  Price     Cost
    A     F1       100    504   50,400
    A     F3       200    519  103,800
    B     F2       100    508   50,800
    C     F2       100    508   50,800
    D     F1       100    504   50,400
    D     F3       200    519  103,800

    Reconciliation
    Fill   Price  Filled  Allocated  Cost filled  Cost allocated  Difference
    F1       504     200        200      100,800         100,800           0
    F2       508     200        200      101,600         101,600           0
    F3       519     400        400      207,600         207,600           0
    Total            800        800      410,000         410,000           0

    """

  with_tool(() => {
    write_inputs("A,300\nB,100\nC,100\nD,300\n", "F1,200,504\nF2,200,508\nF3,400,519\n", "")
    expect run_command("orders fills") == CommandResult { stdout: report }
  })
}

test "two funds exchange two lots where one wouldn't help" with scenarios {
  with_tool(() => {
    write_inputs(
      "A,400\nB,400\n",
      "F1,100,500\nF2,100,504\nF3,100,500\nF4,100,506\n"
        + "F5,100,513\nF6,100,508\nF7,100,513\nF8,100,510\n",
      "",
    )
    expect run_command("orders fills --csv trades") == trades_table("""
      A,500.0000,100
      A,504.0000,100
      A,510.0000,100
      A,513.0000,100
      B,500.0000,100
      B,506.0000,100
      B,508.0000,100
      B,513.0000,100

      """)
  })
}

// Other allocations would keep the rules too, so this notices a change in the order of the search.
test "six funds of different sizes each get just these lots" with scenarios {
  with_tool(() => {
    write_inputs(
      "A,200\nB,300\nC,500\nD,800\nE,1300\nF,2100\n",
      "F1,900,2500\nF2,1100,2501.5\nF3,700,2504\nF4,1200,2507.5\nF5,800,2511\n",
      "",
    )
    expect run_command("orders fills --csv trades") == trades_table("""
      A,2501.5000,100
      A,2507.5000,100
      B,2501.5000,200
      B,2511.0000,100
      C,2500.0000,100
      C,2504.0000,200
      C,2511.0000,100
      D,2500.0000,100
      D,2501.5000,200
      D,2504.0000,100
      D,2507.5000,200
      D,2511.0000,100
      E,2500.0000,200
      E,2501.5000,300
      E,2504.0000,200
      E,2507.5000,300
      E,2511.0000,200
      F,2500.0000,500
      F,2501.5000,300
      F,2504.0000,200
      F,2507.5000,600
      F,2511.0000,300

      """)
  })
}

test "a spreadsheet's files are shared out, and a spare lot goes to the first fund" with scenarios {
  with_tool(() => {
    write_file("orders", "\u{feff}shares,note,fund\r\n50,,C\r\n\r\n 50 ,new,A\r\n50,,B\r\n")
    write_file("fills", "price,fill,time,shares\r\n812.3,F1,09:00,40\r\n")
    expect run_command("orders fills --lot 10 --csv trades")
      == trades_table("C,812.3000,20\nA,812.3000,10\nB,812.3000,10\n")
  })
}
