// Rows of totals, and names that only look like totals or repeats.
import server/scenarios { CommandResult, run_command, write_file }
import ../main { refusal, with_tool }

test "a row of totals is refused, and nothing is printed" with scenarios {
  with_tool(() => {
    write_file("fills.csv", "fill,shares,price\nF1,200,500\nF2,200,506\n")
    write_file("orders.csv", "fund,shares\nA,200\nB,200\n合計,400\n")
    expect run_command("orders.csv fills.csv")
      == refusal(1, "orders.csv: line 4: fund 合計 looks like a row of totals")

    write_file("orders.csv", "fund,shares\nA,200\n小　計,200\nB,200\n")
    expect run_command("orders.csv fills.csv")
      == refusal(1, "orders.csv: line 3: fund 小　計 looks like a row of totals")

    write_file("orders.csv", "fund,shares\nA,600\nB,400\n")
    write_file("fills.csv", "fill,shares,price\nF1,200,500\nF2,200,506\nTotal,400,503\n")
    expect run_command("orders.csv fills.csv")
      == refusal(1, "fills.csv: line 4: fill Total looks like a row of totals")
  })
}

const report_like_totals = """
  Funds
  Fund          Ordered  Received     Cost  Average in rotation  Average now
  Total Return      200       200  100,600             503.0000     503.0000
  会計年金          200       200  100,600             503.0000     503.0000

  Spread of average prices
  In rotation  0.0000
  Now          0.0000

  Allocations
  Fund          Fill  Shares  Price    Cost
  Total Return  F1       100    500  50,000
  Total Return  F2       100    506  50,600
  会計年金      F1       100    500  50,000
  会計年金      F2       100    506  50,600

  Reconciliation
  Fill   Price  Filled  Allocated  Cost filled  Cost allocated  Difference
  F1       500     200        200      100,000         100,000           0
  F2       506     200        200      101,200         101,200           0
  Total            400        400      201,200         201,200           0

  """

const report_with_voicing = """
  Funds
  Fund      Ordered  Received     Cost  Average in rotation  Average now
  ﾌｧﾝﾄﾞ         200       200  100,600             503.0000     503.0000
  ファント      200       200  100,600             503.0000     503.0000

  Spread of average prices
  In rotation  0.0000
  Now          0.0000

  Allocations
  Fund      Fill  Shares  Price    Cost
  ﾌｧﾝﾄﾞ     F1       100    500  50,000
  ﾌｧﾝﾄﾞ     F2       100    506  50,600
  ファント  F1       100    500  50,000
  ファント  F2       100    506  50,600

  Reconciliation
  Fill   Price  Filled  Allocated  Cost filled  Cost allocated  Difference
  F1       500     200        200      100,000         100,000           0
  F2       506     200        200      101,200         101,200           0
  Total            400        400      201,200         201,200           0

  """

test "names that only resemble a total or each other are printed as written" with scenarios {
  with_tool(() => {
    write_file("fills", "fill,shares,price\nF1,200,500\nF2,200,506\n")
    write_file("orders", "fund,shares\nTotal Return,200\n会計年金,200\n")
    expect run_command("orders fills") == CommandResult { stdout: report_like_totals }
    write_file("orders", "fund,shares\nﾌｧﾝﾄﾞ,200\nファント,200\n")
    expect run_command("orders fills") == CommandResult { stdout: report_with_voicing }
  })
}
