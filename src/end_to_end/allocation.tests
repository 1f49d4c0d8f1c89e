// Just which lots each fund gets.
import server/scenarios { CommandResult, run_command, write_file }
import ../main { trades_table, with_tool, write_inputs }

test "funds that are tied at the worst average are moved off it together" with scenarios {
  report = """
    Funds
    Fund  Ordered  Received     Cost  Average in rotation  Average now
    A         300       300  154,200             514.0000     514.0000
    B         100       100   50,800             504.0000     508.0000
    C         100       100   50,800             508.0000     508.0000
    D         300       300  154,200             515.3333     514.0000

    Spread of average prices
    In rotation  11.3333
    Now           6.0000

    Allocations
    Fund  Fill  Shares  Price     Cost
    A     F1       100    504   50,400
    A     F3       200    519  103,800
    B     F2       100    508   50,800
    C     F2       100    508   50,800
    D     F1       100    504   50,400
    D     F3       200    519  103,800

    Reconciliation
    Fill   Price  Filled  Allocated  Cost filled  Cost allocated  Difference
    F1       504     200        200      100,800         100,800           0
    F2       508     200        200      101,600         101,600           0
    F3       519     400        400      207,600         207,600           0
    Total            800        800      410,000         410,000           0

    """

  with_tool(() => {
    write_inputs("A,300\nB,100\nC,100\nD,300\n", "F1,200,504\nF2,200,508\nF3,400,519\n", "")
    expect run_command("orders fills") == CommandResult { stdout: report }
  })
}

test "two funds exchange two lots where one wouldn't help" with scenarios {
  with_tool(() => {
    write_inputs(
      "A,400\nB,400\n",
      "F1,100,500\nF2,100,504\nF3,100,500\nF4,100,506\n"
        + "F5,100,513\nF6,100,508\nF7,100,513\nF8,100,510\n",
      "",
    )
    expect run_command("orders fills --csv trades") == trades_table("""
      A,500.0000,100
      A,504.0000,100
      A,510.0000,100
      A,513.0000,100
      B,500.0000,100
      B,506.0000,100
      B,508.0000,100
      B,513.0000,100

      """)
  })
}

// Other allocations would keep the rules too, so this notices a change in the order of the search.
test "six funds of different sizes each get just these lots" with scenarios {
  with_tool(() => {
    write_inputs(
      "A,200\nB,300\nC,500\nD,800\nE,1300\nF,2100\n",
      "F1,900,2500\nF2,1100,2501.5\nF3,700,2504\nF4,1200,2507.5\nF5,800,2511\n",
      "",
    )
    expect run_command("orders fills --csv trades") == trades_table("""
      A,2501.5000,100
      A,2507.5000,100
      B,2501.5000,200
      B,2511.0000,100
      C,2500.0000,100
      C,2504.0000,200
      C,2511.0000,100
      D,2500.0000,100
      D,2501.5000,200
      D,2504.0000,100
      D,2507.5000,200
      D,2511.0000,100
      E,2500.0000,200
      E,2501.5000,300
      E,2504.0000,200
      E,2507.5000,300
      E,2511.0000,200
      F,2500.0000,500
      F,2501.5000,300
      F,2504.0000,200
      F,2507.5000,600
      F,2511.0000,300

      """)
  })
}

test "a spreadsheet's files are shared out, and a spare lot goes to the first fund" with scenarios {
  with_tool(() => {
    write_file("orders", "\u{feff}shares,note,fund\r\n50,,C\r\n\r\n 50 ,new,A\r\n50,,B\r\n")
    write_file("fills", "price,fill,time,shares\r\n812.3,F1,09:00,40\r\n")
    expect run_command("orders fills --lot 10 --csv trades")
      == trades_table("C,812.3000,20\nA,812.3000,10\nB,812.3000,10\n")
  })
}
