// The bills, in the report and as a table. minimum.tests has those with a minimum.
import server/scenarios { CommandResult, run_command }
import ../main { bills_table, example_report, with_tool, write_inputs }

test "with a scale, the report ends with the bills" with scenarios {
  bills = """
    Bills
    Fund          Shares     Amount  Commission    Tax     To pay
    年金ファンド     800  2,004,400      19,372  1,937  2,025,709
    Topix Core       400  1,002,150       9,686    969  1,012,805
    Small Cap        300    751,600       7,265    726    759,591
    Total          1,500  3,758,150      36,323  3,632  3,798,105

    """

  with_tool(() => {
    expect run_command("orders fills --fees fees")
      == CommandResult { stdout: "{example_report}\n{bills}" }
    expect run_command("orders fills --fees fees --tax 0.0028").stdout
      .ends_with("Total          1,500  3,758,150      36,323    1  3,794,474\n")
  })
}

test "the bills list a fund that receives nothing, with zeros" with scenarios {
  report = """
    Funds
    Fund  Ordered  Received     Cost  Average in rotation  Average now
    A         100         0        0                    -            -
    B         900       200  100,100             500.5000     500.5000

    Spread of average prices
    In rotation  0.0000
    Now          0.0000

    Allocations
    Fund  Fill  Shares  Price     Cost
    B     F1       200  500.5  100,100

    Reconciliation
    Fill   Price  Filled  Allocated  Cost filled  Cost allocated  Difference
    F1     500.5     200        200      100,100         100,100           0
    Total            200        200      100,100         100,100           0

    Bills
    Fund   Shares   Amount  Commission  Tax   To pay
    A           0        0           0    0        0
    B         200  100,100           0    0  100,100
    Total     200  100,100           0    0  100,100

    """

  with_tool(() => {
    write_inputs("A,100\nB,900\n", "F1,200,500.5\n", "0,0,0\n")
    expect run_command("orders fills --fees fees") == CommandResult { stdout: report }
  })
}

test "the table of bills leaves out a fund that receives nothing" with scenarios {
  sato = `"Sato, Kato ""A"""`
  with_tool(() => {
    write_inputs(
      "Tiny,1\n{sato},20\nB,20\nC,20\n",
      "F1,1,100.6\nF2,1,200.6\nF3,1,300.7\n",
      "0,0,50\n",
    )
    expect run_command("orders fills --lot 1 --fees fees --csv bills")
      == bills_table("{sato},1,100,17,2,119\nB,1,200,17,2,219\nC,1,301,16,1,318\n")

    // A fund that receives shares keeps its row, even with nothing to pay.
    write_inputs("A,1\n", "F1,1,0.5\n", "0,0,0\n")
    expect run_command("orders fills --lot 1 --fees fees --csv bills")
      == bills_table("A,1,0,0,0,0\n")
  })
}

test "among equal funds, the spare yen go to the first" with scenarios {
  with_tool(() => {
    write_inputs("A,100\nB,100\nC,100\nD,100\n", "F1,400,2500.0024\n", "0,0,535\n1000000,0,640\n")
    expect run_command("orders fills --fees fees --tax 8 --csv bills") == bills_table("""
      A,100,250000,134,11,250145
      B,100,250000,134,11,250145
      C,100,250000,134,10,250144
      D,100,250000,133,10,250143

      """)
  })
}

test "the costliest block can be billed on the dearest scale" with scenarios {
  with_tool(() => {
    write_inputs("A,1\nB,1\n", "F1,1,922337203685477.5806\nF2,1,0.0001\n", "0,100,1000000000\n")
    expect run_command("orders fills --lot 1 --fees fees --tax 100 --csv bills") == bills_table("""
      A,1,922337203685477,461169101842739,461169101842739,1844675407370955
      B,1,0,461169101842738,461169101842738,922338203685476

      """)
  })
}
