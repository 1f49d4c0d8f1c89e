// What --minimum changes, and when it can't be met.
import server/scenarios { CommandResult, run_command, write_file }
import ../main { bills_table, example_report, refusal, trades_table, with_tool, write_inputs }

test "the report's bills raise a small fund to the minimum" with scenarios {
  bills = """
    Bills
    Fund          Shares     Amount  Commission    Tax     To pay
    年金ファンド     800  2,004,400      18,882  1,888  2,025,170
    Topix Core       400  1,002,150       9,441    944  1,012,535
    Small Cap        300    751,600       8,000    800    760,400
    Total          1,500  3,758,150      36,323  3,632  3,798,105

    """

  with_tool(() => {
    expect run_command("orders fills --fees fees --minimum 8000")
      == CommandResult { stdout: "{example_report}\n{bills}" }
  })
}

test "the table of bills follows the minimum too" with scenarios {
  with_tool(() => {
    expect run_command("orders fills --fees fees --minimum 9500 --csv bills") == bills_table("""
      年金ファンド,800,2004400,17323,1732,2023455
      Topix Core,400,1002150,9500,950,1012600
      Small Cap,300,751600,9500,950,762050

      """)

    write_inputs("Alpha,700\nBeta,200\nGamma,100\n", "F1,1000,1000\n", "0,0,10008\n")
    expect run_command("orders fills --fees fees --minimum 1001 --csv bills") == bills_table("""
      Alpha,700,700000,7005,700,707705
      Beta,200,200000,2002,200,202202
      Gamma,100,100000,1001,100,101101

      """)
  })
}

test "a minimum that no fund is below changes nothing" with scenarios {
  minimum = each("", " --minimum 0", " --minimum 2500")
  with_tool(() => {
    expect run_command("orders fills --fees fees{minimum} --csv bills") == bills_table("""
      年金ファンド,800,2004400,19372,1937,2025709
      Topix Core,400,1002150,9686,969,1012805
      Small Cap,300,751600,7265,726,759591

      """)
  })
}

test "a fund that receives nothing doesn't pay the minimum" with scenarios {
  bills = """
    Bills
    Fund   Shares     Amount  Commission    Tax     To pay
    Alpha   5,000    755,000       6,863    549    762,412
    Beta    5,000    755,000       6,862    549    762,411
    Small     100     15,100       2,500    200     17,800
    Tiny        0          0           0      0          0
    Total  10,100  1,525,100      16,225  1,298  1,542,623

    """

  with_tool(() => {
    write_file("orders", "fund,shares\nAlpha,50000\nBeta,50000\nSmall,1000\nTiny,100\n")
    write_file("fills", "fill,shares,price\nF1,10100,151\n")
    report = run_command("orders fills").stdout
    expect run_command("orders fills --fees fees --minimum 2500 --tax 8")
      == CommandResult { stdout: "{report}\n{bills}" }
  })
}

test "a minimum is refused just when the commission can't cover it" with scenarios {
  with_tool(() => {
    expect run_command("orders fills --fees fees --minimum 12107 --csv bills") == bills_table("""
      年金ファンド,800,2004400,12109,1211,2017720
      Topix Core,400,1002150,12107,1211,1015468
      Small Cap,300,751600,12107,1210,764917

      """)

    for table in ["", " --csv bills"] {
      expect run_command("orders fills --fees fees --minimum 12108{table}")
        == refusal(2, "--minimum can be at most 12107, or this block's commission won't cover it")
    }
  })
}

test "the trades are as without a minimum, even one that can't be met" with scenarios {
  minimum = each(8000, 1_000_000_000)
  with_tool(() => {
    expect run_command("orders fills --fees fees --minimum {minimum} --csv trades")
      == trades_table("""
        年金ファンド,2500.0000,300
        年金ファンド,2503.5000,200
        年金ファンド,2508.0000,100
        年金ファンド,2514.5000,200
        Topix Core,2500.0000,100
        Topix Core,2503.5000,200
        Topix Core,2514.5000,100
        Small Cap,2500.0000,100
        Small Cap,2508.0000,200

        """)
  })
}
