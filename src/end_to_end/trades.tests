// How --csv trades lays out its table.
import server/scenarios { run_command }
import ../main { trades_table, with_tool, write_inputs }

test "the trades are listed by fund and then by price, with or without a scale" with scenarios {
  fees = each("", " --fees fees")
  with_tool(() => {
    write_inputs(
      "B,400\nA,400\n",
      "F1,200,1000.5\nF2,200,999\nF3,200,1000.5\nF4,200,999\n",
      "0,1,0\n",
    )
    expect run_command("orders fills --csv trades{fees}")
      == trades_table("B,999.0000,200\nB,1000.5000,200\nA,999.0000,200\nA,1000.5000,200\n")
  })
}

test "the trades quote a name, and leave out a fund that receives nothing" with scenarios {
  name = each("\"年金,ﾌｧﾝﾄﾞ\"", "\"年金\nﾌｧﾝﾄﾞ\"")
  with_tool(() => {
    write_inputs("Tiny,1000\n{name},9000\n", "F1,2000,0.0001\n", "")
    expect run_command("orders fills --lot 1000 --csv trades")
      == trades_table("{name},0.0001,2000\n")
  })
}
