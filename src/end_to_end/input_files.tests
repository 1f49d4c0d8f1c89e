// Which files are refused, with what message, and which are accepted though they look odd.
import server/scenarios { CommandResult, run_command, write_file }
import ../main { refusal, trades_table, with_tool, write_inputs }
import ../old_module { OldModule }

test "a file that's missing, or is in Shift JIS, is refused" with scenarios {
  with_tool(() => {
    for line in ["orders x", "orders fills --fees x", "orders fills --csv trades --fees x"] {
      expect run_command(line) == refusal(2, `"x": no such file or folder`)
    }

    write_file("sjis", concat(["fund,shares\n", [0x94, 0x4e], ",100\n"]))
    expect run_command("sjis fills") == refusal(2, `"sjis": it isn't UTF-8 text`)
  })
}

test "a mistake in the input is named, and nothing is printed" with scenarios {
  with_tool(() => {
    write_file("free", "fill,shares,price\nF1,100,0\n")
    expect run_command("orders free") == refusal(1, "free: price: must be more than 0, on line 2")
    write_file("many", "fill,shares,price\nF1,2100,500\n")
    expect run_command("orders many")
      == refusal(1, "the fills add up to more shares than the funds ordered")
    write_file("empty", "")
    expect run_command("orders empty") == refusal(1, "there are no fills to share out")
  })
}

test "an overfilled block or an odd lot is refused" with scenarios {
  with_tool(() => {
    write_inputs("A,200\nB,200\n", "F1,300,500\nF2,200,506\n", "")
    expect run_command("orders fills")
      == refusal(1, "the fills add up to more shares than the funds ordered")
    write_inputs("A,200\nB,250\n", "F1,200,500\n", "")
    expect run_command("orders fills")
      == refusal(1, "orders: line 3: 250 shares aren't a whole number of lots of 100")
  })
}

test "a mistake in the scale is named, before anything is dealt" with scenarios {
  (tiers, message) = each(
    ("", "the scale has no rows"),
    ("1,1,0\n", "line 2: over must be 0 in the first row"),
    (
      "0,1.15,0\n5000000,0.7,12500\n1000000,0.9,2500\n",
      "line 4: over must be higher than in the row before",
    ),
    ("0,101,0\n", "percent: must be from 0 to 100, on line 2"),
    ("0,1,-1\n", "plus: must be from 0 to a billion, on line 2"),
  )

  with_tool(() => {
    write_inputs("A,200\nB,200\n", "F1,200,500\nF2,200,506\n", tiers)
    for table in ["", " --csv bills", " --csv trades"] {
      expect run_command("orders fills --fees fees{table}") == refusal(1, "fees: {message}")
    }

    expect OldModule.deal never called
  })
}

test "a sale or another stock's fill is refused, and nothing is printed" with scenarios {
  (fills, problem) = each(
    ("fill,side,code,shares,price\nF1,BUY,7203,500,2500\nF2,SELL,6758,500,13000\n", "line 3: side"),
    ("fill,side,code,shares,price\nF1,BUY,7203,200,500\nF2,SELL,7203,200,506\n", "line 3: side"),
    (
      "fill,code,shares,price\nF1,7203,200,2500\nF2,7203,200,2506\nF3,6758,200,13000\n",
      "line 4: code",
    ),
  )

  with_tool(() => {
    write_file("fills.csv", fills)
    for table in ["", " --csv trades"] {
      expect run_command("orders fills.csv{table}")
        == refusal(1, "fills.csv: {problem} differs from the first fill's")
    }
  })
}

test "a side or a code may be respelled, and the orders' are ignored" with scenarios {
  with_tool(() => {
    write_file("orders", "fund,code,side,shares\nA,101,BUY,200\nB,102,SELL,200\n")
    write_file(
      "fills",
      "fill,side,code,shares,price\nF1,BUY,7203,200,500\nF2, buy,７２０３,200,506\n",
    )
    expect run_command("orders fills --csv trades")
      == trades_table("A,500.0000,100\nA,506.0000,100\nB,500.0000,100\nB,506.0000,100\n")
  })
}

test "ditto marks that hide a row are refused, and nothing is printed" with scenarios {
  (file, text, line) = each(
    ("orders", "fund,shares,note\nA,1000,\"\nB,600,\"\nC,1000,\n", 2),
    ("fills", "fill,venue,shares,price\nF1,TSE,200,500\nF2,\",200,503\nF3,\",200,506\n", 3),
    ("fees", "over,percent,plus,note\n0,1.15,0,\"\n1000000,0.9,2500,\"\n", 2),
  )

  problem = "a cell holds a comma and a line break, so a stray quote may have hidden a row"
  with_tool(() => {
    write_file(file, text)
    expect run_command("orders fills --fees fees") == refusal(1, "{file}: line {line}: {problem}")
  })
}

test "two lines that are read as one row are refused" with scenarios {
  lines: List<Text> = ["a,b,fund,shares,c,d,e", `x,x,A,100,",","`, `",",B,200,x,x,"`]
  problem = "two lines are read as one row, so a stray quote may have hidden a row"
  with_tool(() => {
    write_file("orders", lines.join("\n") + "\n")
    write_file("fills", "fill,shares,price\nF1,100,500\n")
    expect run_command("orders fills") == refusal(1, "orders: line 2: {problem}")
  })
}

test "a cell may hold a comma, or a line break" with scenarios {
  with_tool(() => {
    write_file("orders", "fund,shares,note\nA,200,\"by phone\nat 9:00\"\nB,200,\"new, from May\"\n")
    write_file("fills", "fill,shares,price\nF1,200,500\nF2,200,506\n")
    expect run_command("orders fills --csv trades")
      == trades_table("A,500.0000,100\nA,506.0000,100\nB,500.0000,100\nB,506.0000,100\n")
  })
}
