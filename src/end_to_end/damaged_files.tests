// Files that are cut short, or have a wrong byte.
import server/scenarios { CommandResult, run_command, write_file }
import ../main { bills_table, example_files, example_fills, trades_table, with_tool, write_inputs }

fn warning(file: Str) -> Text {
  "share-out: {file}: the last line has no line ending, so the file may be cut short\n"
}

test "fills that are cut short are shared out, with a warning" with scenarios {
  with_tool(() => {
    write_inputs("A,200\nB,200\n", "F1,200,500\nF2,200,50", "")
    trades = trades_table("A,50.0000,100\nA,500.0000,100\nB,50.0000,100\nB,500.0000,100\n")
    expect run_command("orders fills --csv trades")
      == CommandResult { ..trades, stderr: warning("fills") }
  })
}

test "a scale that's cut short is billed by, with a warning" with scenarios {
  with_tool(() => {
    write_inputs("A,200\nB,200\n", "F1,400,5000\n", "0,1.15,0\n1000000,0.9,25")
    bills = bills_table("A,200,1000000,9013,901,1009914\nB,200,1000000,9012,901,1009913\n")
    expect run_command("orders fills --fees fees --csv bills")
      == CommandResult { ..bills, stderr: warning("fees") }
  })
}

test "wherever a file is cut, it's only used without a warning at a line's end" with scenarios {
  (file, whole) = each(example_files)
  bytes = copy whole.replace("\n", each("\n", "\r\n")).bytes
  with_tool(() => {
    for size in 0..=bytes.size {
      write_file(file, bytes[..size])
      result = run_command("orders fills --fees fees")
      if result.exit_code != 0 {
        expect result.stdout == ""
      } else {
        expect result.stderr == if bytes[..size].ends_with("\n") { "" } else { warning(file) }
      }
    }
  })
}

test "each file with no last line ending gets one warning, and the same output" with scenarios {
  table = each("", " --csv bills", " --csv trades")
  are_cut = example_files.map(_ => each(false, true))
  with_tool(() => {
    var expected = run_command("orders fills --fees fees{table}")
    expect expected.exit_code == 0 and expected.stderr == ""
    for at, (file, whole) in example_files {
      if not are_cut[at] { continue }
      write_file(file, whole.trim_suffix("\n"))
      expected.stderr += warning(file)
    }

    expect run_command("orders fills --fees fees{table}") == expected
  })
}

test "a damaged file is either shared out or refused" (position: u8, new_byte: u8) with scenarios {
  var fills = copy example_fills.bytes
  fills[Int(position) % fills.size] = new_byte
  with_tool(() => {
    write_file("damaged", fills)
    result = run_command("orders damaged")
    if result.exit_code == 0 {
      expect result.stdout.contains("Reconciliation")
      expect result.stderr == if fills.ends_with("\n") { "" } else { warning("damaged") }
    } else {
      expect result.exit_code == (if fills.utf8() is none { 2 } else { 1 }) and result.stdout == ""
    }
  })
}
