test "columns are found by name, and others are ignored" {
  expect parse_fills("time,price,fill,shares\n09:00,2500.5, F1 ,300\n", 100)
    == [Fill { id: "F1", lots: 3, price: 2500.5 }]
}

test "a file from a spreadsheet is read" {
  expect parse_orders("\u{feff}fund,shares\r\n\"年金, 第1\",200\r\n\r\n", 100)
    == [Order { fund: "年金, 第1", lots: 2 }]
}

test "an odd lot is refused" {
  expect parse_orders("fund,shares\nA,100\nB,150\n", 100) fails BadRow { line: 3, .. }
  expect parse_fills("fill,shares,price\nF1,50,100\n", 100) fails BadRow { line: 2, .. }
}

test "a price has to be positive, and is never rounded" {
  price = each("0", "-5", "100.00001", "cheap", "", "9999999999999999")
  expect parse_fills("fill,shares,price\nF1,100,{price}\n", 100) fails csv.RecordError {
    column: "price",
    line: 2,
    ..,
  }
}

test "shares have to be a positive whole number" {
  shares = each("0", "-100", "100.5", "", "99999999999999999999")
  expect parse_orders("fund,shares\nA,{shares}\n", 100) fails csv.RecordError {
    column: "shares",
    line: 2,
    ..,
  }
}

expect parse_orders("fund,lots\nA,1\n", 100) fails csv.RecordError { column: "shares", .. }

test "ASCII spaces around a bare cell are dropped, and other spaces and repeated columns refused" {
  expect parse_orders("fund , shares\n A\t, 100 \n", 100) == [Order { fund: "A", lots: 1 }]
  expect parse_orders("fund,shares\nA,\u{3000}100\n", 100) fails csv.RecordError { line: 2, .. }
  expect parse_orders("fund,shares\n \"A\",100\n", 100) fails csv.ParseError { line: 2, .. }
  expect parse_orders("fund,shares,note,note\nA,100,,\n", 100) fails csv.ParseError { line: 1, .. }
}

test "a scale is read as the other files are, up to the ends of its ranges" {
  scale = parse_scale(
    "\u{feff}plus,note,over,percent\r\n0,small, 0 ,100\r\n\r\n1000000000,,1,0\r\n5,,20,0.0001\r\n"
  )

  expect scale.map(tier => "{tier.over} {tier.percent} {tier.plus}")
    == ["0 100.0000 0", "1 0.0000 1000000000", "20 0.0001 5"]
}

expect parse_scale(each("", "over,percent,plus\n", "over,percent,plus\n\n")) fails EmptyScale {}
expect parse_scale("over,percent\n0,1\n") fails csv.RecordError { column: "plus", .. }

test "over starts at 0, and rises" {
  (overs, line) = each(("1", 2), ("-1 0", 2), ("0 0", 3), ("0 -1", 3), ("0 5 5", 4), ("0 5 4 6", 4))
  rows = overs.words().map(over => "{over},1,0\n").join("")
  expect parse_scale("over,percent,plus\n" + rows) fails BadRow { line, .. }
}

test "a figure in the scale that's out of range, or too fine, is refused" {
  (row, column) = each(
    ("1.5,1,0", "over"),
    (",1,0", "over"),
    ("1,-0.0001,0", "percent"),
    ("1,100.0001,0", "percent"),
    ("1,1.00001,0", "percent"),
    ("1,1%,0", "percent"),
    ("1,,0", "percent"),
    ("1,1,-1", "plus"),
    ("1,1,1000000001", "plus"),
    ("1,1,0.5", "plus"),
    ("1,1,", "plus"),
  )

  expect parse_scale("over,percent,plus\n0,1,0\n{row}\n") fails csv.RecordError {
    column,
    line: 3,
    ..,
  }
}

// Ways to write a side or a code. Two that mean the same are the same value.
table Label   | typed: Str       | means: Str {
  buy         | "BUY"            | "buy"
  small_buy   | " buy\t"         | "buy"
  wide_buy    | "\u{3000}ＢＵＹ" | "buy"
  hidden_buy  | "B\u{200b}UY"    | "buy"
  spaced_buy  | "B UY"           | "b uy"
  sell        | "SELL"           | "sell"
  number      | "7203"           | "7203"
  wide_number | "７２０３"       | "7203"
  padded      | "07203"          | "07203"
  blank       | ""               | ""
  wide_blank  | "\u{3000}"       | ""
}

// A column with no name is ignored, and so is one with another name.
const headers: List<(Text, Text)> = [
  ("side", "code"),
  (" side\t", " code "),
  ("side", ""),
  ("stock", "code"),
  ("Side", "Code"),
]

fn expect_one_side_and_code(side_header: Str, code_header: Str, rows: [(Label, Label)]) {
  var text = "{code_header},fill,shares,price,{side_header}\n"
  for at, (side, code) in rows { text.add("{code.typed},F{at},1,5,{side.typed}\n") }

  for at, (side, code) in rows {
    is_other_side = side_header.trim() == "side" and side.means != rows[0].0.means
    is_other_code = code_header.trim() == "code" and code.means != rows[0].1.means
    if is_other_side or is_other_code {
      problem = "{if is_other_side { "side" } else { "code" }} differs from the first fill's"
      expect parse_fills(text, 1) fails BadRow { line: at + 2, problem }
      return
    }
  }

  expect parse_fills(text, 1).map(fill => fill.id) == List.filled_by(rows.size, at => "F{at}")
}

test "fills are refused at the first that has another side or code" (rows: List<(Label, Label)>) {
  for (side, code) in headers { expect_one_side_and_code(side, code, rows) }
}

test "one fill's side or code is accepted just when it means the same as the others'" {
  (side, code) = each(headers)
  for usual in Label.all {
    for odd in Label.all.flat_map(label => [(label, usual), (usual, label)]) {
      for position in 0..4 {
        rows = List.filled_by(4, at => if at == position { odd } else { (usual, usual) })
        expect_one_side_and_code(side, code, rows)
      }
    }
  }
}
