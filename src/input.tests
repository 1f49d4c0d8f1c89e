import ./samples { quoted }

test "columns are found by name, and others are ignored" {
  expect parse_fills("time,price,fill,shares\n09:00,2500.5, F1 ,300\n", 100)
    == [Fill { id: "F1", lots: 3, price: 2500.5 }]
}

test "a file from a spreadsheet is read" {
  expect parse_orders("\u{feff}fund,shares\r\n\"年金, 第1\",200\r\n\r\n", 100)
    == [Order { fund: "年金, 第1", lots: 2 }]
}

test "an odd lot is refused" {
  expect parse_orders("fund,shares\nA,100\nB,150\n", 100) fails BadRow { line: 3, .. }
  expect parse_fills("fill,shares,price\nF1,50,100\n", 100) fails BadRow { line: 2, .. }
}

test "a price has to be positive, and is never rounded" {
  price = each("0", "-5", "100.00001", "cheap", "", "9999999999999999")
  expect parse_fills("fill,shares,price\nF1,100,{price}\n", 100) fails csv.RecordError {
    column: "price",
    line: 2,
    ..,
  }
}

test "shares have to be a positive whole number" {
  shares = each("0", "-100", "100.5", "", "99999999999999999999")
  expect parse_orders("fund,shares\nA,{shares}\n", 100) fails csv.RecordError {
    column: "shares",
    line: 2,
    ..,
  }
}

expect parse_orders("fund,lots\nA,1\n", 100) fails csv.RecordError { column: "shares", .. }

test "ASCII spaces around a bare cell are dropped, and other spaces and repeated columns refused" {
  expect parse_orders("fund , shares\n A\t, 100 \n", 100) == [Order { fund: "A", lots: 1 }]
  expect parse_orders("fund,shares\nA,\u{3000}100\n", 100) fails csv.RecordError { line: 2, .. }
  expect parse_orders("fund,shares\n \"A\",100\n", 100) fails csv.ParseError { line: 2, .. }
  expect parse_orders("fund,shares,note,note\nA,100,,\n", 100) fails csv.ParseError { line: 1, .. }
}

test "a scale is read as the other files are, up to the ends of its ranges" {
  scale = parse_scale(
    "\u{feff}plus,note,over,percent\r\n0,small, 0 ,100\r\n\r\n1000000000,,1,0\r\n5,,20,0.0001\r\n"
  )

  expect scale.map(tier => "{tier.over} {tier.percent} {tier.plus}")
    == ["0 100.0000 0", "1 0.0000 1000000000", "20 0.0001 5"]
}

expect parse_scale(each("", "over,percent,plus\n", "over,percent,plus\n\n")) fails EmptyScale {}
expect parse_scale("over,percent\n0,1\n") fails csv.RecordError { column: "plus", .. }

test "over starts at 0, and rises" {
  (overs, line) = each(("1", 2), ("-1 0", 2), ("0 0", 3), ("0 -1", 3), ("0 5 5", 4), ("0 5 4 6", 4))
  rows = overs.words().map(over => "{over},1,0\n").join("")
  expect parse_scale("over,percent,plus\n" + rows) fails BadRow { line, .. }
}

test "a figure in the scale that's out of range, or too fine, is refused" {
  (row, column) = each(
    ("1.5,1,0", "over"),
    (",1,0", "over"),
    ("1,-0.0001,0", "percent"),
    ("1,100.0001,0", "percent"),
    ("1,1.00001,0", "percent"),
    ("1,1%,0", "percent"),
    ("1,,0", "percent"),
    ("1,1,-1", "plus"),
    ("1,1,1000000001", "plus"),
    ("1,1,0.5", "plus"),
    ("1,1,", "plus"),
  )

  expect parse_scale("over,percent,plus\n0,1,0\n{row}\n") fails csv.RecordError {
    column,
    line: 3,
    ..,
  }
}

// Ways to write a side or a code. Two that mean the same are the same value.
table Label   | typed: Str       | means: Str {
  buy         | "BUY"            | "buy"
  small_buy   | " buy\t"         | "buy"
  wide_buy    | "\u{3000}ＢＵＹ" | "buy"
  hidden_buy  | "B\u{200b}UY"    | "buy"
  spaced_buy  | "B UY"           | "b uy"
  sell        | "SELL"           | "sell"
  number      | "7203"           | "7203"
  wide_number | "７２０３"       | "7203"
  padded      | "07203"          | "07203"
  blank       | ""               | ""
  wide_blank  | "\u{3000}"       | ""
}

// A column with no name is ignored, and so is one with another name.
const headers: List<(Text, Text)> = [
  ("side", "code"),
  (" side\t", " code "),
  ("side", ""),
  ("stock", "code"),
  ("Side", "Code"),
]

fn expect_one_side_and_code(side_header: Str, code_header: Str, rows: [(Label, Label)]) {
  var text = "{code_header},fill,shares,price,{side_header}\n"
  for at, (side, code) in rows { text.add("{code.typed},F{at},1,5,{side.typed}\n") }

  for at, (side, code) in rows {
    is_other_side = side_header.trim() == "side" and side.means != rows[0].0.means
    is_other_code = code_header.trim() == "code" and code.means != rows[0].1.means
    if is_other_side or is_other_code {
      problem = "{if is_other_side { "side" } else { "code" }} differs from the first fill's"
      expect parse_fills(text, 1) fails BadRow { line: at + 2, problem }
      return
    }
  }

  expect parse_fills(text, 1).map(fill => fill.id) == List.filled_by(rows.size, at => "F{at}")
}

test "fills are refused at the first that has another side or code" (rows: List<(Label, Label)>) {
  for (side, code) in headers { expect_one_side_and_code(side, code, rows) }
}

test "one fill's side or code is accepted just when it means the same as the others'" {
  (side, code) = each(headers)
  for usual in Label.all {
    for odd in Label.all.flat_map(label => [(label, usual), (usual, label)]) {
      for position in 0..4 {
        rows = List.filled_by(4, at => if at == position { odd } else { (usual, usual) })
        expect_one_side_and_code(side, code, rows)
      }
    }
  }
}

table File | header: Str         | figures: Str {
  orders   | "fund,shares"       | "1"
  fills    | "fill,shares,price" | "1,5"
  scale    | "over,percent,plus" | "1,0"
}

// The cells of the header and three good rows, with a column of notes at each of these positions.
fn File.cells(self, notes: [Size]) -> List<List<Text>> {
  lines: List<Text> = [@header, "0,{@figures}", "1,{@figures}", "2,{@figures}"]
  lines.map(line => {
    var cells = line.split(',').map(cell => copy cell)
    for at in notes { cells.insert(min(at, cells.size), "") }
    cells
  })
}

// The first column of each row that's read.
fn File.rows_read(self, text: Str) -> List<Text> {
  match self {
    :orders => parse_orders(text, 1).map(order => order.fund)
    :fills => parse_fills(text, 1).map(fill => fill.id)
    :scale => parse_scale(text).map(tier => "{tier.over}")
  }
}

// Each bit of `marks` says whether one of the empty cells gets a ditto mark.
fn put_ditto_marks(edit rows: [List<Text>], marks: Int) {
  var left = marks
  for edit row in rows {
    for edit cell in row {
      if not cell.is_empty() { continue }
      if left % 2 == 1 { cell = `"` }
      left /= 2
    }
  }
}

fn expect_whole_or_refused(file: File, cells: [List<Text>], ending: Str, may_refuse: Bool) {
  read = file.rows_read(cells.map(row => row.join(",") + ending).join("")) catch _ {
    expect may_refuse
    return
  }

  expect read == ["0", "1", "2"]
}

test "wherever ditto marks are in two columns of notes, a file is read whole or refused" {
  file = each(File.all)
  (first, second, ending) = (each(0..4), each(0..5), each("\n", "\r\n"))
  for marks in 0..256 {
    var cells = file.cells([first, second])
    put_ditto_marks(edit cells, marks)

    // These two make a heading of a line break alone, which is allowed. The row becomes headings.
    if cells[0].last() == `"` and cells[1][0] == `"` { continue }

    expect_whole_or_refused(file, cells, ending, may_refuse: marks != 0)
  }
}

const hidden_row = "a cell holds a comma and a line break, so a stray quote may have hidden a row"

test "a note is refused, at its row's first line, just when it has a comma and a line break" {
  file = each(File.all)
  (row, column, start) = (each(0..4), each(0, 2), each("", "\u{feff}\n\n"))
  pieces: List<Text> = ["x", ",", "、", "，", `"`, "\n", "\r\n", "\r"]
  for note in pieces.flat_map(a => pieces.flat_map(b => pieces.map(c => a + b + c))) {
    // The header, and the note's own row, also have a cell with a line break alone.
    var cells = file.cells([column, 0])
    cells[0][0] = quoted("a\nb")
    cells[row][0] = quoted("c\nd")
    cells[row][column + 1] = quoted(note)
    text = start + cells.map(line => line.join(",") + "\n").join("")
    if note.has(',') and (note.has('\n') or note.has('\r')) {
      line = start.count("\n") + if row == 0 { 1 } else { row + 2 }
      expect file.rows_read(text) fails BadRow { line, problem: hidden_row }
    } else {
      expect file.rows_read(text) == ["0", "1", "2"]
    }
  }
}

test "a stray quote is blamed in a name or a figure, and in a row that it leaves short" {
  row = each("\",100,\nB\",200,", "A,\",\nB,\",", "A,\",\nB,200,\"")
  expect parse_orders("fund,shares,note\n{row}\n", 100) fails BadRow {
    line: 2,
    problem: hidden_row,
  }
}

test "a misplaced quote isn't reported ahead of an earlier mistake" {
  expect parse_orders("fund,shares\nA,150\nB,\"\n", 100) fails BadRow { line: 2, .. }
}

test "a row can't be lost in a cell that has its commas, beside one that has its line break" {
  lines: List<Text> = ["a,b,fund,shares,c,d,e", `x,x,A,100,",","`, `",",B,200,x,x,"`]
  expect parse_orders(lines.join("\n") + "\n", 100) fails BadRow { line: 2, .. }
}

test "wherever ditto marks are in two rows of many notes, a file is read whole or refused" {
  (file, before, ending) = (each(File.all), each(0..=6), each("\n", "\r\n"))
  plain = file.cells(List.filled_by(6, at => if at < before { Size(0) } else { Size(9) }))
  for marks in 0..4096 {
    var cells = copy plain
    put_ditto_marks(edit cells[1..3], marks)
    expect_whole_or_refused(file, cells, ending, may_refuse: marks != 0)
  }
}

test "a note of a line break alone is accepted, unless the lines around it could be two rows" {
  row = each("x,A,100,\"\n\",x", "\"a,b\",A,100,\"\n\",x", "x,A,100,\"\n\",\"a,b,c,d,e\"")
  expect parse_orders("a,fund,shares,b,c\n{row}\n", 100) == [Order { fund: "A", lots: 1 }]
}
