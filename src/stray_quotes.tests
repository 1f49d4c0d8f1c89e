// These tests read whole files, since a row may be lost in any of the three kinds.
import ./block { Order }
import ./input { BadRow, parse_fills, parse_orders, parse_scale }
import ./samples { quoted }

table File | header: Str         | figures: Str {
  orders   | "fund,shares"       | "1"
  fills    | "fill,shares,price" | "1,5"
  scale    | "over,percent,plus" | "1,0"
}

// The cells of the header and three good rows, with a column of notes at each of these positions.
fn File.cells(self, notes: [Size]) -> List<List<Text>> {
  lines: List<Text> = [@header, "0,{@figures}", "1,{@figures}", "2,{@figures}"]
  lines.map(line => {
    var cells = line.split(',').map(cell => copy cell)
    for at in notes { cells.insert(min(at, cells.size), "") }
    cells
  })
}

// The first column of each row that's read.
fn File.rows_read(self, text: Str) -> List<Text> {
  match self {
    :orders => parse_orders(text, 1).map(order => order.fund)
    :fills => parse_fills(text, 1).map(fill => fill.id)
    :scale => parse_scale(text).map(tier => "{tier.over}")
  }
}

// Each bit of `marks` says whether one of the empty cells gets a ditto mark.
fn put_ditto_marks(edit rows: [List<Text>], marks: Int) {
  var left = marks
  for edit row in rows {
    for edit cell in row {
      if not cell.is_empty() { continue }
      if left % 2 == 1 { cell = `"` }
      left /= 2
    }
  }
}

fn expect_whole_or_refused(file: File, cells: [List<Text>], ending: Str, may_refuse: Bool) {
  read = file.rows_read(cells.map(row => row.join(",") + ending).join("")) catch _ {
    expect may_refuse
    return
  }

  expect read == ["0", "1", "2"]
}

test "wherever ditto marks are in two columns of notes, a file is read whole or refused" {
  file = each(File.all)
  (first, second, ending) = (each(0..4), each(0..5), each("\n", "\r\n"))
  for marks in 0..256 {
    var cells = file.cells([first, second])
    put_ditto_marks(edit cells, marks)

    // These two make a heading of a line break alone, which is allowed. The row becomes headings.
    if cells[0].last() == `"` and cells[1][0] == `"` { continue }

    expect_whole_or_refused(file, cells, ending, may_refuse: marks != 0)
  }
}

const hidden_row = "a cell holds a comma and a line break, so a stray quote may have hidden a row"

test "a note is refused, at its row's first line, just when it has a comma and a line break" {
  file = each(File.all)
  (row, column, start) = (each(0..4), each(0, 2), each("", "\u{feff}\n\n"))
  pieces: List<Text> = ["x", ",", "、", "，", `"`, "\n", "\r\n", "\r"]
  for note in pieces.flat_map(a => pieces.flat_map(b => pieces.map(c => a + b + c))) {
    // The header, and the note's own row, also have a cell with a line break alone.
    var cells = file.cells([column, 0])
    cells[0][0] = quoted("a\nb")
    cells[row][0] = quoted("c\nd")
    cells[row][column + 1] = quoted(note)
    text = start + cells.map(line => line.join(",") + "\n").join("")
    if note.has(',') and (note.has('\n') or note.has('\r')) {
      line = start.count("\n") + if row == 0 { 1 } else { row + 2 }
      expect file.rows_read(text) fails BadRow { line, problem: hidden_row }
    } else {
      expect file.rows_read(text) == ["0", "1", "2"]
    }
  }
}

test "a stray quote is blamed in a name or a figure, and in a row that it leaves short" {
  row = each("\",100,\nB\",200,", "A,\",\nB,\",", "A,\",\nB,200,\"")
  expect parse_orders("fund,shares,note\n{row}\n", 100) fails BadRow {
    line: 2,
    problem: hidden_row,
  }
}

test "a misplaced quote isn't reported ahead of an earlier mistake" {
  expect parse_orders("fund,shares\nA,150\nB,\"\n", 100) fails BadRow { line: 2, .. }
}

test "a row can't be lost in a cell that has its commas, beside one that has its line break" {
  lines: List<Text> = ["a,b,fund,shares,c,d,e", `x,x,A,100,",","`, `",",B,200,x,x,"`]
  expect parse_orders(lines.join("\n") + "\n", 100) fails BadRow { line: 2, .. }
}

test "wherever ditto marks are in two rows of many notes, a file is read whole or refused" {
  (file, before, ending) = (each(File.all), each(0..=6), each("\n", "\r\n"))
  plain = file.cells(List.filled_by(6, at => if at < before { Size(0) } else { Size(9) }))
  for marks in 0..4096 {
    var cells = copy plain
    put_ditto_marks(edit cells[1..3], marks)
    expect_whole_or_refused(file, cells, ending, may_refuse: marks != 0)
  }
}

test "a note of a line break alone is accepted, unless the lines around it could be two rows" {
  row = each("x,A,100,\"\n\",x", "\"a,b\",A,100,\"\n\",x", "x,A,100,\"\n\",\"a,b,c,d,e\"")
  expect parse_orders("a,fund,shares,b,c\n{row}\n", 100) == [Order { fund: "A", lots: 1 }]
}
