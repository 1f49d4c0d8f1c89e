// Two stray quotes, such as ditto marks, make one cell of all that's between them, so a row can be
// lost inside another and still leave good CSV. This looks for the two signs of that.
import csv

pub table Sign         | description: Str {
  comma_and_line_break | "a cell holds a comma and a line break"
  lines_run_together   | "two lines are read as one row"
}

// A row that may hide another. `line` is the one that it starts on.
pub data Suspect { line: Int, sign: Sign }

pub fn first_suspect(text: Str) -> Suspect? {
  // This reader sees the header as a row, and doesn't mind a row that the quotes have left short.
  // Malformed CSV just ends the search, so that it's reported after any mistake in an earlier row.
  var rows = csv.reader(text, ',')
  while rows.next() catch _ { false } {
    if sign_in(rows.row) is some(sign) { return Suspect { line: rows.line, sign } }
  }

  none
}

fn sign_in(row: [Text]) -> Sign? {
  if row.any(cell => has_comma_and_line_break(cell)) { return :comma_and_line_break }
  if are_lines_run_together(row) { return :lines_run_together }
  none
}

// One pair of quotes has taken in the hidden row's line break along with some commas.
fn has_comma_and_line_break(cell: Str) -> Bool {
  cell.has(',') and (cell.has('\n') or cell.has('\r'))
}

// A quote at a line's end, and one at the next line's start, have taken in just the line break.
// Other pairs hide the extra commas, but each line still has enough for a whole row.
fn are_lines_run_together(row: [Text]) -> Bool {
  row.any(cell => cell.is_blank() and cell.has('\n'))
    and row.join(",").lines().count(line => line.count(",") >= row.size - 1) >= 2
}
