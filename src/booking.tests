import csv

test "a name is quoted only where CSV needs it" {
  plain =
    each("年金ﾌｧﾝﾄﾞ", "A B", "A\tB", "\u{3000}A", "\u{feff}A", "=1+1", "O'Neil; Co", "A\u{1b}")
  expect cell(plain) == plain

  (name, quoted) = each(
    ("A,B", `"A,B"`),
    (`"A"`, `"""A"""`),
    ("A\nB", "\"A\nB\""),
    ("A\rB", "\"A\rB\""),
    ("A\r\nB", "\"A\r\nB\""),
  )

  expect cell(name) == quoted
}

test "any name reads back exactly" (name: Text) {
  expect csv.rows("fund,shares\n{cell(name)},1\n", ',')[1] == [name, "1"]
}
