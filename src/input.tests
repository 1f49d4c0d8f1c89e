test "columns are found by name, and others are ignored" {
  expect parse_fills("time,price,fill,shares\n09:00,2500.5, F1 ,300\n", 100)
    == [Fill { id: "F1", lots: 3, price: 2500.5 }]
}

test "a file from a spreadsheet is read" {
  expect parse_orders("\u{feff}fund,shares\r\n\"年金, 第1\",200\r\n\r\n", 100)
    == [Order { fund: "年金, 第1", lots: 2 }]
}

test "an odd lot is refused" {
  expect parse_orders("fund,shares\nA,100\nB,150\n", 100) fails BadRow { line: 3, .. }
  expect parse_fills("fill,shares,price\nF1,50,100\n", 100) fails BadRow { line: 2, .. }
}

test "a name that's blank or repeated is refused" {
  expect parse_orders("fund,shares\n\u{3000},100\n", 100) fails BadRow { line: 2, .. }
  expect parse_orders("fund,shares\nTopix,100\nTOPIX,100\n", 100) fails BadRow { line: 3, .. }
  expect parse_fills("fill,shares,price\nF1,1,5\nF1,1,5\n", 1) fails BadRow { line: 3, .. }
}

test "a price has to be positive, and is never rounded" {
  price = each("0", "-5", "100.00001", "cheap", "", "9999999999999999")
  expect parse_fills("fill,shares,price\nF1,100,{price}\n", 100) fails csv.RecordError {
    column: "price",
    line: 2,
    ..,
  }
}

test "shares have to be a positive whole number" {
  shares = each("0", "-100", "100.5", "", "99999999999999999999")
  expect parse_orders("fund,shares\nA,{shares}\n", 100) fails csv.RecordError {
    column: "shares",
    line: 2,
    ..,
  }
}

expect parse_orders("fund,lots\nA,1\n", 100) fails csv.RecordError { column: "shares", .. }

test "an invisible character doesn't hide a name that's blank or repeated" {
  expect parse_orders("fund,shares\nA,100\nA\u{200b},100\n", 100) fails BadRow { line: 3, .. }
  expect parse_orders("fund,shares\n\u{200e},100\n", 100) fails BadRow { line: 2, .. }
  expect parse_fills("fill,shares,price\nF1,1,5\n\u{feff}F1,1,5\n", 1) fails BadRow { line: 3, .. }
}

// What a name may hold, and what someone can read of it in the report. That shows every control
// character as the same mark.
table Piece        | typed: Str  | legible: Str {
  letter           | "A"         | "A"
  kanji            | "年"        | "年"
  wide_space       | "\u{3000}"  | ""
  zero_width_space | "\u{200b}"  | ""
  byte_order_mark  | "\u{feff}"  | ""
  soft_hyphen      | "\u{ad}"    | ""
  selector         | "\u{e0100}" | ""
  direction_mark   | "\u{200e}"  | ""
  override         | "\u{202e}"  | ""
  line_break       | "\n"        | ""
  escape           | "\u{1b}"    | ""
  replacement      | "\u{fffd}"  | ""
}

test "two names are accepted just when each can be read, and they read differently" {
  names = Piece.all.flat_map(a => Piece.all.map(b => (a.typed + b.typed, a.legible + b.legible)))
  for (first, first_legible) in names {
    for (second, second_legible) in names {
      orders = "fund,shares\n\"{first}\",100\n\"{second}\",100\n"
      if first_legible == "" or second_legible == "" or first_legible == second_legible {
        expect parse_orders(orders, 100) fails BadRow { .. }
      } else {
        expect parse_orders(orders, 100).map(order => order.fund) == [first, second]
      }
    }
  }
}

test "ASCII spaces around a bare cell are dropped, and other spaces and repeated columns refused" {
  expect parse_orders("fund , shares\n A\t, 100 \n", 100) == [Order { fund: "A", lots: 1 }]
  expect parse_orders("fund,shares\nA,\u{3000}100\n", 100) fails csv.RecordError { line: 2, .. }
  expect parse_orders("fund,shares\n \"A\",100\n", 100) fails csv.ParseError { line: 2, .. }
  expect parse_orders("fund,shares,note,note\nA,100,,\n", 100) fails csv.ParseError { line: 1, .. }
}

test "a name that's repeated in the other width is refused" {
  (first, again) = each(("TOPIX Core", "ＴＯＰＩＸ　Ｃｏｒｅ"), ("年金ファンド", "年金ﾌｧﾝﾄﾞ"))
  expect parse_orders("fund,shares\n{first},200\nB,200\n{again},200\n", 100) fails BadRow {
    line: 4,
    problem: "fund {again} is listed twice",
  }

  expect parse_fills(
    "fill,shares,price\nF1,200,500\nF2,200,506\nｆ２,200,506\n",
    100,
  ) fails BadRow { line: 4, problem: "fill ｆ２ is listed twice" }
}

test "voicing marks and inner spaces still tell two names apart" {
  (first, second) = each(("ﾌｧﾝﾄﾞ", "ファント"), ("TOPIXCore", "ＴＯＰＩＸ　Ｃｏｒｅ"))
  expect parse_orders("fund,shares\n{first},200\n{second},200\n", 100)
    == [Order { fund: first, lots: 2 }, Order { fund: second, lots: 2 }]
}

// Several ways to write each of a few signs. Two that read the same are the same sign.
table Spelling       | typed: Str   | read_as: Str {
  capital            | "A"          | "a"
  wide_capital       | "Ａ"         | "a"
  wide_small         | "ａ"         | "a"
  bold_capital       | "\u{1d400}"  | "a"
  kana               | "ト"         | "ト"
  narrow_kana        | "ﾄ"          | "ト"
  voiced             | "ド"         | "ド"
  narrow_voiced      | "ﾄﾞ"         | "ド"
  mixed_voiced       | "トﾞ"        | "ド"
  interrupted_voiced | "ﾄ\u{200b}ﾞ" | "ド"
  company            | "(株)"       | "株"
  company_sign       | "㈱"         | "株"
  space              | " "          | " "
  wide_space         | "\u{3000}"   | " "
  invisible          | "\u{200b}"   | ""
}

fn quoted(cell: Str) -> Text { `"` + cell.replace(`"`, `""`) + `"` }

// Each file lists the two names, and must be refused unless they're distinct.
fn expect_listed_once(first: Str, second: Str, are_distinct: Bool) {
  orders = "fund,shares\n{quoted(first)},1\n{quoted(second)},1\n"
  fills = "fill,shares,price\n{quoted(first)},1,5\n{quoted(second)},1,5\n"
  names: List<Text> = [first.trim(), second.trim()]  // ASCII spaces at a cell's ends are dropped.
  if are_distinct {
    expect parse_orders(orders, 1).map(order => order.fund) == names
    expect parse_fills(fills, 1).map(fill => fill.id) == names
  } else {
    problem = "{names[1]} is listed twice"
    expect parse_orders(orders, 1) fails BadRow { line: 3, problem: "fund {problem}" }
    expect parse_fills(fills, 1) fails BadRow { line: 3, problem: "fill {problem}" }
  }
}

test "two names are the same just when they read the same, however each is spelled" {
  (start, end) = each(("X", ""), ("", "X"), ("X", "X"))
  names = Spelling.all.flat_map(a => Spelling.all.map(b => {
    (start + a.typed + b.typed + end, start + a.read_as + b.read_as + end)
  }))

  for (first, first_read) in names {
    for (second, second_read) in names {
      expect_listed_once(first, second, are_distinct: first_read.trim() != second_read.trim())
    }
  }
}

test "every character is the same as its form in NFKC, in either case" {
  for code in 0x80..=0x10ffff {
    c = Char.of(u32(code)) else continue
    typed = "X{c}"
    plain = unicode.nfkc(typed)
    if plain == typed { continue }
    expect_listed_once(typed, plain, are_distinct: false)
    expect_listed_once(typed, unicode.fold_full(plain), are_distinct: false)
  }
}
