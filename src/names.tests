// These tests give the names to the readers of orders and fills, to see what a user would.
import ./block { Order }
import ./input { BadRow, parse_fills, parse_orders }
import ./samples { quoted }

test "a name that's blank or repeated is refused" {
  expect parse_orders("fund,shares\n\u{3000},100\n", 100) fails BadRow { line: 2, .. }
  expect parse_orders("fund,shares\nTopix,100\nTOPIX,100\n", 100) fails BadRow { line: 3, .. }
  expect parse_fills("fill,shares,price\nF1,1,5\nF1,1,5\n", 1) fails BadRow { line: 3, .. }
}

test "an invisible character doesn't hide a name that's blank or repeated" {
  expect parse_orders("fund,shares\nA,100\nA\u{200b},100\n", 100) fails BadRow { line: 3, .. }
  expect parse_orders("fund,shares\n\u{200e},100\n", 100) fails BadRow { line: 2, .. }
  expect parse_fills("fill,shares,price\nF1,1,5\n\u{feff}F1,1,5\n", 1) fails BadRow { line: 3, .. }
}

// What a name may hold, and what someone can read of it in the report. That shows every control
// character as the same mark.
table Piece        | typed: Str  | legible: Str {
  letter           | "A"         | "A"
  kanji            | "年"        | "年"
  wide_space       | "\u{3000}"  | ""
  zero_width_space | "\u{200b}"  | ""
  byte_order_mark  | "\u{feff}"  | ""
  soft_hyphen      | "\u{ad}"    | ""
  selector         | "\u{e0100}" | ""
  direction_mark   | "\u{200e}"  | ""
  override         | "\u{202e}"  | ""
  line_break       | "\n"        | ""
  escape           | "\u{1b}"    | ""
  replacement      | "\u{fffd}"  | ""
}

test "two names are accepted just when each can be read, and they read differently" {
  names = Piece.all.flat_map(a => Piece.all.map(b => (a.typed + b.typed, a.legible + b.legible)))
  for (first, first_legible) in names {
    for (second, second_legible) in names {
      orders = "fund,shares\n\"{first}\",100\n\"{second}\",100\n"
      if first_legible == "" or second_legible == "" or first_legible == second_legible {
        expect parse_orders(orders, 100) fails BadRow { .. }
      } else {
        expect parse_orders(orders, 100).map(order => order.fund) == [first, second]
      }
    }
  }
}

test "a name that's repeated in the other width is refused" {
  (first, again) = each(("TOPIX Core", "ＴＯＰＩＸ　Ｃｏｒｅ"), ("年金ファンド", "年金ﾌｧﾝﾄﾞ"))
  expect parse_orders("fund,shares\n{first},200\nB,200\n{again},200\n", 100) fails BadRow {
    line: 4,
    problem: "fund {again} is listed twice",
  }

  expect parse_fills(
    "fill,shares,price\nF1,200,500\nF2,200,506\nｆ２,200,506\n",
    100,
  ) fails BadRow { line: 4, problem: "fill ｆ２ is listed twice" }
}

test "voicing marks and inner spaces still tell two names apart" {
  (first, second) = each(("ﾌｧﾝﾄﾞ", "ファント"), ("TOPIXCore", "ＴＯＰＩＸ　Ｃｏｒｅ"))
  expect parse_orders("fund,shares\n{first},200\n{second},200\n", 100)
    == [Order { fund: first, lots: 2 }, Order { fund: second, lots: 2 }]
}

// Each file lists the two names, and must be refused unless they're distinct.
fn expect_listed_once(first: Str, second: Str, are_distinct: Bool) {
  orders = "fund,shares\n{quoted(first)},1\n{quoted(second)},1\n"
  fills = "fill,shares,price\n{quoted(first)},1,5\n{quoted(second)},1,5\n"
  names: List<Text> = [first.trim(), second.trim()]  // ASCII spaces at a cell's ends are dropped.
  if are_distinct {
    expect parse_orders(orders, 1).map(order => order.fund) == names
    expect parse_fills(fills, 1).map(fill => fill.id) == names
  } else {
    problem = "{names[1]} is listed twice"
    expect parse_orders(orders, 1) fails BadRow { line: 3, problem: "fund {problem}" }
    expect parse_fills(fills, 1) fails BadRow { line: 3, problem: "fill {problem}" }
  }
}

test "a free-standing voicing mark makes another name" {
  (first, second) = each(("ファント゛", "ファンド"), ("ファント゛", "ﾌｧﾝﾄﾞ"), ("トヒ゜", "トピ"))
  expect_listed_once(first, second, are_distinct: true)
}

// Several ways to write each of a few signs. Two that read the same are the same sign.
table Spelling       | typed: Str   | read_as: Str {
  capital            | "A"          | "a"
  wide_capital       | "Ａ"         | "a"
  wide_small         | "ａ"         | "a"
  bold_capital       | "\u{1d400}"  | "a"
  kana               | "ト"         | "ト"
  narrow_kana        | "ﾄ"          | "ト"
  voiced             | "ド"         | "ド"
  narrow_voiced      | "ﾄﾞ"         | "ド"
  mixed_voiced       | "トﾞ"        | "ド"
  interrupted_voiced | "ﾄ\u{200b}ﾞ" | "ド"
  company            | "(株)"       | "株"
  company_sign       | "㈱"         | "株"
  space              | " "          | " "
  wide_space         | "\u{3000}"   | " "
  invisible          | "\u{200b}"   | ""
}

test "two names are the same just when they read the same, however each is spelled" {
  (start, end) = each(("X", ""), ("", "X"), ("X", "X"))
  names = Spelling.all.flat_map(a => Spelling.all.map(b => {
    (start + a.typed + b.typed + end, start + a.read_as + b.read_as + end)
  }))

  for (first, first_read) in names {
    for (second, second_read) in names {
      expect_listed_once(first, second, are_distinct: first_read.trim() != second_read.trim())
    }
  }
}

test "every character is the same as its form in NFKC, in either case" {
  for code in 0x80..=0x10ffff {
    c = Char.of(u32(code)) else continue
    typed = "X{c}"
    plain = unicode.nfkc(typed)
    if plain == typed { continue }
    expect_listed_once(typed, plain, are_distinct: false)
    expect_listed_once(typed, unicode.fold_full(plain), are_distinct: false)
  }
}

// The owner's list, kept apart from the one in the code.
const totals_to_refuse: List<Text> = [
  "Total", "Totals", "Subtotal", "Grand total", "Sum", "計", "合計", "小計", "総計", "総合計",
  "集計",
]

// The word in each case and width, with spaces or hidden characters around each of its letters.
fn ways_to_write(word: Str) -> List<Text> {
  var ways = List<Text>()
  for cased in [copy word, word.lower_ascii(), word.upper_ascii()] {
    for is_wide in [false, true] {
      for gap in ["", " ", "\u{3000}", "\u{a0}", "\u{1680}", "\t", "\u{200b} "] {
        letters = cased.char_list().filter(c => c != ' ').map(c => {
          if is_wide and Int(c) < 0x80 { "{Char.of(u32(Int(c) + 0xfee0)) else c}" } else { "{c}" }
        })

        ways.push(gap + letters.join(gap) + gap)
      }
    }
  }

  ways
}

// Three rows, of which the one at `position` has this name and these shares.
fn rows_with(name: Str, position: Size, shares: Int, rest_of_row: Str) -> Text {
  var rows: List<Text> = ["A,200{rest_of_row}\n", "B,200{rest_of_row}\n"]
  rows.insert(position, "{quoted(name)},{shares}{rest_of_row}\n")
  rows.join("")
}

test "a total's name is refused, however it's written, wherever it is, and whatever its figures" {
  position = each(0..3)
  shares = each(100, 400)
  for name in totals_to_refuse.flat_map(word => ways_to_write(word)) {
    problem = "{name.trim()} looks like a row of totals"
    expect parse_orders("fund,shares\n" + rows_with(name, position, shares, ""), 100) fails BadRow {
      line: position + 2,
      problem: "fund {problem}",
    }

    expect parse_fills(
      "fill,shares,price\n" + rows_with(name, position, shares, ",500"),
      100,
    ) fails BadRow { line: position + 2, problem: "fill {problem}" }
  }
}

test "a name that only contains a total's is accepted, even if its row adds up the others" {
  (start, end) = each(("", " Return"), ("会", "年金"), ("X", ""), ("", ":"), ("1 ", ""))
  for way in totals_to_refuse.flat_map(word => ways_to_write(word)) {
    name = start + way + end
    expect parse_orders("fund,shares\n" + rows_with(name, 2, 400, ""), 100)[2].fund == name.trim()
    expect parse_fills("fill,shares,price\n" + rows_with(name, 2, 400, ",500"), 100)[2].id
      == name.trim()
  }
}
