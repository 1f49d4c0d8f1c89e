// Which names are the same, and which are the names of totals.
import unicode

// Two names are the same if their keys are. The order matters: a hidden character would keep NFKC
// from joining ﾄ and ﾞ, and NFKC can make capitals and spaces, which name_key then deals with.
pub fn key_of(name: Str) -> Text { unicode.name_key(unicode.nfkc(legible(name))) }

// Leaves out the characters that are invisible, and those that the report shows as U+FFFD.
fn legible(name: Str) -> Text {
  var kept = ""
  for c in name.chars {
    is_hidden = unicode.is_default_ignorable(c) or c.is_unsafe_to_print() or c == '\u{fffd}'
    if not is_hidden { kept.push_char(c) }
  }

  kept
}

// The names of totals, each as its key without spaces. README.md lists them too.
const total_keys: List<Text> = [
  "total", "totals", "subtotal", "grandtotal", "sum", "計", "合計", "小計", "総計", "総合計",
  "集計",
]

// A file can't say for certain which row is a total, so this goes by the name alone.
pub fn is_total(key: Str) -> Bool { total_keys.has(unicode.words(key).join("")) }
