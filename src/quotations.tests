// A double quotation is printed whole or rejected, whatever is inside it.
import unicode
import server/scenarios
import ./main { expect_rejected_at, expect_rotation }
import ./outcomes { diet_with, outcome }

const open_message =
  "a quotation mark is left open: put straight \"quotes\" around the whole name or meal"

fn expect_whole(text: Str) {
  expect outcome(diet_with("feed hay", name: text)) == :printed("[ ]  {text}  hay")
  expect outcome(diet_with("feed [{text}, hay]")) == :printed("[ ]  Pip  {text}")
  expect outcome(diet_with("feed hay\nadd {text}")) == :printed("[ ]  Pip  hay  + {text}")
}

fn expect_left_open(text: Str) {
  expect outcome(diet_with("feed hay", name: text)) == :rejected("1: {open_message}")
  expect outcome(diet_with("feed [{text}, hay]")) == :rejected("3: {open_message}")
  expect outcome(diet_with("feed hay\nadd {text}")) == :rejected("4: {open_message}")
}

test "a meal isn't split at a comma inside quotation marks" {
  menu = each("[“beef, lean”, horse]", `[2 kg "beef, lean", horse]`)
  expect outcome(diet_with("feed {menu}")) == :rejected("3: {open_message}")
}

test "what's between quotation marks is printed whole, or the file is rejected" {
  marks = each(`""`, "“”", "„“", "””", "«»", "»«", `“"`).char_list()
  cut = each("", ",", " #", "], [")
  label = "{each("", "2 kg ")}{marks[0]}beef{cut} lean{marks[1]}"
  is_quoted = label.starts_with("\"")
  shown = if is_quoted { label.trim_chars("\"") } else { label[..] }
  as_meal = outcome(diet_with("feed [[{label}\n]]"))
  as_name = outcome(diet_with("feed hay", name: label))
  if is_quoted or cut == "" {
    expect as_meal == :printed("[ ]  Pip  {shown}")
    expect as_name == :printed("[ ]  {shown}  hay")
  } else {
    expect as_meal is :rejected(_)
    expect as_name is :rejected(_)
  }
}

table Mark      | text: Str {
  straight      | "\""
  left          | "“"
  right         | "”"
  low           | "„"
  left_angle    | "«"
  right_angle   | "»"
  full_width    | "\u{ff02}"
  high_reversed | "\u{201f}"
  low_reversed  | "\u{2e42}"
  left_prime    | "\u{301d}"
  right_prime   | "\u{301e}"
  low_prime     | "\u{301f}"
}

// These are written from the outside in, so a test knows where each ends without pairing any marks.
data Quotation { opening: Mark, first: Part, rest: Parts, closing: Mark }
type Part = word | number | inches | quotation(Quotation)
type Parts = List<Part> where it.size <= 3

fn Quotation.written(self) -> Text {
  is_straight = @opening is :straight
  inside = ([@first] + @rest)
    .map(part => match part {
      :word => "pâté"
      :number => "5"
      :inches => if is_straight { "6 inch" } else { "6\" smelt" }
      :quotation(inner) => inner.written()
    })
    .join(" ")
  would_be_inches = inside.ends_with("5") and @closing is :straight and not is_straight
  "{@opening.text}{inside}{if would_be_inches { "kg" } else { "" }}{@closing.text}"
}

test "a quotation is printed whole, and is rejected if it's cut anywhere" (quotation: Quotation) {
  text = quotation.written()
  for at, byte in text.bytes {
    if byte != ' ' { continue }
    for cut in [",", " #", "], ["] { expect_left_open("gel {text[..at]}{cut}{text[at..]}") }
  }

  expect_whole("gel {text}")
}

test "each mark at the front of a word needs a closing mark of its own" {
  expect_left_open(each("““beef”", "«“Félix” pâté", "“a “b” c", "a” “b", "“a “b »", "“6"))
  expect_whole(each("““beef””", "«“Félix” pâté»", "“a “b” c”", "“a””", "“a “b ”»"))
}

test "a meal isn't cut in two after an inch mark or an inner quotation" with scenarios {
  menu = each(
    `[“6" smelt, thawed”, clams]`,
    "[“Mazuri “Aqua” gel, thawed”, clams]",
    "[«pâté “Félix”, tiède», foin]",
    "“beef “lean",
  )
  expect_rejected_at(3, "feed {menu}", "a quotation mark is left open")
}

test "a mark for inches or inside a word doesn't open a quotation" {
  meal = each(`2" cubes`, "½” cubes", `2 ק"ג`)
  expect outcome(diet_with("feed [{meal}, hay]"), days: 2)
    == :printed("[ ]  Pip  {meal}\n[ ]  Pip  hay")
}

test "a straight mark after a digit closes only a straight quotation, if that's the innermost" {
  digit = each("6", "٦", "６")
  expect_left_open(each("“Diet {digit}\"", "gel \"big “{digit}\" smelt”"))
  expect_whole(each("gel \"Diet {digit}\"", "“Diet {digit}”", "“gel \"Diet {digit}\" mix”"))
}

test "a mark after ( or ½ closes a quotation, as README.md's limits say" with scenarios {
  typed = `“Mazuri (“Aqua”) gel, thawed”, “½" smelt, frozen”`
  expect_rotation("Pip", typed, ["“Mazuri (“Aqua”) gel", "thawed”", `“½" smelt`, "frozen”"])
}

test "a mark in a word with no letter or digit closes a quotation, or else opens one at its front" {
  expect_whole(each("« pâté » tiède", "« pâté ».", "« pâté “Félix” »", "“🐟”", "“” hay", "hay -»"))
  expect_left_open(each("« pâté, tiède »", "hay »", "“🐟, thawed”", "« pâté “Félix”"))
}

// Unicode's other quotation marks, which are single ones and corner brackets.
const other_marks = "'‘’‚‛‹›＇「」『』﹁﹂﹃﹄｢｣"

test "a character opens a quotation just when Unicode counts it as a double quotation mark" {
  ranges = unicode.property_ranges("Quotation_Mark") else panic("that's a Unicode property")
  for code in 0..0x20000 {
    c = Char.of(u32(code)) else continue
    is_mark = ranges.chunks(2).any(range => range[0] <= code <= range[1])
    if is_mark and not other_marks.contains("{c}") {
      expect_left_open("gel {c}beef, lean{c}")
      expect_whole("gel {c}Diet 5{c}")
      if c != '"' { expect_whole("{c}6\" smelt” “Diet 5{c}") }
    } else {
      expect outcome(diet_with("feed gel {c}beef")) != :rejected("3: {open_message}")
    }
  }
}

test "a meal isn't cut in two inside full-width quotation marks" with scenarios {
  expect_rejected_at(3, "feed [\u{ff02}beef, lean\u{ff02}, horse]", "a quotation mark is left open")
}
