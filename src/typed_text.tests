// Keepers type and paste all kinds of text. The proofs take names and meals as the parser gives
// them, so these tests check that what a keeper sees in the file is what the kitchen gets.
import unicode
import ./outcomes { diet_with, outcome }

test "a character in quotes is printed as it looks, unless it can't be" {
  for code in 0..0x20000 {
    c = Char.of(u32(code)) else continue
    shown = if c == '\t' { ' ' } else { c }
    found = outcome(diet_with("feed \"à{c}à\"", name: "\"é{c}é\""))
    if shown.is_unsafe_to_print() or c == '"' {
      expect found is :rejected(_)
    } else {
      expect found == :printed("[ ]  é{shown}é  à{shown}à")
    }
  }
}

const sample = """
  animal Zoë
  start 2027-01-04
  feed [ [1 kg hay,"2,5 kg oats"],\u{a0}# no bran, ever
    pâté #\u{3000}or egg, raw
  ,]
  fast on Wed
  """

fn visible(text: Str) -> Text {
  unicode.split_where(text, c => unicode.is_default_ignorable(c)).join("")
}

test "an invisible character anywhere is rejected, or the sheets look the same" {
  :printed(expected) = outcome(sample, days: 7) else panic("the sample is valid")
  for code in 0..0x10000 {
    c = Char.of(u32(code)) else continue
    if not unicode.is_default_ignorable(c) { continue }
    for count in 0..=sample.char_count() {
      before = sample.first_chars(count)
      if outcome("{before}{c}{sample[before.size..]}", days: 7) is :printed(found) {
        expect visible(found) == expected
      }
    }
  }
}

test "the invisible characters that spell a word or an emoji are kept" {
  meal = each("ماهی\u{200c}ها", "ปลา\u{200b}ทู", "അവന്\u{200d}", "❤\u{fe0f}\u{200d}🔥")
  expect outcome(diet_with("feed {meal}")) == :printed("[ ]  Pip  {meal}")
}

table Word | plain: Str | capitals: Str | pasted: Str {
  zoe      | "Zoë"      | "ZOË"         | "Zoe\u{308}\u{200b}"
  other    | "Zoe"      | "ZOE"         | "zoe"
  one      | "1"        | "1"           | "1"
  eleven   | "11"       | "11"          | "11"
  heart    | "❤"        | "❤"           | "❤\u{fe0f}"
}

table Space | text: Str {
  single    | " "
  doubled   | "  "
  tab       | "\t"
  no_break  | "\u{a0}"
}

type Spelling = plain | capitals | pasted
data Typing { spelling: Spelling, space: Space, is_quoted: Bool, is_padded: Bool }

fn Typing.name(self, words: [Word]) -> Text {
  var name = words
    .map(word => match @spelling {
      :plain => word.plain
      :capitals => word.capitals
      :pasted => word.pasted
    })
    .join(@space.text)
  if @is_padded { name = "{@space.text}{name}{@space.text}" }
  if @is_quoted { "\"{name}\"" } else { name }
}

test "two names are one animal just when they have the same words, however they're typed" (
  first: Typing,
  second: Typing,
) {
  names: List<List<Word>> = [
    [:zoe],
    [:other],
    [:eleven],
    [:one, :one],
    [:zoe, :one],
    [:one, :zoe],
    [:zoe, :heart, :eleven],
  ]
  for words in names {
    for other_words in names {
      file = diet_with("feed hay\n", first.name(words))
        + diet_with("feed hay\n", second.name(other_words))
      expect (outcome(file) is :rejected(_)) == (words == other_words)
    }
  }
}
