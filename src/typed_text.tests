// Keepers type and paste all kinds of text. The proofs take names and meals as the parser gives
// them, so these tests check that what a keeper sees in the file is what the kitchen gets.
import time { Date }
import unicode
import ./diet_file
import ./sheet

const monday = Date { year: 2027, month: 1, day: 4 }

// Returns the rows of the first `days` sheets, or none if the file is rejected.
fn rows(file: Str, days: Int) -> List<Text>? {
  diets = diet_file.read_diets(file) catch _ { return none }
  var found = List<Text>()
  for day in monday.day_number()..monday.day_number() + days {
    page = sheet.kitchen_sheet(diets, Date.from_day_number(day))
    for row in page.lines()[2..] { found.push(row) }
  }

  found
}

test "a character in quotes is printed as it looks, unless it can't be" {
  for code in 0..0x20000 {
    c = Char.of(u32(code)) else continue
    shown = if c == '\t' { ' ' } else { c }
    found = rows("animal \"é{c}é\"\nstart {monday}\nfeed \"à{c}à\"", 1)
    if shown.is_unsafe_to_print() or c == '"' {
      expect found is none
    } else {
      expect found == some(["[ ]  é{shown}é  à{shown}à"])
    }
  }
}

const sample = """
  animal Zoë
  start 2027-01-04
  feed [ [1 kg hay,"2,5 kg oats"],\u{a0}# no bran, ever
    pâté #\u{3000}or egg, raw
  ,]
  fast on Wed
  """

fn visible(text: Str) -> Text {
  unicode.split_where(text, c => unicode.is_default_ignorable(c)).join("")
}

test "an invisible character anywhere is rejected, or the sheets look the same" {
  expected = rows(sample, 7) else panic("the sample is valid")
  for code in 0..0x10000 {
    c = Char.of(u32(code)) else continue
    if not unicode.is_default_ignorable(c) { continue }
    for count in 0..=sample.char_count() {
      before = sample.first_chars(count)
      if rows("{before}{c}{sample[before.size..]}", 7) is some(found) {
        expect found.map(row => visible(row)) == expected
      }
    }
  }
}

test "the invisible characters that spell a word or an emoji are kept" {
  meal = each("ماهی\u{200c}ها", "ปลา\u{200b}ทู", "അവന്\u{200d}", "❤\u{fe0f}\u{200d}🔥")
  expect rows("animal Pip\nstart {monday}\nfeed {meal}", 1) == some(["[ ]  Pip  {meal}"])
}

table Word | plain: Str | capitals: Str | pasted: Str {
  zoe      | "Zoë"      | "ZOË"         | "Zoe\u{308}\u{200b}"
  other    | "Zoe"      | "ZOE"         | "zoe"
  one      | "1"        | "1"           | "1"
  eleven   | "11"       | "11"          | "11"
  heart    | "❤"        | "❤"           | "❤\u{fe0f}"
}

table Space | text: Str {
  single    | " "
  doubled   | "  "
  tab       | "\t"
  no_break  | "\u{a0}"
}

type Spelling = plain | capitals | pasted
data Typing { spelling: Spelling, space: Space, is_quoted: Bool, is_padded: Bool }

fn Typing.name(self, words: [Word]) -> Text {
  var name = words
    .map(word => match @spelling {
      :plain => word.plain
      :capitals => word.capitals
      :pasted => word.pasted
    })
    .join(@space.text)
  if @is_padded { name = "{@space.text}{name}{@space.text}" }
  if @is_quoted { "\"{name}\"" } else { name }
}

test "two names are one animal just when they have the same words, however they're typed" (
  first: Typing,
  second: Typing,
) {
  names: List<List<Word>> = [
    [:zoe],
    [:other],
    [:eleven],
    [:one, :one],
    [:zoe, :one],
    [:one, :zoe],
    [:zoe, :heart, :eleven],
  ]
  rules = "\nstart {monday}\nfeed hay\n"
  for words in names {
    for other_words in names {
      file = "animal {first.name(words)}{rules}animal {second.name(other_words)}{rules}"
      expect (rows(file, 1) is none) == (words == other_words)
    }
  }
}

test "what's between quotation marks is printed whole, or the file is rejected" {
  marks = each(`""`, "“”", "„“", "””", "«»", "»«", `“"`).char_list()
  cut = each("", ",", " #", "], [")
  label = "{each("", "2 kg ")}{marks[0]}beef{cut} lean{marks[1]}"
  is_quoted = label.starts_with("\"")
  shown = if is_quoted { label.trim_chars("\"") } else { label[..] }
  as_meal = rows("animal Pip\nstart {monday}\nfeed [[{label}\n]]", 1)
  as_name = rows("animal {label}\nstart {monday}\nfeed hay", 1)
  if is_quoted or cut == "" {
    expect as_meal == some(["[ ]  Pip  {shown}"])
    expect as_name == some(["[ ]  {shown}  hay"])
  } else {
    expect as_meal is none
    expect as_name is none
  }
}

test "a mark for inches or inside a word doesn't open a quotation" {
  meal = each(`2" cubes`, "½” cubes", `2 ק"ג`)
  expect rows("animal Pip\nstart {monday}\nfeed [{meal}, hay]", 2)
    == some(["[ ]  Pip  {meal}", "[ ]  Pip  hay"])
}
