// A slip in a meal is rejected wherever the meal is, and any other text is served as it's written.
// The proofs count any text as a meal, so they can't see either go wrong. Double quotations have
// their own tests, in quotations.tests.
import server/scenarios
import ./main { expect_rejected_at, expect_rotation, expect_rows }
import ./outcomes { Outcome, diet_with, outcome }

// Where Monday's meal is written, and what follows it on the sheet.
table Place | before: Str                       | after: Str     | line: Int | note: Str {
  usual     | "feed "                           | ""             | 3         | ""
  rotation  | "feed ["                          | ", hay]"       | 3         | ""
  exception | "feed hay\non Mon feed "          | ""             | 4         | "  (Monday exception)"
  change    | "feed hay\nfrom 2027-01-04 feed " | ""             | 4         | ""
  special   | "feed hay\non 2027-01-04 feed "   | ""             | 4         | "  (special meal)"
  nested    | "feed hay\non Mon feed [\n[["     | "]\n], hay\n]" | 5         | "  (Monday exception)"
}

fn Place.outcome(self, meal: Str) -> Outcome { outcome(diet_with("{@before}{meal}{@after}")) }

// A supplement is written as a meal is, so each text is tried as one too.
const supplement_lines: [Str; 3] = [
  "feed hay\nadd",
  "feed hay\non Mon add",
  "feed hay\non 2027-01-04 add",
]

fn expect_added(typed: Str, shown: Str) {
  for lines in supplement_lines {
    expect outcome(diet_with("{lines} {typed}")) == :printed("[ ]  Pip  hay  + {shown}")
  }
}

// The forms that a supplement's dated schedule also shows are in syntax.tests.
fn expect_not_added(typed: Str, meal_message: Str) {
  for lines in supplement_lines {
    found = outcome(diet_with("{lines} {typed}"))
    if meal_message.starts_with("a schedule") {
      expect found is :rejected(problem)
        and problem.starts_with("4: a schedule is written as `on Sunday add ...`")
    } else {
      expect found == :rejected("4: {meal_message.replace("meal", "supplement")}")
    }
  }
}

fn expect_served(meal: Str) {
  expect_added(meal, meal)
  for place in Place.all {
    expect place.outcome(meal) == :printed("[ ]  Pip  {meal}{place.note}")
  }
}

fn expect_served_only_in_quotes(meal: Str, message: Str) {
  expect_not_added(meal, message)
  if not meal.has('"') { expect_added("\"{meal}\"", meal) }
  for place in Place.all {
    expect place.outcome(meal) == :rejected("{place.line}: {message}")
    if meal.has('"') { continue }  // Quotes can't hold a straight double quote.
    expect place.outcome("\"{meal}\"") == :printed("[ ]  Pip  {meal}{place.note}")
  }
}

// Schedules inside a meal

const schedule_message =
  "a schedule is written as `on Sunday feed ...`, and quotes keep this text as a meal"

const weekdays: [Str; 7] = [
  "Monday", "Tuesday", "Wednesday", "Thursday", "Friday", "Saturday", "Sunday",
]

test "`on` before any weekday is a schedule, in any case and anywhere in a meal" {
  name = each(weekdays)
  phrase = "on {each("{name}", "{name}s", "{name[..3]}")}"
  for typed in [phrase, phrase.lower_ascii(), phrase.upper_ascii()] {
    for meal in ["1 rat {typed}", "({typed}) 1 rat", "beef on the bone on {typed} only"] {
      expect_served_only_in_quotes(meal, schedule_message)
    }
  }
}

test "`on` before any real date is a schedule" (date: Date) {
  expect_served_only_in_quotes("cake on {date}", dated_message("on", "{date}"))
}

test "a schedule's two words may have ASCII punctuation at their ends, and nothing else" {
  punctuation = "!\"#$%&'()*+-./:;<=>?@\\^_`\{|}~"  // A comma or a bracket would end the meal.
  mark = each("{punctuation}09AZazé…’".char_list())
  for phrase in ["-{mark}on Sundays", "on{mark} Sundays", "on -{mark}Sun", "on 2028-02-29{mark}."] {
    meal = "rat {phrase} )}"  // This closes any ( or {, so the schedule is the only slip.
    message = if phrase.contains("Sun") {
      schedule_message
    } else {
      dated_message("on", "2028-02-29")
    }

    if punctuation.contains("{mark}") {
      expect_served_only_in_quotes(meal, message)
    } else {
      expect_served(meal)
    }
  }
}

test "what only resembles a schedule is a meal" {
  expect_served(each("beef on the bone", "seeds on sunflower head", "Sunday roast", "skin on"))
  expect_served(each("melon Sunday", "rat on a Sunday", "rat on - Sunday", "rat on-Sunday"))
  expect_served(
    "rat on {each("s", "Su", "Suns", "Tues", "Sundayss", "Sunday's hay", "sun-dried figs")}"
  )
  expect_served("cake on {each("2027-02-29", "2027-13-01", "2027-1-8", "8/1/2027", "2027")}")
}

fn dated_message(word: Str, date: Str) -> Text {
  form = if word == "end" {
    "`end {date}` on a line of its own"
  } else {
    "`{word} {date} feed ...`"
  }

  "a schedule is written as {form}, and quotes keep this text as a meal"
}

test "`from` or `end` before any real date is a schedule, in any case and anywhere in a meal" (
  date: Date,
) {
  for word in ["from", "end"] {
    for meal in [
      "hay {word} {date}",
      "{word} {date} hay",
      "hay ({word.upper_ascii()}: {date}) only",
    ] {
      expect_served_only_in_quotes(meal, dated_message(word, "{date}"))
    }
  }
}

test "`from` or `end` before anything else is a meal" {
  word = each("from", "end")
  expect_served("hay {word} {each("Sunday", "2027-02-29", "2027-2-1", "2027", "of 2027-02-01")}")
  expect_served(
    each("{word} cuts", "hay {word}", "week{word} 2027-02-01", "hay {word}… 2027-02-01")
  )
}

test "a change or an end that strays into a rotation isn't served" {
  expect_served_only_in_quotes(
    "from 2027-02-01 on Sat feed hay",
    dated_message("from", "2027-02-01"),
  )
  expect_served_only_in_quotes("end 2027-06-30", dated_message("end", "2027-06-30"))
  expect_served_only_in_quotes("usual on Monday", schedule_message)
}

test "a schedule isn't served as a meal" with scenarios {
  (line, rules) = each(
    (3, "feed 1 rat on Sunday"),
    (3, "feed hay from 2027-02-01"),
    (6, "feed hay\non Friday feed [\nmelon,\n[figs, cake (ON 2027-01-08)],\n]"),
  )
  expect_rejected_at(line, rules)
}

test "a meal with a date is shown how to write a special meal" with scenarios {
  expect_rejected_at(
    3,
    "feed cake on 2027-01-08",
    "a schedule is written as `on 2027-01-08 feed ...`",
  )
}

test "a supplement with a schedule or a rotation prints no sheet" with scenarios {
  expect_rejected_at(
    4,
    "feed herring\nadd calcium on Monday",
    "a schedule is written as `on Sunday add ...`",
  )
  expect_rejected_at(4, "feed herring\nadd [zinc, calcium]", "a supplement is one item")
}

// Marks that are left open, and commas that cut a meal

fn open_message(mark: Char) -> Text {
  "a {mark} is left open: put the whole meal in straight double quotes"
}

test "what's between a pair of marks is served whole, or the file is rejected" {
  marks = each("()", "\{}", "''", "‘’", "'’", "‘'").char_list()
  opening = "{each("", "2 kg ")}{marks[0]}beef"
  expect_served("{opening} lean{marks[1]}")
  for cut in [",", " #", "], ["] {
    expect_served_only_in_quotes("{opening}{cut} lean{marks[1]}", open_message(marks[0]))
  }
}

// Every meal of "x" and up to five of these characters, with single spaces between its words.
fn meals_of(alphabet: Str) -> List<Text> {
  var meals = List<Text>(), longest: List<Text> = ["x"]
  for _ in 0..5 {
    longest = longest.flat_map(meal => alphabet.char_list().map(c => "{meal}{c}"))
    meals += longest
  }

  meals.filter(meal => not meal.ends_with(" ") and not meal.contains("  "))
}

// Strikes out everything else, and then one pair after another, to see what's left.
fn has_unpaired(meal: Str, opening: Char, closing: Char) -> Bool {
  var left = meal.char_list().filter(c => c == opening or c == closing).map(c => "{c}").join("")
  while left.contains("{opening}{closing}") { left = left.replace("{opening}{closing}", "") }
  left.contains("{opening}")
}

test "each parenthesis and brace needs a closing mark of its own" {
  for meal in meals_of("()\{} ") {
    if has_unpaired(meal, '(', ')') {
      expect_served_only_in_quotes(meal, open_message('('))
    } else if has_unpaired(meal, '{', '}') {
      expect_served_only_in_quotes(meal, open_message('{'))
    } else {
      expect_served(meal)
    }
  }
}

test "a single quote that begins a word needs a closing one later in the meal" {
  for meal in meals_of("'‘’é ") {
    chars = meal.char_list()
    var unclosed = List<Char>()
    for at, c in chars {
      if c is '\'' | '‘' and chars[at - 1] == ' ' {
        if not chars[at + 1..].any(later => later is '\'' | '’') { unclosed.push(c) }
      }
    }

    match unclosed.first() {
      some(mark) => expect_served_only_in_quotes(meal, open_message(mark))
      none => expect_served(meal)
    }
  }
}

test "a closed pair, a lone closing mark and an apostrophe are part of a meal" {
  expect_served(each("fruit (ripe)", "a) hay", "goat's milk", "'Gala' apples", "fish ’n chips"))
}

test "a meal isn't cut in two inside parentheses, braces or single quotes" with scenarios {
  (line, rules) = each(
    (3, "feed [fruit (apple, pear), hay]"),
    (5, "feed [\nclams,\n\{herring, smelt},\n]"),
    (3, "feed ['beef, lean', horse]"),
  )
  expect_rejected_at(line, rules)
}

test "a meal isn't cut in two at a comma between digits" with scenarios {
  expect_rejected_at(3, "feed [1,5 kg herring, clams]", "a comma between digits")
}

// Comments with no space

const comment_message = "put a space after # for a comment, or put the meal in quotes"

test "a word that begins with # is served just when a digit from 0 to 9 comes next" {
  printable_ascii = List.filled_by(94, offset => Char(u8('!' + offset)))
  for next in printable_ascii + "é½²٥５".char_list() {
    for meal in ["hay #{next}5", "2# pellet #5 #{next}no oats"] {
      if "0123456789".contains("{next}") {
        expect_served(meal)
      } else {
        expect_served_only_in_quotes(meal, comment_message)
      }
    }
  }
}

test "a comment may hold what would be a slip in a meal" {
  expect Place.usual.outcome("hay {each("#", "###")} #no 'oats (on Sunday")
    == :printed("[ ]  Pip  hay")
}

test "a comment with no space after its # isn't served" with scenarios {
  expect_rejected_at(3, "feed [hay #no oats, bran]")
}

// Stray supplements and unclear fasts, which syntax_model.tests also generates

test "a supplement inside a rotation isn't served as a day's food" with scenarios {
  expect_rejected_at(
    6,
    "feed [\n  herring,\n  smelt,\n  add 1 thiamine tablet\n]",
    "a supplement goes outside the brackets, and quotes keep this text as a meal",
  )
}

test "a date that's written with its weekday doesn't become a weekly fast" with scenarios {
  (days, date) = each(
    ("Tuesday, 2027-01-05", "2027-01-05"),
    ("2027-01-13 to 2027-01-15, Tue to Thu", "2027-01-13"),
  )
  expect_rejected_at(
    4,
    "feed herring\nfast on {days}",
    "a date is written without its weekday, as in `fast on {date}`",
  )
}

// Several kinds at once

test "a meal with several slips gets the first one's message, in the order that NOTES.md gives" {
  (meal, message) = each(
    ("fast (on Sunday #no “oats", "a quotation mark is left open"),
    ("fast (on Sunday #no oats", "a meal that begins with `fast` needs quotes"),
    ("add (on Sunday #no oats", "a supplement goes outside the brackets"),
    ("hay (on Sunday #no oats", "put a space after #"),
    ("#5 (on Sunday", "put a space after #"),
    ("hay (on Sunday", "a schedule is written as"),
    ("'hay \{on (ice", "a ( is left open"),
    ("'hay \{on ice", "a \{ is left open"),
  )
  expect outcome(diet_with("feed [\n{meal}\n]")) is :rejected(problem)
    and problem.starts_with("4: {message}")
}

test "quotes keep a slip as a meal" with scenarios {
  meals: List<Str> = ["1 rat on Sunday", "fruit (apple, pear)", "'beef", "hay #no oats, bran"]
  expect_rotation("Bo the bear", meals.map(meal => "\"{meal}\"").join(", "), meals)
}

test "a name may hold what would be a slip in a meal" with scenarios {
  expect_rotation("'Bo #A12 \{cub (born on Sunday", "hay", ["hay"])
}

test "meals that only resemble slips are served as they're written" with scenarios {
  meals: List<Str> = [
    "beef on the bone",
    "seeds on sunflower head",
    "fruit (ripe)",
    "a) hay",
    "goat's milk",
    "'Gala' apples",
    "pellet #5",
  ]
  expect_rotation("Bear #A12", meals.join(", "), meals)
}

test "lines that only resemble an open quotation, a stray supplement or a fast's slip are accepted"
    with scenarios {
  diet = """
    animal Pip
      start 2027-01-04
      feed [
        “6" smelt”, “Mazuri “Aqua” gel”, « pâté » tiède,
        "add water", add ice, gel "Diet 5",
      ]

    animal Tam
      start 2027-01-04
      feed hay
      fast on Tuesday, 2027-01-04 to 2027-01-06, 2027-01-08
      fast on 2027-01-05
      add zinc
    """
  expect_rows(diet, "2027-01-04", [
    "[ ]  Pip  “6\" smelt”\n     Tam  FAST: serve nothing",
    "[ ]  Pip  “Mazuri “Aqua” gel”\n     Tam  FAST: serve nothing",
    "[ ]  Pip  « pâté » tiède\n     Tam  FAST: serve nothing",
    "[ ]  Pip  add water\n[ ]  Tam  hay  + zinc",
    "[ ]  Pip  add ice\n     Tam  FAST: serve nothing",
    "[ ]  Pip  gel \"Diet 5\"\n[ ]  Tam  hay  + zinc",
  ])
}

test "the limits that README.md gives are read as it says" with scenarios {
  diet = """
    animal Pip
      start 2027-01-04
      add antibiotic until 2027-01-05
      feed ["fast", 'goat's milk, warm', “6” smelt, thawed”, Mazuri # 5663
      ]
    """
  meals: List<Str> = ["fast", "'goat's milk", "warm'", "“6” smelt", "thawed”", "Mazuri"]
  rows = meals.map(meal => "[ ]  Pip  {meal}  + antibiotic until 2027-01-05")
  expect_rows(diet, "2027-01-04", rows.map(row => row[..]))
}
