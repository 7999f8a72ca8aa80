// A slip in a meal is rejected wherever the meal is, and any other text is served as it's written.
// The proofs count any text as a meal, so they can't see either go wrong.
import ./outcomes { Outcome, diet_with, outcome }

// Where Monday's meal is written, and what follows it on the sheet.
table Place | before: Str                       | after: Str     | line: Int | note: Str {
  usual     | "feed "                           | ""             | 3         | ""
  rotation  | "feed ["                          | ", hay]"       | 3         | ""
  exception | "feed hay\non Mon feed "          | ""             | 4         | "  (Monday exception)"
  change    | "feed hay\nfrom 2027-01-04 feed " | ""             | 4         | ""
  special   | "feed hay\non 2027-01-04 feed "   | ""             | 4         | "  (special meal)"
  nested    | "feed hay\non Mon feed [\n[["     | "]\n], hay\n]" | 5         | "  (Monday exception)"
}

fn Place.outcome(self, meal: Str) -> Outcome { outcome(diet_with("{@before}{meal}{@after}")) }

// A supplement is written as a meal is, so each text is tried as one too.
const supplement_lines: [Str; 3] = [
  "feed hay\nadd",
  "feed hay\non Mon add",
  "feed hay\non 2027-01-04 add",
]

fn expect_added(typed: Str, shown: Str) {
  for lines in supplement_lines {
    expect outcome(diet_with("{lines} {typed}")) == :printed("[ ]  Pip  hay  + {shown}")
  }
}

// The forms that a supplement's dated schedule also shows are in syntax.tests.
fn expect_not_added(typed: Str, meal_message: Str) {
  for lines in supplement_lines {
    found = outcome(diet_with("{lines} {typed}"))
    if meal_message.starts_with("a schedule") {
      expect found is :rejected(problem)
        and problem.starts_with("4: a schedule is written as `on Sunday add ...`")
    } else {
      expect found == :rejected("4: {meal_message.replace("meal", "supplement")}")
    }
  }
}

fn expect_served(meal: Str) {
  expect_added(meal, meal)
  for place in Place.all {
    expect place.outcome(meal) == :printed("[ ]  Pip  {meal}{place.note}")
  }
}

fn expect_served_only_in_quotes(meal: Str, message: Str) {
  expect_not_added(meal, message)
  if not meal.has('"') { expect_added("\"{meal}\"", meal) }
  for place in Place.all {
    expect place.outcome(meal) == :rejected("{place.line}: {message}")
    if meal.has('"') { continue }  // Quotes can't hold a straight double quote.
    expect place.outcome("\"{meal}\"") == :printed("[ ]  Pip  {meal}{place.note}")
  }
}

const schedule_message =
  "a schedule is written as `on Sunday feed ...`, and quotes keep this text as a meal"

const weekdays: [Str; 7] = [
  "Monday", "Tuesday", "Wednesday", "Thursday", "Friday", "Saturday", "Sunday",
]

test "`on` before any weekday is a schedule, in any case and anywhere in a meal" {
  name = each(weekdays)
  phrase = "on {each("{name}", "{name}s", "{name[..3]}")}"
  for typed in [phrase, phrase.lower_ascii(), phrase.upper_ascii()] {
    for meal in ["1 rat {typed}", "({typed}) 1 rat", "beef on the bone on {typed} only"] {
      expect_served_only_in_quotes(meal, schedule_message)
    }
  }
}

test "`on` before any real date is a schedule" (date: Date) {
  expect_served_only_in_quotes("cake on {date}", dated_message("on", "{date}"))
}

test "a schedule's two words may have ASCII punctuation at their ends, and nothing else" {
  punctuation = "!\"#$%&'()*+-./:;<=>?@\\^_`\{|}~"  // A comma or a bracket would end the meal.
  mark = each("{punctuation}09AZazé…’".char_list())
  for phrase in ["-{mark}on Sundays", "on{mark} Sundays", "on -{mark}Sun", "on 2028-02-29{mark}."] {
    meal = "rat {phrase} )}"  // This closes any ( or {, so the schedule is the only slip.
    message = if phrase.contains("Sun") {
      schedule_message
    } else {
      dated_message("on", "2028-02-29")
    }

    if punctuation.contains("{mark}") {
      expect_served_only_in_quotes(meal, message)
    } else {
      expect_served(meal)
    }
  }
}

test "what only resembles a schedule is a meal" {
  expect_served(each("beef on the bone", "seeds on sunflower head", "Sunday roast", "skin on"))
  expect_served(each("melon Sunday", "rat on a Sunday", "rat on - Sunday", "rat on-Sunday"))
  expect_served(
    "rat on {each("s", "Su", "Suns", "Tues", "Sundayss", "Sunday's hay", "sun-dried figs")}"
  )
  expect_served("cake on {each("2027-02-29", "2027-13-01", "2027-1-8", "8/1/2027", "2027")}")
}

fn dated_message(word: Str, date: Str) -> Text {
  form = if word == "end" {
    "`end {date}` on a line of its own"
  } else {
    "`{word} {date} feed ...`"
  }

  "a schedule is written as {form}, and quotes keep this text as a meal"
}

test "`from` or `end` before any real date is a schedule, in any case and anywhere in a meal" (
  date: Date,
) {
  for word in ["from", "end"] {
    for meal in [
      "hay {word} {date}",
      "{word} {date} hay",
      "hay ({word.upper_ascii()}: {date}) only",
    ] {
      expect_served_only_in_quotes(meal, dated_message(word, "{date}"))
    }
  }
}

test "`from` or `end` before anything else is a meal" {
  word = each("from", "end")
  expect_served("hay {word} {each("Sunday", "2027-02-29", "2027-2-1", "2027", "of 2027-02-01")}")
  expect_served(
    each("{word} cuts", "hay {word}", "week{word} 2027-02-01", "hay {word}… 2027-02-01")
  )
}

test "a change or an end that strays into a rotation isn't served" {
  expect_served_only_in_quotes(
    "from 2027-02-01 on Sat feed hay",
    dated_message("from", "2027-02-01"),
  )
  expect_served_only_in_quotes("end 2027-06-30", dated_message("end", "2027-06-30"))
  expect_served_only_in_quotes("usual on Monday", schedule_message)
}

fn open_message(mark: Char) -> Text {
  "a {mark} is left open: put the whole meal in straight double quotes"
}

test "what's between a pair of marks is served whole, or the file is rejected" {
  marks = each("()", "\{}", "''", "‘’", "'’", "‘'").char_list()
  opening = "{each("", "2 kg ")}{marks[0]}beef"
  expect_served("{opening} lean{marks[1]}")
  for cut in [",", " #", "], ["] {
    expect_served_only_in_quotes("{opening}{cut} lean{marks[1]}", open_message(marks[0]))
  }
}

// Every meal of "x" and up to five of these characters, with single spaces between its words.
fn meals_of(alphabet: Str) -> List<Text> {
  var meals = List<Text>(), longest: List<Text> = ["x"]
  for _ in 0..5 {
    longest = longest.flat_map(meal => alphabet.char_list().map(c => "{meal}{c}"))
    meals += longest
  }

  meals.filter(meal => not meal.ends_with(" ") and not meal.contains("  "))
}

// Strikes out everything else, and then one pair after another, to see what's left.
fn has_unpaired(meal: Str, opening: Char, closing: Char) -> Bool {
  var left = meal.char_list().filter(c => c == opening or c == closing).map(c => "{c}").join("")
  while left.contains("{opening}{closing}") { left = left.replace("{opening}{closing}", "") }
  left.contains("{opening}")
}

test "each parenthesis and brace needs a closing mark of its own" {
  for meal in meals_of("()\{} ") {
    if has_unpaired(meal, '(', ')') {
      expect_served_only_in_quotes(meal, open_message('('))
    } else if has_unpaired(meal, '{', '}') {
      expect_served_only_in_quotes(meal, open_message('{'))
    } else {
      expect_served(meal)
    }
  }
}

test "a single quote that begins a word needs a closing one later in the meal" {
  for meal in meals_of("'‘’é ") {
    chars = meal.char_list()
    var unclosed = List<Char>()
    for at, c in chars {
      if c is '\'' | '‘' and chars[at - 1] == ' ' {
        if not chars[at + 1..].any(later => later is '\'' | '’') { unclosed.push(c) }
      }
    }

    match unclosed.first() {
      some(mark) => expect_served_only_in_quotes(meal, open_message(mark))
      none => expect_served(meal)
    }
  }
}

test "a closed pair, a lone closing mark and an apostrophe are part of a meal" {
  expect_served(each("fruit (ripe)", "a) hay", "goat's milk", "'Gala' apples", "fish ’n chips"))
}

const comment_message = "put a space after # for a comment, or put the meal in quotes"

test "a word that begins with # is served just when a digit from 0 to 9 comes next" {
  printable_ascii = List.filled_by(94, offset => Char(u8('!' + offset)))
  for next in printable_ascii + "é½²٥５".char_list() {
    for meal in ["hay #{next}5", "2# pellet #5 #{next}no oats"] {
      if "0123456789".contains("{next}") {
        expect_served(meal)
      } else {
        expect_served_only_in_quotes(meal, comment_message)
      }
    }
  }
}

test "a comment may hold what would be a slip in a meal" {
  expect Place.usual.outcome("hay {each("#", "###")} #no 'oats (on Sunday")
    == :printed("[ ]  Pip  hay")
}

test "a meal with several slips gets the first one's message, in the order that NOTES.md gives" {
  (meal, message) = each(
    ("fast (on Sunday #no “oats", "a quotation mark is left open"),
    ("fast (on Sunday #no oats", "a meal that begins with `fast` needs quotes"),
    ("add (on Sunday #no oats", "a supplement goes outside the brackets"),
    ("hay (on Sunday #no oats", "put a space after #"),
    ("#5 (on Sunday", "put a space after #"),
    ("hay (on Sunday", "a schedule is written as"),
    ("'hay \{on (ice", "a ( is left open"),
    ("'hay \{on ice", "a \{ is left open"),
  )
  expect outcome(diet_with("feed [\n{meal}\n]")) is :rejected(problem)
    and problem.starts_with("4: {message}")
}
