// Reads a diet file into statements. Whether they make sense together is for the diet_file module.
import time { Date }
import unicode
import ./date_set { DateRange, DateSet }
import ./diet { Special }
import ./keyword { Keyword }
import ./menu { Menu }
import ./parse_food { read_menu, read_supplement }
import ./schedule { Effect }
import ./slips
import ./source { Problem, Source }
import ./supplement { Supplement, When }
import ./weekday { Weekday, Weekdays }

// An `animal` line, and the statements up to the next one.
pub data Section { line: Int, name: Text, statements: List<Statement> = [] }
pub data Statement { line: Int, rule: Rule }

pub type Rule =
  | start(Date)
  | end(Date)
  | standing(from: Date?, effect: Effect)  // With a date, this is a change.
  | dated_fast(List<DateRange>)
  | special(Special)
  | add(Supplement)

pub data Days { weekdays: Weekdays = Weekdays.empty(), dates: List<DateRange> = [] }

// Fails with the first Problem.
pub fn parse(bytes: [u8]) -> List<Section> {
  text = checked_text(bytes)
  var input = Source.new(text), sections = List<Section>()
  input.skip_line_ends()
  while not input.is_at_end() {
    read_statement(edit input, edit sections)
    if not input.is_at_line_end() { fail input.problem("expected the end of the line") }
    input.skip_line_ends()
  }

  sections
}

// An editor may show a control character as a line break, and then a rule that the keeper sees on a
// line of its own would be read as part of a meal or a comment.
fn checked_text(bytes: [u8]) -> Text {
  var text = ""
  for index, raw in (bytes.strip_prefix("\u{feff}") else bytes).split('\n').list() {
    line = index + 1
    decoded = (raw.strip_suffix("\r") else raw).utf8()
      else fail Problem { line, message: "this line isn't UTF-8 text" }
    var previous: Char = '\n'
    for c in decoded.chars {
      if (c.is_unsafe_to_print() and c != '\t') or is_stray_invisible(previous, c) {
        fail Problem {
          line,
          message: "remove the hidden character U+{Int(c).hex(4).upper_ascii()}",
        }
      }

      previous = c
    }

    if index > 0 { text.push('\n') }
    text.add(decoded)
  }

  text
}

// Emoji and scripts such as Persian are spelled with invisible characters. Anywhere else, one could
// be a blank meal, or hide a comment, a keyword or a number from the parser.
fn is_stray_invisible(previous: Char, c: Char) -> Bool {
  unicode.is_default_ignorable(c)
    and (Int(previous) < 0x80 or previous.is_space() or unicode.is_digit(previous))
}

fn read_statement(edit input: Source, edit sections: List<Section>) {
  line = input.line
  word = input.word().lower_ascii()
  rule: Rule = match Keyword.from_name(word) {
    some(:animal) => return sections.push(Section { line, name: read_name(edit input) })
    some(:start) => :start(read_date(edit input))
    some(:end) => :end(read_date(edit input))
    some(:feed) => :standing(none, :feed(read_feed(edit input)))
    some(:on) => read_on_line(edit input)
    some(:fast) => {
      expect_keyword(edit input, "on", "fast on Monday")
      (weekly, dated) = fast_rules(read_fasting_days(edit input))
      if take weekly is some(fast) { add_statement(edit sections, line, fast) }
      if take dated is some(fast) { add_statement(edit sections, line, fast) }
      return
    }
    some(:from) => :standing(read_date(edit input), read_change(edit input))
    some(:add) => read_add(edit input, :daily)
    none if word == "usual" =>
      fail input.problem("`usual` needs a date, as in `from 2027-04-01 usual on Monday`")
    none =>
      fail input.problem("expected `animal`, `start`, `feed`, `add`, `on`, `fast`, `from` or `end`")
  }

  add_statement(edit sections, line, rule)
}

fn add_statement(edit sections: List<Section>, line: Int, take rule: Rule) {
  edit section = sections.last()
    else fail Problem { line, message: "expected an `animal` line before this" }
  section.statements.push(Statement { line, rule })
}

fn read_fasting_days(edit input: Source) -> Days {
  days = read_days(edit input)
  if slips.in_fast(days.weekdays, days.dates) is some(message) { fail input.problem(message) }

  days
}

// Returns a `fast on` line's rule for weekdays and its rule for dates. A line that has both is two
// statements with one line number.
fn fast_rules(take days: Days) -> (Rule?, Rule?) {
  spec weekdays = (old days).weekdays
  spec dates = (old days).dates
  claim if weekdays.is_empty() {
    result.0 is none
  } else {
    result.0 == Rule.standing(none, :fast(weekdays))
  }

  claim if dates.is_empty() { result.1 is none } else { result.1 == Rule.dated_fast(dates) }

  (
    if days.weekdays.is_empty() { none } else { :standing(none, :fast(days.weekdays)) },
    if days.dates.is_empty() { none } else { :dated_fast(take days.dates) },
  )
}

// Reads what follows `on`: a supplement, an exception for weekdays, or a special meal for dates.
fn read_on_line(edit input: Source) -> Rule {
  days = read_days(edit input)
  if days.dates.is_empty() {
    if input.eat_keyword("add") { return read_add(edit input, :weekly(days.weekdays)) }
    expect_feed(edit input, "on Sunday feed ice block")
    return :standing(none, :exception(days.weekdays, read_feed(edit input)))
  }

  if not days.weekdays.is_empty() {
    fail input.problem("put dates and weekdays on separate `on` lines")
  }

  dates = DateSet.of(days.dates)
  if input.eat_keyword("add") { return read_add(edit input, :dated(dates)) }
  expect_feed(edit input, "on 2027-01-20 feed mince")
  :special(Special { dates, menu: read_feed(edit input) })
}

fn expect_feed(edit input: Source, example: Str) {
  if not input.eat_keyword("feed") {
    fail input.problem("expected `feed` or `add`, as in `{example}`")
  }
}

fn read_add(edit input: Source, take when: When) -> Rule {
  :add(Supplement { when, text: read_supplement(edit input) })
}

// Reads what follows `from DATE`.
fn read_change(edit input: Source) -> Effect {
  if input.eat_keyword("feed") { return :feed(read_feed(edit input)) }
  if input.eat_keyword("on") {
    weekdays = read_changed_weekdays(edit input)
    expect_keyword(edit input, "feed", "from 2027-02-01 on Sunday feed ice block")
    return :exception(weekdays, read_feed(edit input))
  }

  if input.eat_keyword("fast") {
    expect_keyword(edit input, "on", "from 2027-02-01 fast on Monday")
    return :fast(read_changed_weekdays(edit input))
  }

  if input.eat_keyword("usual") {
    expect_keyword(edit input, "on", "from 2027-02-01 usual on Monday")
    return :usual(read_changed_weekdays(edit input))
  }

  fail input.problem("expected `feed`, `on`, `fast` or `usual` after the date")
}

fn read_changed_weekdays(edit input: Source) -> Weekdays {
  days = read_days(edit input)
  if not days.dates.is_empty() {
    fail input.problem("after `on`, a change takes only weekdays")
  }

  days.weekdays
}

fn expect_keyword(edit input: Source, keyword: Str, example: Str) {
  if not input.eat_keyword(keyword) {
    fail input.problem("expected `{keyword}`, as in `{example}`")
  }
}

fn read_name(edit input: Source) -> Text {
  name = input.quoted() else read_unquoted_name(edit input)
  if name.is_empty() { fail input.problem("expected the animal's name") }
  if not input.is_at_line_end() { fail input.problem("put the whole name in quotes") }

  name
}

fn read_unquoted_name(edit input: Source) -> Text {
  words = input.words()
  if slips.in_name(words) is some(message) { fail input.problem(message) }

  words.join(" ")
}

fn read_date(edit input: Source) -> Date {
  Date.parse(input.word()) else fail input.problem("expected a real date, such as 2027-01-31")
}

// Reads a list such as "Monday, Wednesday to Friday, 2027-01-12 to 2027-01-14".
fn read_days(edit input: Source) -> Days {
  var days = Days {}
  loop {
    if input.is_at_digit() {
      days.dates.push(read_dates(edit input))
    } else {
      first = read_weekday(edit input)
      last = if input.eat_keyword("to") { read_weekday(edit input) } else { first }
      days.weekdays.add_range(first, last)
    }

    if not input.eat(",") { return days }
  }
}

fn read_dates(edit input: Source) -> DateRange {
  first = read_date(edit input)
  last = if input.eat_keyword("to") { read_date(edit input) } else { first }
  if last < first {
    fail input.problem("{first} to {last} ends before it begins")
  }

  DateRange { first: first.day_number(), last: last.day_number() }
}

fn read_weekday(edit input: Source) -> Weekday {
  Weekday.parse(input.word()) else fail input.problem("expected a weekday, such as Monday or Mon")
}

fn read_feed(edit input: Source) -> Menu {
  menu = read_menu(edit input)
  if input.eat(",") {
    fail input.problem("put a rotation in [ ], or a meal with a comma in quotes")
  }

  menu
}
