// Writes statements in the ways that README.md allows, and expects the parser to give them back.
// The proofs begin at what the parser returns, so they can't see a statement that it gets wrong.
import time { Date }
import ./date_set { DateRange, DateSet }
import ./diet { Special }
import ./menu { Menu }
import ./model { Length, Offset, Shape, date_at }
import ./schedule { Effect }
import ./source { Problem }
import ./supplement { Supplement, When }
import ./syntax { Days, Rule, Section, Statement }
import ./weekday { Weekday, Weekdays }

type Line =
  | animal
  | start(Offset)
  | end(Offset)
  | feed(Shape)
  | exception(Span, Spans, Shape)
  | fast(Day, MoreDays)
  | special(Offset, Length, MoreDates, Shape)
  | change(Offset, Change)
  | add(Given)

type Change = feed(Shape) | exception(Span, Spans, Shape) | fast(Span, Spans) | usual(Span, Spans)
type Given = daily | weekly(Span, Spans) | dated(Offset, Length, MoreDates)
type Span = one(Weekday) | range(Weekday, Weekday)
type Spans = List<Span> where it.size <= 2
type Day = weekly(Span) | dated(Offset, Length)
type MoreDates = List<(Offset, Length)> where it.size <= 3
type MoreDays = List<Day> where it.size <= 3

table Gap  | text: Str {
  newline  | "\n"
  windows  | "\r\n"
  blank    | "\n\n\t"
  comment  | "  # fast on Mon, [\n  "
  disabled | "\n# feed \"hay\n"
}

data Style { gap: Gap, is_terse: Bool, is_quoted: Bool, spans_lines: Bool }

// Each method writes something, and returns what it should be read as.
type Writer { text: Text = "", style: Style }

fn Writer.line(self) -> Int { @text.count("\n") + 1 }

fn Writer.word(edit self, word: Str) {
  @text += if @style.is_terse { "{word.upper_ascii()} " } else { "{word} " }
}

// Each name and meal is different, so that one in the wrong place shows.
fn Writer.label(edit self) -> Text {
  label = if @style.is_quoted { "fast, [{@text.size}] # é" } else { "{@text.size} g pellet #5" }
  @text += if @style.is_quoted { "\"{label}\"" } else { label }
  label
}

fn Writer.date(edit self, offset: Int) -> Date {
  @word("{date_at(offset)}")
  date_at(offset)
}

fn Writer.menu(edit self, shape: Shape) -> Menu {
  :rotation(first, rest) = shape else return :meal(@label())
  gap = if @style.spans_lines { @style.gap.text } else { " " }
  @text += "[{gap}"
  var entries: List<Menu> = [@menu(first)]
  for entry in rest {
    @text += ",{gap}"
    entries.push(@menu(entry))
  }

  @text += if @style.spans_lines { ",{gap}]" } else { "]" }
  :rotation(entries)
}

fn Writer.weekday(edit self, weekday: Weekday) -> Weekday {
  @word(if @style.is_terse { weekday.title[..3] } else { weekday.title })
  weekday
}

fn Writer.days(edit self, days: [Day]) -> Days {
  var weekdays = Weekdays.empty(), dates = List<DateRange>()
  for index, day in days {
    if index > 0 { @text += ", " }
    match day {
      :weekly(:one(weekday)) => weekdays.add(@weekday(weekday))
      :weekly(:range(first, last)) => {
        var next = @weekday(first)
        @word("to")
        weekdays.add(@weekday(last))
        while next != last {
          weekdays.add(next)
          next = Weekday.all[(Int(next) + 1) % 7]
        }
      }
      :dated(offset, length) => {
        first = @date(offset)
        if length > 0 { @word("to") }
        last = if length > 0 { @date(offset + length) } else { first }
        dates.push(DateRange { first: first.day_number(), last: last.day_number() })
      }
    }
  }

  Days { weekdays, dates }
}

fn Writer.on_weekdays(edit self, first: Span, rest: [Span]) -> Weekdays {
  @word("on")
  @days([Day.weekly(first)] + rest.map(span => Day.weekly(span))).weekdays
}

fn Writer.on_dates(edit self, first: (Offset, Length), rest: [(Offset, Length)]) -> DateSet {
  @word("on")
  DateSet.of(@days(([first] + rest).map(each => Day.dated(each.0, each.1))).dates)
}

fn Writer.fasts(edit self, list: [Day]) -> List<Rule> {
  days = @days(list)
  var rules = List<Rule>()
  if list.any(day => day is :weekly(_)) { rules.push(:standing(none, :fast(days.weekdays))) }
  if list.any(day => day is :dated(_, _)) { rules.push(:dated_fast(days.dates)) }
  rules
}

fn Writer.change(edit self, change: Change) -> Effect {
  match change {
    :feed(shape) => {
      @word("feed")
      :feed(@menu(shape))
    }
    :exception(first, rest, shape) => {
      weekdays = @on_weekdays(first, rest)
      @word("feed")
      :exception(weekdays, @menu(shape))
    }
    :fast(first, rest) => {
      @word("fast")
      :fast(@on_weekdays(first, rest))
    }
    :usual(first, rest) => {
      @word("usual")
      :usual(@on_weekdays(first, rest))
    }
  }
}

// Returns no rules for an `animal` line, and leaves its name to the caller.
fn Writer.rules(edit self, line: Line) -> List<Rule> {
  match line {
    :animal => {
      @word("animal")
      []
    }
    :start(offset) => {
      @word("start")
      [:start(@date(offset))]
    }
    :end(offset) => {
      @word("end")
      [:end(@date(offset))]
    }
    :feed(shape) => [:standing(none, @change(:feed(shape)))]
    :exception(first, rest, shape) => [:standing(none, @change(:exception(first, rest, shape)))]
    :fast(first, rest) => {
      @word("fast on")
      @fasts([first] + rest)
    }
    :special(offset, length, rest, shape) => {
      dates = @on_dates((offset, length), rest)
      @word("feed")
      [:special(Special { dates, menu: @menu(shape) })]
    }
    :change(offset, change) => {
      @word("from")
      [:standing(@date(offset), @change(change))]
    }
    :add(given) => {
      when: When = match given {
        :daily => :daily
        :weekly(first, rest) => :weekly(@on_weekdays(first, rest))
        :dated(offset, length, rest) => :dated(@on_dates((offset, length), rest))
      }

      @word("add")
      [:add(Supplement { when, text: @label() })]
    }
  }
}

// The dates that a reader could take one of the line's weekdays to belong to.
fn unclear_dates(rules: [Rule]) -> List<Date> {
  [:standing(_, :fast(weekdays)), :dated_fast(dates)] = rules else return []
  dates
    .map(range => Date.from_day_number(range.first))
    .filter(date => weekdays.has(Weekday.all[date.weekday() - 1]))
}

fn Writer.problem(self) -> Problem? {
  _ = syntax.parse(@text) catch problem { return problem }
  none
}

fn Writer.expect_rejected_for(self, date: Date) {
  message = "a date is written without its weekday, as in `fast on {date}`, "
    + "and a weekly fast goes on its own line"
  expect @problem() == Problem { line: @line(), message }
}

test "each statement is read as written, for its own animal and with its own line" (
  style: Style,
  lines: List<(Line, Style)>,
) {
  var writer = Writer { style }, sections = List<Section>()
  for (written, line_style) in [(Line.animal, style)] + lines {
    writer.style = line_style
    writer.text += line_style.gap.text
    line = writer.line()
    line_start = writer.text.size
    rules = writer.rules(written)
    if written is :animal {
      sections.push(Section { line, name: writer.label() })
    } else if unclear_dates(rules) is [date, ..] {
      writer.expect_rejected_for(date)
      writer.text.truncate(line_start)  // This lets the other lines be read.
    } else {
      for rule in rules {
        sections[sections.size - 1].statements.push(Statement { line, rule })
      }
    }
  }

  expect syntax.parse(writer.text) == sections
}

test "a fast is rejected just when it names a date and that date's weekday" (
  style: Style,
  first: Day,
  rest: List<Day>,
) {
  var writer = Writer { text: "animal Pip\nfast on ", style }
  rules = writer.fasts([first] + rest)
  match unclear_dates(rules).first() {
    some(date) => writer.expect_rejected_for(date)
    none => expect syntax.parse(writer.text)[0].statements.map(each => each.rule) == rules
  }
}

test "no statement that strays onto a line inside a rotation is served as a meal" (
  style: Style,
  earlier: Shape?,
  stray: Line,
) {
  var writer = Writer { text: "animal Pip\nfeed [", style }
  if earlier is some(shape) {
    _ = writer.menu(shape)
    writer.text += ","
  }

  writer.text += style.gap.text
  line = writer.line()
  if writer.rules(stray).is_empty() { _ = writer.label() }
  writer.text += "\n]"
  expect writer.problem()?.line == line
}
