// A plain model of SPEC.md, which uses none of the program's code. Like a keeper, it keeps a
// bookmark in each rotation, and goes through the calendar a day at a time.
import time { Date }

// The shape of a menu. Each meal gets its own name, so that a skipped one shows.
pub type Shape = meal | rotation(Shape, Shapes)
pub type Shapes = List<Shape> where it.size <= 3

pub type Offset = Int where 0 <= it <= 40
pub type LastOffset = Int where 0 <= it <= 120
pub type Length = Int where 0 <= it <= 4
pub type WeekdayIndex = Int where 0 <= it <= 6
pub type Choice = usual | first_exception | second_exception | fast

pub data Plan {
  start: Offset,
  end: LastOffset?,  // This is from the diet's start.
  usual: Shape,
  first_exception: Shape,
  second_exception: Shape,
  choices: List<(WeekdayIndex, Choice)>,  // The last choice for a weekday counts.
  fasts: Ranges,
  changes: Changes,
  specials: Specials,
  supplements: Supplements,
  is_upside_down: Bool,  // Whether the lines are written last to first.
}

// A change's days are a weekday, and that many after it.
pub type Change =
  | feed(Shape)
  | exception(WeekdayIndex, Length, Shape)
  | fast(WeekdayIndex, Length)
  | usual(WeekdayIndex, Length)

pub data Special { first: (Offset, Length), rest: Ranges, shape: Shape }
pub type Specials = List<Special> where it.size <= 4
pub type Changes = List<(Offset, Change)> where it.size <= 10

// The weekdays or dates of one line may overlap.
pub type Given = daily | weekly(WeekdayIndex, Length, WeekdayIndex) | dated(Offset, Length, Ranges)
pub type Supplements = List<Given> where it.size <= 5

// Each offset is from the diet's start.
pub type Ranges = List<(Offset, Length)> where it.size <= 4

pub const weekday_names: [Str; 7] = [
  "Monday", "Tuesday", "Wednesday", "Thursday", "Friday", "Saturday", "Sunday",
]

// The dates include a new year and a leap day.
pub fn date_at(offset: Int) -> Date {
  Date { year: 2027, month: 12, day: 20 }.plus_days(offset) else panic("the offset is small")
}

// A meal has no entries.
type Bookmarked { name: Text, entries: List<Bookmarked>, next: Int = 0 }

fn bookmarked(shape: Shape, name: Str) -> Bookmarked {
  var entries = List<Bookmarked>()
  if shape is :rotation(first, rest) {
    entries.push(bookmarked(first, "{name}.0"))
    for index, entry in rest { entries.push(bookmarked(entry, "{name}.{index + 1}")) }
  }

  Bookmarked { name, entries }
}

fn Bookmarked.serve(edit self) -> Text {
  if @entries.is_empty() { return @name }
  at = @next
  @next = if at + 1 == @entries.size { 0 } else { at + 1 }
  @entries[at].serve()
}

fn Bookmarked.written(self) -> Text {
  if @entries.is_empty() { @name } else { "[{@entries.map(entry => entry.written()).join(", ")}]" }
}

fn Plan.choice_on(self, weekday: Int) -> Choice {
  @choices.last_where(choice => choice.0 == weekday)?.1 else :usual
}

fn Plan.weekdays_for(self, choice: Choice) -> Text {
  var names = List<Str>()
  for weekday, name in weekday_names {
    if @choice_on(weekday) == choice { names.push(name) }
  }

  names.join(", ")
}

const usual_menu = 7  // This is numbered after the weekdays, since a change can name either.

fn Change.named(self) -> List<Int> {
  match self {
    :feed(_) => [usual_menu]
    :exception(first, more, _) | :fast(first, more) | :usual(first, more) =>
      List.filled_by(more + 1, step => (first + step) % 7)
  }
}

// Leaves out each change that would be rejected.
fn Plan.kept_changes(self) -> List<(Offset, Change)> {
  var kept = List<(Offset, Change)>(), named = List<(Int, Int)>()
  for (offset, change) in @changes {
    if change.named().any(subject => named.has((offset, subject))) { continue }
    for subject in change.named() { named.push((offset, subject)) }
    kept.push((offset, change))
  }

  kept
}

fn Change.written(self, name: Str) -> Text {
  days = @named().filter_map(subject => weekday_names.get(subject).map(day => "{day}")).join(", ")
  match self {
    :feed(shape) => "feed {bookmarked(shape, name).written()}"
    :exception(_, _, shape) => "on {days} feed {bookmarked(shape, name).written()}"
    :fast(_, _) => "fast on {days}"
    :usual(_, _) => "usual on {days}"
  }
}

fn Special.ranges(self) -> List<(Offset, Length)> { [@first] + @rest }

fn Special.has(self, offset: Int) -> Bool {
  @ranges().any(((first, length)) => first <= offset <= first + length)
}

// Leaves out each line that would be rejected.
fn Plan.kept_specials(self) -> List<Special> {
  var kept = List<Special>()
  for special in @specials {
    days = List.filled_by(45, offset => offset).filter(offset => special.has(offset))
    if not kept.any(earlier => days.any(day => earlier.has(day))) { kept.push(special) }
  }

  kept
}

// Every third line reads the same.
fn supplement_name(index: Int) -> Text { "vitamin{index % 3}" }

// Returns what comes before `add`.
fn Given.written(self, start: Int) -> Text {
  match self {
    :daily => ""
    :weekly(first, more, other) =>
      "on {weekday_names[first]} to {weekday_names[(first + more) % 7]}, {weekday_names[other]} "
    :dated(first, more, rest) => {
      dates = ([(first, more)] + rest).map(
        ((offset, length)) => "{date_at(start + offset)} to {date_at(start + offset + length)}"
      )
      "on {dates.join(", ")} "
    }
  }
}

fn Given.has(self, offset: Int, weekday: Int) -> Bool {
  match self {
    :daily => true
    :weekly(first, more, other) => (weekday + 7 - first) % 7 <= more or weekday == other
    :dated(first, more, rest) =>
      ([(first, more)] + rest).any(((from, length)) => from <= offset <= from + length)
  }
}

// Returns a diet file for an animal called Pip.
pub fn Plan.file(self) -> Text {
  var lines: List<Text> = [
    "start {date_at(@start)}",
    "feed {bookmarked(@usual, "usual").written()}",
  ]
  first = @weekdays_for(:first_exception)
  second = @weekdays_for(:second_exception)
  fasting = @weekdays_for(:fast)
  if first != "" {
    lines.push("on {first} feed {bookmarked(@first_exception, "first").written()}")
  }

  if fasting != "" { lines.push("fast on {fasting}") }
  if second != "" {
    lines.push("on {second} feed {bookmarked(@second_exception, "second").written()}")
  }

  if @end is some(end) { lines.push("end {date_at(@start + end)}") }
  for (offset, length) in @fasts {
    lines.push("fast on {date_at(@start + offset)} to {date_at(@start + offset + length)}")
  }

  for index, (offset, change) in @kept_changes() {
    lines.push("from {date_at(@start + offset)} {change.written("change{index}")}")
  }

  for index, special in @kept_specials() {
    dates = special.ranges().map(
      ((offset, length)) => "{date_at(@start + offset)} to {date_at(@start + offset + length)}"
    )
    lines.push("on {dates.join(", ")} feed {bookmarked(special.shape, "special{index}").written()}")
  }

  for index, given in @supplements {
    lines.push("{given.written(@start)}add {supplement_name(index)}")
  }

  if @is_upside_down { lines.reverse() }
  "animal Pip\n{lines.join("\n")}\n"
}

// What's pinned up for each weekday. An exception is a position in the kitchen's list of them.
type Card = usual | fast | exception(Int)
type Kitchen { usual: Bookmarked, exceptions: List<Bookmarked>, cards: List<Card> }

fn Kitchen.apply(edit self, change: Change, name: Str) {
  card: Card = match change {
    :feed(shape) => {
      @usual = bookmarked(shape, name)
      return
    }
    :exception(_, _, shape) => {
      @exceptions.push(bookmarked(shape, name))
      :exception(@exceptions.size - 1)
    }
    :fast(_, _) => :fast
    :usual(_, _) => :usual
  }

  for weekday in change.named() { @cards[weekday] = card }
}

// Returns the sheet for each offset from 0 to `last`.
pub fn Plan.sheets(self, last: Int) -> List<Text> {
  var kitchen = Kitchen {
    usual: bookmarked(@usual, "usual"),
    exceptions: [bookmarked(@first_exception, "first"), bookmarked(@second_exception, "second")],
    cards: List.filled_by(7, weekday => match @choice_on(weekday) {
      :usual => Card.usual
      :fast => Card.fast
      :first_exception => Card.exception(0)
      :second_exception => Card.exception(1)
    }),
  }

  changes = @kept_changes()
  specials = @kept_specials()
  var special_menus =
    List.filled_by(specials.size, index => bookmarked(specials[index].shape, "special{index}"))
  var sheets = List<Text>()
  for offset in 0..=last {
    for index, (from, change) in changes {
      if @start + from == offset { kitchen.apply(change, "change{index}") }
    }

    weekday = date_at(offset).weekday() - 1
    name = weekday_names[weekday]
    is_fast = @fasts.any(fast => fast.0 <= offset - @start <= fast.0 + fast.1)
    row = if offset < @start {
      "  Pip  (diet starts {date_at(@start)})"
    } else if @end is some(end) and offset > @start + end {
      "  Pip  (diet ended {date_at(@start + end)})"
    } else if not is_fast and specials.find_where(each => each.has(offset - @start)) is some(at) {
      "[ ]  Pip  {special_menus[at].serve()}  (special meal)"
    } else {
      match if is_fast { Card.fast } else { kitchen.cards[weekday] } {
        :fast => "  Pip  FAST: serve nothing"
        :exception(at) => "[ ]  Pip  {kitchen.exceptions[at].serve()}  ({name} exception)"
        :usual => "[ ]  Pip  {kitchen.usual.serve()}"
      }
    }

    var added = List<Text>()
    for index, given in @supplements {
      if not given.has(offset - @start, weekday) { continue }
      if row.starts_with("[ ]") { added.push("  + {supplement_name(index)}") }
      if row.contains("FAST") and given.written(@start).starts_with("on ") {
        added.push("  (not given: {supplement_name(index)})")
      }
    }

    if @is_upside_down { added.reverse() }
    title = "Kitchen sheet for {name} {date_at(offset)}"
    sheets.push("{title}\n{"=".repeat(title.size)}\n{row}{added.join("")}\n")
  }

  sheets
}
