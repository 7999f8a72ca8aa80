// A plain model of SPEC.md, which uses none of the program's code. Like a keeper, it keeps a
// bookmark in each rotation, and goes through the calendar a day at a time.
import time { Date }

// The shape of a menu. Each meal gets its own name, so that a skipped one shows.
pub type Shape = meal | rotation(Shape, Shapes)
pub type Shapes = List<Shape> where it.size <= 3

pub type Offset = Int where 0 <= it <= 40
pub type Length = Int where 0 <= it <= 4
pub type WeekdayIndex = Int where 0 <= it <= 6
pub type Choice = usual | first_exception | second_exception | fast

pub data Plan {
  start: Offset,
  end: Offset?,  // This is from the diet's start.
  usual: Shape,
  first_exception: Shape,
  second_exception: Shape,
  choices: List<(WeekdayIndex, Choice)>,  // The last choice for a weekday counts.
  fasts: Fasts,
}

pub type Fasts = List<(Offset, Length)> where it.size <= 4  // Each offset is from the diet's start.

pub const weekday_names: [Str; 7] = [
  "Monday", "Tuesday", "Wednesday", "Thursday", "Friday", "Saturday", "Sunday",
]

// The dates include a new year and a leap day.
pub fn date_at(offset: Int) -> Date {
  Date { year: 2027, month: 12, day: 20 }.plus_days(offset) else panic("the offset is small")
}

// A meal has no entries.
type Bookmarked { name: Text, entries: List<Bookmarked>, next: Int = 0 }

fn bookmarked(shape: Shape, name: Str) -> Bookmarked {
  var entries = List<Bookmarked>()
  if shape is :rotation(first, rest) {
    entries.push(bookmarked(first, "{name}.0"))
    for index, entry in rest { entries.push(bookmarked(entry, "{name}.{index + 1}")) }
  }

  Bookmarked { name, entries }
}

fn Bookmarked.serve(edit self) -> Text {
  if @entries.is_empty() { return @name }
  at = @next
  @next = if at + 1 == @entries.size { 0 } else { at + 1 }
  @entries[at].serve()
}

fn Bookmarked.written(self) -> Text {
  if @entries.is_empty() { @name } else { "[{@entries.map(entry => entry.written()).join(", ")}]" }
}

fn Plan.choice_on(self, weekday: Int) -> Choice {
  @choices.last_where(choice => choice.0 == weekday)?.1 else :usual
}

fn Plan.weekdays_for(self, choice: Choice) -> Text {
  var names = List<Str>()
  for weekday, name in weekday_names {
    if @choice_on(weekday) == choice { names.push(name) }
  }

  names.join(", ")
}

// Returns a diet file for an animal called Pip.
pub fn Plan.file(self) -> Text {
  var text = "animal Pip\nstart {date_at(@start)}\nfeed {bookmarked(@usual, "usual").written()}\n"
  first = @weekdays_for(:first_exception)
  second = @weekdays_for(:second_exception)
  fasting = @weekdays_for(:fast)
  if first != "" {
    text += "on {first} feed {bookmarked(@first_exception, "first").written()}\n"
  }

  if fasting != "" { text += "fast on {fasting}\n" }
  if second != "" {
    text += "on {second} feed {bookmarked(@second_exception, "second").written()}\n"
  }

  if @end is some(end) { text += "end {date_at(@start + end)}\n" }
  for (offset, length) in @fasts {
    text += "fast on {date_at(@start + offset)} to {date_at(@start + offset + length)}\n"
  }

  text
}

// Returns the sheet for each offset from 0 to `last`.
pub fn Plan.sheets(self, last: Int) -> List<Text> {
  var usual = bookmarked(@usual, "usual")
  var first = bookmarked(@first_exception, "first")
  var second = bookmarked(@second_exception, "second")
  var sheets = List<Text>()
  for offset in 0..=last {
    weekday = date_at(offset).weekday() - 1
    name = weekday_names[weekday]
    is_fast = @fasts.any(fast => fast.0 <= offset - @start <= fast.0 + fast.1)
    row = if offset < @start {
      "  Pip  (diet starts {date_at(@start)})"
    } else if @end is some(end) and offset > @start + end {
      "  Pip  (diet ended {date_at(@start + end)})"
    } else {
      match if is_fast { Choice.fast } else { @choice_on(weekday) } {
        :fast => "  Pip  FAST: serve nothing"
        :first_exception => "[ ]  Pip  {first.serve()}  ({name} exception)"
        :second_exception => "[ ]  Pip  {second.serve()}  ({name} exception)"
        :usual => "[ ]  Pip  {usual.serve()}"
      }
    }

    title = "Kitchen sheet for {name} {date_at(offset)}"
    sheets.push("{title}\n{"=".repeat(title.size)}\n{row}\n")
  }

  sheets
}
