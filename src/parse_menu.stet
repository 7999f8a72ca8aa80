// Reads what follows `feed`, which is a meal or a rotation in brackets, and what follows `add`.
import ./meal_slips { ScheduleSlip }
import ./menu { Menu }
import ./source { Problem, Source }
import ./syntax { Keyword }

// These are written alike, and differ only in their messages.
type Item = meal | supplement

type OpenRotation { line: Int, entries: List<Menu> = [] }

pub fn read_menu(edit input: Source) -> Menu {
  // The open brackets are in a list and not on the stack, so rotations can nest to any depth.
  var open = List<OpenRotation>()
  loop {
    while input.eat("[") {
      open.push(OpenRotation { line: input.line })
      input.skip_line_ends()
    }

    var entry = Menu.meal(read_item(edit input, :meal, open.last()?.line))
    loop {
      var rotation = open.pop() else return entry
      rotation.entries.push(entry)
      if not read_entry_end(edit input, rotation.line) {
        open.push(rotation)
        break
      }

      entry = :rotation(rotation.entries)
    }
  }
}

// Reads the comma or the bracket after an entry, and returns whether that closed the rotation.
fn read_entry_end(edit input: Source, opened_on: Int) -> Bool {
  line = input.line
  input.skip_line_ends()
  has_comma = input.eat(",")
  input.skip_line_ends()
  if input.eat("]") { return true }
  if input.is_at_end() {
    fail Problem { line: opened_on, message: "this [ isn't closed" }
  }

  if not has_comma {
    fail Problem { line, message: "expected a comma, or a ] for the [ on line {opened_on}" }
  }

  false
}

pub fn read_supplement(edit input: Source) -> Text {
  if input.eat("[") {
    fail input.problem("a supplement is one item, and can't be a rotation")
  }

  text = read_item(edit input, :supplement, none)
  if input.eat(",") {
    fail input.problem("put each supplement on its own line, or one with a comma in quotes")
  }

  text
}

fn read_item(edit input: Source, item: Item, opened_on: Int?) -> Text {
  if input.quoted() is some(text) { return text }
  begins_line = input.is_at_line_start()
  words = input.words()
  [first, ..] = words else fail input.problem("expected a {item.name}")
  if first.starts_with("#") { fail input.problem(unspaced_comment_message(item)) }

  // A rule that strayed into a rotation mustn't be taken for a meal.
  if Keyword.from_name(first.lower_ascii()) is some(keyword) and keyword.is_reserved {
    var message = schedule_message(item, words.first_items(2))
      else "a {item.name} that begins with `{keyword.name}` needs quotes"
    if opened_on is some(line) {
      message += ", and a rule can't be inside the [ on line {line}"
    }

    fail input.problem(message)
  }

  // Nor must a supplement, though a meal may begin with `add` later in a line.
  if opened_on is not none and begins_line and first.equals_no_case_ascii("add") {
    fail input.problem(
      "a supplement goes outside the brackets, and quotes keep this text as a meal"
    )
  }

  // This slip comes first, since a comment's words may look like the others.
  if meal_slips.has_comment(words) { fail input.problem(unspaced_comment_message(item)) }
  if schedule_message(item, words) is some(message) { fail input.problem(message) }
  if meal_slips.open_mark(words) is some(mark) {
    fail input.problem("a {mark} is left open: put the whole {item.name} in straight double quotes")
  }

  words.join(" ")
}

fn unspaced_comment_message(item: Item) -> Text {
  "put a space after # for a comment, or put the {item.name} in quotes"
}

fn schedule_message(item: Item, words: [Text]) -> Text? {
  slip = try meal_slips.first_schedule(words)
  "a schedule is written as {right_form(item, slip)}, and quotes keep this text as a {item.name}"
}

// A supplement has no `from` or `end`, so it's shown a range of dates.
table right_form(item: Item, slip: ScheduleSlip) -> Text {
  :meal       | :on_weekday    => "`on Sunday feed ...`"
  :meal       | :on_date(date) => "`on {date} feed ...`"
  :meal       | :from(date)    => "`from {date} feed ...`"
  :meal       | :end(date)     => "`end {date}` on a line of its own"
  :supplement | :on_weekday    => "`on Sunday add ...`"
  :supplement | :on_date(date) => "`on Sunday add ...` or `on {date} add ...`"
  :supplement | :from(date)    => "`on Sunday add ...` or `on {date} to DATE add ...`"
  :supplement | :end(date)     => "`on Sunday add ...` or `on DATE to {date} add ...`"
}
