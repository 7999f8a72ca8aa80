// Reads what follows `feed`: a meal, or a rotation in brackets.
import ./meal_slips
import ./menu { Menu }
import ./source { Problem, Source }
import ./syntax { Keyword }

const unspaced_comment_message = "put a space after # for a comment, or put the meal in quotes"

type OpenRotation { line: Int, entries: List<Menu> = [] }

pub fn read_menu(edit input: Source) -> Menu {
  // The open brackets are in a list and not on the stack, so rotations can nest to any depth.
  var open = List<OpenRotation>()
  loop {
    while input.eat("[") {
      open.push(OpenRotation { line: input.line })
      input.skip_line_ends()
    }

    var entry = Menu.meal(read_meal(edit input, open.last()?.line))
    loop {
      var rotation = open.pop() else return entry
      rotation.entries.push(entry)
      if not read_entry_end(edit input, rotation.line) {
        open.push(rotation)
        break
      }

      entry = :rotation(rotation.entries)
    }
  }
}

// Reads the comma or the bracket after an entry, and returns whether that closed the rotation.
fn read_entry_end(edit input: Source, opened_on: Int) -> Bool {
  line = input.line
  input.skip_line_ends()
  has_comma = input.eat(",")
  input.skip_line_ends()
  if input.eat("]") { return true }
  if input.is_at_end() {
    fail Problem { line: opened_on, message: "this [ isn't closed" }
  }

  if not has_comma {
    fail Problem { line, message: "expected a comma, or a ] for the [ on line {opened_on}" }
  }

  false
}

fn read_meal(edit input: Source, opened_on: Int?) -> Text {
  if input.quoted() is some(meal) { return meal }
  words = input.words()
  [first, ..] = words else fail input.problem("expected a meal")
  if first.starts_with("#") { fail input.problem(unspaced_comment_message) }

  // A rule that strayed into a rotation mustn't be taken for a meal.
  if Keyword.from_name(first.lower_ascii()) is some(keyword) and keyword.is_reserved {
    var message = schedule_message(words.first_items(2))
      else "a meal that begins with `{keyword.name}` needs quotes"
    if opened_on is some(line) {
      message += ", and a rule can't be inside the [ on line {line}"
    }

    fail input.problem(message)
  }

  // This slip comes first, since a comment's words may look like the others.
  if meal_slips.has_comment(words) { fail input.problem(unspaced_comment_message) }
  if schedule_message(words) is some(message) { fail input.problem(message) }
  if meal_slips.open_mark(words) is some(mark) {
    fail input.problem("a {mark} is left open: put the whole meal in straight double quotes")
  }

  words.join(" ")
}

fn schedule_message(words: [Text]) -> Text? {
  form = try meal_slips.schedule_form(words)
  "a schedule is written as {form}, and quotes keep this text as a meal"
}
