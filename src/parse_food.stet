// Reads what follows `feed`, which is a meal or a rotation in brackets, and what follows `add`.
import ./menu { Menu }
import ./slips { Item, Position }
import ./source { Problem, Source }

type OpenRotation { line: Int, entries: List<Menu> = [] }

pub fn read_menu(edit input: Source) -> Menu {
  // The open brackets are in a list and not on the stack, so rotations can nest to any depth.
  var open = List<OpenRotation>()
  loop {
    while input.eat("[") {
      open.push(OpenRotation { line: input.line })
      input.skip_line_ends()
    }

    var entry = Menu.meal(read_item(edit input, :meal, open.last()?.line))
    loop {
      var rotation = open.pop() else return entry
      rotation.entries.push(entry)
      if not read_entry_end(edit input, rotation.line) {
        open.push(rotation)
        break
      }

      entry = :rotation(rotation.entries)
    }
  }
}

// Reads the comma or the bracket after an entry, and returns whether that closed the rotation.
fn read_entry_end(edit input: Source, opened_on: Int) -> Bool {
  line = input.line
  input.skip_line_ends()
  has_comma = input.eat(",")
  input.skip_line_ends()
  if input.eat("]") { return true }
  if input.is_at_end() {
    fail Problem { line: opened_on, message: "this [ isn't closed" }
  }

  if not has_comma {
    fail Problem { line, message: "expected a comma, or a ] for the [ on line {opened_on}" }
  }

  false
}

pub fn read_supplement(edit input: Source) -> Text {
  if input.eat("[") {
    fail input.problem("a supplement is one item, and can't be a rotation")
  }

  text = read_item(edit input, :supplement, none)
  if input.eat(",") {
    fail input.problem("put each supplement on its own line, or one with a comma in quotes")
  }

  text
}

// Text in quotes is taken as it's written, so only bare words are checked for slips.
fn read_item(edit input: Source, item: Item, rotation_line: Int?) -> Text {
  if input.quoted() is some(text) { return text }
  position = Position { rotation_line, begins_line: input.is_at_line_start() }
  words = input.words()
  if words.is_empty() { fail input.problem("expected a {item.name}") }
  if slips.in_item(item, words, position) is some(message) { fail input.problem(message) }

  words.join(" ")
}
