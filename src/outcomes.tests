// Helpers that read a file and print its sheets without main, which is quick enough for tests that
// try thousands of files.
import time { Date }
import ./diet_file
import ./sheet

const monday = Date { year: 2027, month: 1, day: 4 }

// The sheets' rows or the file's problems, with one on each line.
pub type Outcome = printed(Text) | rejected(Text)

// Returns a diet that starts on Monday 2027-01-04. `lines` begin at its line 3.
pub fn diet_with(lines: Str, name: Str = "Pip") -> Text { "animal {name}\nstart {monday}\n{lines}" }

// Returns what a file gives for this many days from that Monday.
pub fn outcome(file: Str, days: Int = 1) -> Outcome {
  diets = diet_file.read_diets(file) catch rejected {
    return :rejected(rejected.problems.map(each => "{each.line}: {each.message}").join("\n"))
  }

  var rows = List<Text>()
  for day in monday.day_number()..monday.day_number() + days {
    page = sheet.kitchen_sheet(diets, Date.from_day_number(day))
    for row in page.lines()[2..] { rows.push(row) }
  }

  :printed(rows.join("\n"))
}
