// Keepers type and paste all kinds of text. The proofs take names and meals as the parser gives
// them, so these tests check that what a keeper sees in the file is what the kitchen gets.
import time { Date }
import ./diet_file
import ./sheet

const monday = Date { year: 2027, month: 1, day: 4 }

// Returns the rows of the first `days` sheets, or none if the file is rejected.
fn rows(file: Str, days: Int) -> List<Text>? {
  diets = diet_file.read_diets(file) catch _ { return none }
  var found = List<Text>()
  for day in monday.day_number()..monday.day_number() + days {
    page = sheet.kitchen_sheet(diets, Date.from_day_number(day))
    for row in page.lines()[2..] { found.push(row) }
  }

  found
}

test "a character in quotes is printed as it looks, unless it can't be" {
  for code in 0..0x20000 {
    c = Char.of(u32(code)) else continue
    shown = if c == '\t' { ' ' } else { c }
    found = rows("animal \"é{c}é\"\nstart {monday}\nfeed \"à{c}à\"", 1)
    if shown.is_unsafe_to_print() or c == '"' {
      expect found is none
    } else {
      expect found == some(["[ ]  é{shown}é  à{shown}à"])
    }
  }
}
