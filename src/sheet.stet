// The page that the kitchen works from.
import time { Date }
import unicode
import ./diet { Diet }
import ./weekday { Weekday }

// Returns the sheet for one date. Every animal has a row, so that none seems to be forgotten, but
// only a meal has a box to tick.
pub fn kitchen_sheet(diets: [Diet], date: Date) -> Text {
  title = "Kitchen sheet for {Weekday.on(date.day_number()).title} {date}"
  rows = diets.map(each => row(each, date))
  "{title}\n{"=".repeat(title.size)}\n{unicode.format_table(rows, [])}"
}

fn row(animal: Diet, date: Date) -> List<Text> {
  match animal.serving_on(date) {
    :not_started => ["", animal.name, "(diet starts {animal.start})"]
    :usual(meal) => ["[ ]", animal.name, meal]
  }
}
