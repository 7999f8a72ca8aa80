// The page that the kitchen works from.
import time { Date }
import unicode
import ./diet { Diet }
import ./weekday { Weekday }

// Returns the sheet for one date. Every animal has a row, so that none seems to be forgotten, but
// only a meal has a box to tick.
pub fn kitchen_sheet(diets: [Diet], date: Date) -> Text {
  title = "Kitchen sheet for {weekday_title(date)} {date}"
  rows = diets.map(each => row(each, date))
  "{title}\n{"=".repeat(title.size)}\n{unicode.format_table(rows, [])}"
}

fn weekday_title(date: Date) -> Str { Weekday.on(date.day_number()).title }

fn row(animal: Diet, date: Date) -> List<Text> {
  match animal.serving_on(date) {
    :not_started => ["", animal.name, "(diet starts {animal.start})"]
    :fast => ["", animal.name, "FAST: serve nothing"]
    :exception(meal) => ["[ ]", animal.name, "{meal}  ({weekday_title(date)} exception)"]
    :usual(meal) => ["[ ]", animal.name, meal]
  }
}
