// The page that the kitchen works from.
import time { Date }
import unicode
import ./diet { Diet }
import ./supplement { names_date }
import ./weekday { Weekday, calendar_weekday }

// Returns the sheet for one date. Every animal has a row, so that none seems to be forgotten, but
// only a meal has a box to tick.
pub fn kitchen_sheet(diets: [Diet], date: Date) -> Text {
  spec heading = "Kitchen sheet for {calendar_weekday(date).title} {date}"
  spec body = unicode.format_table(diets.map(animal => row(animal, date)), [])
  claim result == "{heading}\n{"=".repeat(heading.size)}\n{body}"

  title = "Kitchen sheet for {weekday_title(date)} {date}"
  rows = diets.map(each => row(each, date))
  "{title}\n{"=".repeat(title.size)}\n{unicode.format_table(rows, [])}"
}

fn weekday_title(date: Date) -> Str { Weekday.on(date.day_number()).title }

// Returns the three cells of an animal's row: its box, its name and what it's served.
pub fn row(animal: Diet, date: Date) -> List<Text> {
  spec added = supplement_notes(animal, date, has_meal: true)
  spec missed = supplement_notes(animal, date, has_meal: false)
  claim result.size == 3 and result[1] == animal.name
  claim match animal.serving_on(date) {
    :not_started => result[0] == "" and result[2] == "(diet starts {animal.start})"
    :ended(last) => result[0] == "" and result[2] == "(diet ended {last})"
    :fast => result[0] == "" and result[2] == "FAST: serve nothing{missed}"
    :special(meal) => result[0] == "[ ]" and result[2] == "{meal}  (special meal){added}"
    :exception(meal) => result[0] == "[ ]"
      and result[2] == "{meal}  ({calendar_weekday(date).title} exception){added}"
    :usual(meal) => result[0] == "[ ]" and result[2] == "{meal}{added}"
  }

  serving = animal.serving_on(date)
  var text: Text = match serving {
    :not_started => "(diet starts {animal.start})"
    :ended(last) => "(diet ended {last})"
    :fast => "FAST: serve nothing"
    :special(meal) => "{meal}  (special meal)"
    :exception(meal) => "{meal}  ({weekday_title(date)} exception)"
    :usual(meal) => meal
  }

  has_meal = serving is :special(_) | :exception(_) | :usual(_)
  if has_meal { text.add(supplement_notes(animal, date, has_meal: true)) }
  if serving is :fast { text.add(supplement_notes(animal, date, has_meal: false)) }
  [if has_meal { "[ ]" } else { "" }, animal.name, text]
}

// Supplements go in the food, so they're given with a meal, and missed on a fast. A plain `add`
// goes with each meal, so a fast doesn't miss it. This is inline so that each kind of row gets a
// loop without the other's branch, which is faster on a long list.
inline fn supplement_notes(animal: Diet, date: Date, has_meal: Bool) -> Text {
  // Each line that names this date shows once, in order.
  claim if has_meal {
    result.bytes == animal.supplements
      .filter(each => names_date(each.when, date))
      .flat_map(each => "  + {each.text}".bytes)
  } else {
    result.bytes
      == animal.supplements
        .filter(each => each.when is not :daily and names_date(each.when, date))
        .flat_map(each => "  (not given: {each.text})".bytes)
  }

  var text = ""
  for supplement in animal.supplements {
    if not supplement.when.has(date) { continue }
    if has_meal {
      text.add("  + {supplement.text}")
    } else if supplement.when is not :daily {
      text.add("  (not given: {supplement.text})")
    }
  }

  text
}
