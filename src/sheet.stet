// The page that the kitchen works from.
import time { Date }
import unicode
import ./date_set { includes }
import ./diet { Diet }
import ./diet_file { has_fast_dated, is_diet_of, standing_rule_in, supplement_in }
import ./past { differ_only_after }
import ./schedule { Subject, names }
import ./supplement { names_date }
import ./syntax { Section }
import ./validity { has_line_about }
import ./weekday { Weekday, calendar_weekday }

// Returns the sheet for one date. Every animal has a row, so that none seems to be forgotten, but
// only a meal has a box to tick.
pub fn kitchen_sheet(diets: [Diet], date: Date) -> Text {
  spec heading = "Kitchen sheet for {calendar_weekday(date).title} {date}"
  spec body = unicode.format_table(diets.map(animal => row(animal, date)), [])
  claim result == "{heading}\n{"=".repeat(heading.size)}\n{body}"

  title = "Kitchen sheet for {weekday_title(date)} {date}"
  rows = diets.map(each => row(each, date))
  "{title}\n{"=".repeat(title.size)}\n{unicode.format_table(rows, [])}"
}

fn weekday_title(date: Date) -> Str { Weekday.on(date.day_number()).title }

fn row(animal: Diet, date: Date) -> List<Text> {
  spec added = supplement_notes(animal, date, has_meal: true)
  spec missed = supplement_notes(animal, date, has_meal: false)
  claim result.size == 3 and result[1] == animal.name
  claim match animal.serving_on(date) {
    :not_started => result[0] == "" and result[2] == "(diet starts {animal.start})"
    :ended(last) => result[0] == "" and result[2] == "(diet ended {last})"
    :fast => result[0] == "" and result[2] == "FAST: serve nothing{missed}"
    :special(meal) => result[0] == "[ ]" and result[2] == "{meal}  (special meal){added}"
    :exception(meal) => result[0] == "[ ]"
      and result[2] == "{meal}  ({calendar_weekday(date).title} exception){added}"
    :usual(meal) => result[0] == "[ ]" and result[2] == "{meal}{added}"
  }

  serving = animal.serving_on(date)
  var text: Text = match serving {
    :not_started => "(diet starts {animal.start})"
    :ended(last) => "(diet ended {last})"
    :fast => "FAST: serve nothing"
    :special(meal) => "{meal}  (special meal)"
    :exception(meal) => "{meal}  ({weekday_title(date)} exception)"
    :usual(meal) => meal
  }

  has_meal = serving is :special(_) | :exception(_) | :usual(_)
  if has_meal or serving is :fast { text.add(supplement_notes(animal, date, has_meal)) }
  [if has_meal { "[ ]" } else { "" }, animal.name, text]
}

// Supplements go in the food, so they're given with a meal, and missed on a fast. A plain `add`
// goes with each meal, so a fast doesn't miss it.
fn supplement_notes(animal: Diet, date: Date, has_meal: Bool) -> Text {
  // Each line that names this date shows once, in order.
  claim if has_meal {
    result.bytes == animal.supplements
      .filter(each => names_date(each.when, date))
      .flat_map(each => "  + {each.text}".bytes)
  } else {
    result.bytes
      == animal.supplements
        .filter(each => each.when is not :daily and names_date(each.when, date))
        .flat_map(each => "  (not given: {each.text})".bytes)
  }

  var text = ""
  for supplement in animal.supplements {
    if not supplement.when.has(date) { continue }
    if has_meal {
      text.add("  + {supplement.text}")
    } else if supplement.when is not :daily {
      text.add("  (not given: {supplement.text})")
    }
  }

  text
}

spec fn is_during(section: Section, date: Date) -> Bool {
  every statement in section.statements {
    (if statement.rule is :start(first) { first <= date })
      and (if statement.rule is :end(last) { date <= last })
  }
}

// Whether a line makes this a weekly fast, and no later-dated line has replaced it by now.
spec fn has_weekly_fast(section: Section, date: Date) -> Bool {
  weekday = Subject.weekday(calendar_weekday(date))
  any fasting in section.statements {
    standing_rule_in(fasting.rule) is some(fast)
      and fast.effect is :fast(_)
      and names(fast.effect, weekday)
      and fast.from <= date.day_number()
      and not any other in section.statements {
        standing_rule_in(other.rule) is some(later)
          and names(later.effect, weekday)
          and fast.from < later.from <= date.day_number()
      }
  }
}

spec fn asks_for_fast(section: Section, date: Date) -> Bool {
  has_special = any statement in section.statements {
    statement.rule is :special(special) and includes(special.dates.ranges, date.day_number())
  }

  has_fast_dated(section.statements, date.day_number())
    or (has_weekly_fast(section, date) and not has_special)
}

// From the keeper's lines to the kitchen's row: an animal is never fed on a day that its lines make
// a fast, and never goes without on another.
pub proof fn rows_keep_the_fasts(section: Section, animal: Diet, date: Date) {
  require is_diet_of(animal, section), has_line_about(section, :start)
  claim if is_during(section, date) and asks_for_fast(section, date) {
    row(animal, date)[0] == "" and row(animal, date)[2].starts_with("FAST: serve nothing")
  }

  claim (row(animal, date)[0] == "[ ]")
    == (is_during(section, date) and not asks_for_fast(section, date))

  // The lines decide the serving, and the serving decides the row.
  past.has_its_lines(section, animal)
  prove is_during(section, date) == animal.is_running(date.day_number())
  prove if is_during(section, date) {
    asks_for_fast(section, date) == (animal.serving_on(date) is :fast)
  }
}

// No dose is lost without a word. Each `on ... add` line shows once on every day of the diet that
// it names: given with a meal, or not given on a fast.
pub proof fn rows_show_every_dose(section: Section, animal: Diet, date: Date) {
  require is_diet_of(animal, section), has_line_about(section, :start), is_during(section, date)

  spec lines = section.statements.filter_map(each => supplement_in(each.rule))
  spec given =
    lines.filter(each => names_date(each.when, date)).flat_map(each => "  + {each.text}".bytes)
  spec missed = lines
    .filter(each => each.when is not :daily and names_date(each.when, date))
    .flat_map(each => "  (not given: {each.text})".bytes)
  claim if asks_for_fast(section, date) {
    row(animal, date)[2].bytes == "FAST: serve nothing".bytes + missed
  } else {
    row(animal, date)[2].bytes.ends_with(given)
  }

  rows_keep_the_fasts(section, animal, date)
}

// Adding changes, special meals or an end never alters an animal's row before their first date.
pub proof fn later_lines_leave_the_row(
  before: Section,
  after: Section,
  first: Diet,
  second: Diet,
  date: Date,
) {
  require is_diet_of(first, before), is_diet_of(second, after), has_line_about(before, :start)
  require differ_only_after(before, after, date.day_number())
  claim row(first, date) == row(second, date)

  past.later_lines_leave_the_serving(before, after, first, second, date)
}
