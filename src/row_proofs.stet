// Proves what an animal's row says, going by the keeper's lines. None of this runs.
import time { Date }
import ./date_set { includes }
import ./diet { Diet }
import ./diet_file { has_fast_dated, has_its_lines, is_diet_of, standing_rule_in, supplement_in }
import ./schedule { Subject, names }
import ./sheet { row }
import ./supplement { names_date }
import ./syntax { Section }
import ./validity { has_line_about }
import ./weekday { calendar_weekday }

spec fn is_during(section: Section, date: Date) -> Bool {
  every statement in section.statements {
    (if statement.rule is :start(first) { first <= date })
      and (if statement.rule is :end(last) { date <= last })
  }
}

// Whether a line makes this a weekly fast, and no later-dated line has replaced it by now.
spec fn has_weekly_fast(section: Section, date: Date) -> Bool {
  weekday = Subject.weekday(calendar_weekday(date))
  any fasting in section.statements {
    standing_rule_in(fasting.rule) is some(fast)
      and fast.effect is :fast(_)
      and names(fast.effect, weekday)
      and fast.from <= date.day_number()
      and not any other in section.statements {
        standing_rule_in(other.rule) is some(later)
          and names(later.effect, weekday)
          and fast.from < later.from <= date.day_number()
      }
  }
}

spec fn asks_for_fast(section: Section, date: Date) -> Bool {
  has_special = any statement in section.statements {
    statement.rule is :special(special) and includes(special.dates.ranges, date.day_number())
  }

  has_fast_dated(section.statements, date.day_number())
    or (has_weekly_fast(section, date) and not has_special)
}

// An animal is never fed on a day that its lines make a fast, and never goes without on another day
// of its diet. No dose is lost without a word: each `on ... add` line shows once on every such day
// that it names, as given with a meal, or not given on a fast.
pub proof fn rows_follow_the_lines(section: Section, animal: Diet, date: Date) {
  require is_diet_of(animal, section), has_line_about(section, :start)

  spec is_fast = is_during(section, date) and asks_for_fast(section, date)
  spec is_fed = is_during(section, date) and not asks_for_fast(section, date)
  spec lines = section.statements.filter_map(each => supplement_in(each.rule))
  spec given =
    lines.filter(each => names_date(each.when, date)).flat_map(each => "  + {each.text}".bytes)
  spec missed = lines
    .filter(each => each.when is not :daily and names_date(each.when, date))
    .flat_map(each => "  (not given: {each.text})".bytes)
  claim if is_fast {
    row(animal, date)[0] == ""
      and row(animal, date)[2].bytes == "FAST: serve nothing".bytes + missed
  }

  claim (row(animal, date)[0] == "[ ]") == is_fed
  claim if is_fed { row(animal, date)[2].bytes.ends_with(given) }

  // The lines decide the serving, and the serving decides the row.
  has_its_lines(section, animal)
  prove is_during(section, date) == animal.is_running(date.day_number())
  prove if is_during(section, date) {
    asks_for_fast(section, date) == (animal.serving_on(date) is :fast)
  }
}
