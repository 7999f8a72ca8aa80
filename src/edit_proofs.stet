// Proves what an edit to a diet leaves alone: planning ahead doesn't alter earlier rows, and
// supplements don't alter meals. None of this runs.
import time { Date, DayNumber }
import ./date_set { includes }
import ./diet { Diet, Special }
import ./diet_file { has_its_lines, is_diet_of, supplement_in }
import ./schedule { StandingRule, Subject, is_in_force }
import ./sheet { row }
import ./syntax { Rule, Section }
import ./validity { has_line_about }

// Whether this is a change, a special meal or an end whose first date is after `day`.
spec fn begins_after(rule: Rule, day: Int) -> Bool {
  match rule {
    :standing(some(date), _) | :end(date) => day < date.day_number()
    :special(special) => every range in special.dates.ranges { day < range.first }
    :start(_) | :standing(none, _) | :dated_fast(_) | :add(_) => false
  }
}

// Whether `other` has each of a section's lines, apart from supplements and those that begin after
// `day`.
spec fn is_kept_in(section: Section, other: Section, day: Int) -> Bool {
  every statement in section.statements {
    statement.rule is :add(_)
      or begins_after(statement.rule, day)
      or any kept in other.statements { kept.rule == statement.rule }
  }
}

// The lines may be in any order, and have any numbers.
spec fn have_same_meal_lines(first: Section, second: Section, day: Int) -> Bool {
  is_kept_in(first, second, day) and is_kept_in(second, first, day)
}

// Supplements are the only lines whose order shows on a sheet.
spec fn differ_only_after(first: Section, second: Section, day: Int) -> Bool {
  first.name == second.name
    and have_same_meal_lines(first, second, day)
    and first.statements.filter_map(each => supplement_in(each.rule))
      == second.statements.filter_map(each => supplement_in(each.rule))
}

// Adding changes, special meals or an end never alters an animal's row before their first date.
pub proof fn later_lines_leave_the_row(
  before: Section,
  after: Section,
  first: Diet,
  second: Diet,
  date: Date,
) {
  require is_diet_of(first, before), is_diet_of(second, after), has_line_about(before, :start)
  require differ_only_after(before, after, date.day_number())
  claim row(first, date) == row(second, date)

  same_meal_lines_give_the_same_serving(before, after, first, second, date)
}

spec fn adds_only_supplements(section: Section, other: Section) -> Bool {
  every statement in section.statements {
    statement.rule is :add(_) or any kept in other.statements { kept.rule == statement.rule }
  }
}

// Adding, removing or editing supplements never changes what's served, on any date.
pub proof fn supplements_leave_the_serving(
  before: Section,
  after: Section,
  first: Diet,
  second: Diet,
  date: Date,
) {
  require is_diet_of(first, before), is_diet_of(second, after), has_line_about(before, :start)
  require adds_only_supplements(before, after), adds_only_supplements(after, before)
  claim first.serving_on(date) == second.serving_on(date)

  same_meal_lines_give_the_same_serving(before, after, first, second, date)
}

// Whether `other` has all that matters of a diet, up to and including `last`.
spec fn is_part_of(diet: Diet, other: Diet, last: Int) -> Bool {
  diet.start == other.start
    and (if diet.end is some(end) and end.day_number() <= last { other.end == end })
    and (every day: Int {
      if diet.has_dated_fast(day) { other.has_dated_fast(day) }
    })
    and (every rule in diet.schedule.rules { rule.from > last or other.schedule.rules.has(rule) })
    and every special in diet.specials {
      other.specials.has(special) or every range in special.dates.ranges { range.first > last }
    }
}

spec fn agree_until(first: Diet, second: Diet, last: Int) -> Bool {
  is_part_of(first, second, last) and is_part_of(second, first, last)
}

// Both results above follow from this one, since it ignores later lines and supplements alike.
proof fn same_meal_lines_give_the_same_serving(
  before: Section,
  after: Section,
  first: Diet,
  second: Diet,
  date: Date,
) {
  require is_diet_of(first, before), is_diet_of(second, after), has_line_about(before, :start)
  require have_same_meal_lines(before, after, date.day_number())
  claim first.start == second.start
  claim first.serving_on(date) == second.serving_on(date)

  kept_lines_are_part(before, after, first, second, date.day_number())

  // The same holds the other way round, so the diets agree up to this date.
  kept_lines_are_part(after, before, second, first, date.day_number())
  same_serving(first, second, date)
}

proof fn kept_lines_are_part(
  section: Section,
  other: Section,
  built: Diet,
  other_built: Diet,
  last: Int,
) {
  require is_diet_of(built, section),
    is_diet_of(other_built, other),
    has_line_about(section, :start)
  require is_kept_in(section, other, last)
  claim is_part_of(built, other_built, last)

  has_its_lines(section, built)
  has_its_lines(other, other_built)
}

proof fn same_rule(first: Diet, second: Diet, rule: StandingRule, last: Int, day: DayNumber) {
  require agree_until(first, second, last), day <= last
  claim first.follows(rule, day) == second.follows(rule, day)

  prove every subject: Subject {
    every other: StandingRule {
      is_in_force(first.schedule.rules, other, subject, day)
        == is_in_force(second.schedule.rules, other, subject, day)
    }
  }
}

proof fn same_turn(first: Diet, second: Diet, rule: StandingRule, last: Int, day: DayNumber) {
  require agree_until(first, second, last), day <= last
  decreases max(day - first.start.day_number(), 0)
  claim first.times_served(rule, day) == second.times_served(rule, day)

  if day > first.start.day_number() {
    same_rule(first, second, rule, last, day - 1)
    same_turn(first, second, rule, last, day - 1)
  }
}

proof fn same_special_turn(first: Diet, second: Diet, special: Special, last: Int, day: DayNumber) {
  require agree_until(first, second, last), day <= last
  decreases max(day - first.start.day_number(), 0)
  claim first.times_special_served(special, day) == second.times_special_served(special, day)

  if day > first.start.day_number() { same_special_turn(first, second, special, last, day - 1) }
}

proof fn same_serving(first: Diet, second: Diet, date: Date) {
  spec day = date.day_number()

  require agree_until(first, second, day)

  claim first.serving_on(date) == second.serving_on(date)

  if not first.is_running(day) or first.has_dated_fast(day) { return }
  if first.specials.first_where(each => includes(each.dates.ranges, day)) is some(special) {
    same_special_turn(first, second, special, day, day)
  } else {
    rule = first.schedule.rule_on(day)
    same_rule(first, second, rule, day, day)
    same_turn(first, second, rule, day, day)
  }
}
