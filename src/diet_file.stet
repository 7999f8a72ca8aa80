// Turns a diet file into diets, or into the list of its mistakes.
import time { Date }
import ./date_set { DateRange, DateSet, includes }
import ./diet { Diet, WeeklyRule }
import ./mistakes { Mistake, find_mistakes }
import ./source { Problem }
import ./syntax { Rule, Section, Statement }
import ./validity { has_no_repeat, is_about, is_repeat, is_valid_file, is_valid_section }
import ./weekday { Weekday }

// The problems are in the order of their lines.
pub data Rejected { problems: List<Problem> }

// The rule that a statement gives for weekdays, if it names any.
pub spec fn weekly_rule_in(rule: Rule) -> WeeklyRule? {
  match rule {
    :exception(weekdays, menu) => WeeklyRule { weekdays, action: :feed(menu) }
    :fast(days) if not days.weekdays.is_empty() => WeeklyRule {
      weekdays: days.weekdays,
      action: :fast,
    }
    else => none
  }
}

pub spec fn has_fast_dated(statements: [Statement], day: Int) -> Bool {
  any statement in statements { statement.rule is :fast(days) and includes(days.dates, day) }
}

// Whether a diet has all that a section says, and nothing else.
pub spec fn is_diet_of(built: Diet, section: Section) -> Bool {
  statements = section.statements
  built.name == section.name
    and every statement in statements {
      (if statement.rule is :start(start) { built.start == start })
        and (if statement.rule is :end(end) { built.end == end })
        and (if statement.rule is :feed(usual) { built.usual == usual })
    }
    and (built.end is none or any statement in statements { statement.rule is :end(_) })
    and built.weekly == statements.filter_map(statement => weekly_rule_in(statement.rule))
    and every day: Int { built.has_dated_fast(day) == has_fast_dated(statements, day) }
}

// Reading stops at a syntax error. Otherwise it goes on, to report other mistakes too.
pub fn read_diets(bytes: [u8]) -> List<Diet> {
  claim if syntax.parse(bytes) fails _ { fails }
  claim if syntax.parse(bytes) returns sections {
    succeeds == (sections.size > 0 and is_valid_file(sections))
  }

  claim if succeeds and syntax.parse(bytes) returns sections {
    result.size == sections.size and every at, built in result { is_diet_of(built, sections[at]) }
  }

  // Each mistake is reported, in its order.
  claim if fails Rejected { problems }
      and syntax.parse(bytes) returns sections
      and sections.size > 0 {
    found = find_mistakes(sections)
    problems.size == found.size and every at, problem in problems { problem == explain(found[at]) }
  }

  sections = syntax.parse(bytes) catch problem { fail Rejected { problems: [problem] } }
  if sections.is_empty() {
    fail Rejected { problems: [Problem { line: 1, message: "the file has no animals" }] }
  }

  found = find_mistakes(sections)
  if not found.is_empty() {
    fail Rejected { problems: found.map(mistake => explain(mistake)) }
  }

  var diets = List<Diet>()
  for section in take sections { diets.push(build_diet(section)) }
  diets
}

fn explain(mistake: Mistake) -> Problem {
  claim result.line == mistake.line
  claim if mistake.fault is :settled_twice(_, other)
      | :before_start(_, other)
      | :second_diet(other) {
    result.message.starts_with("conflicts with line {other}: {mistake.animal} ")
  }

  animal = mistake.animal
  message = match mistake.fault {
    :no_start => "{animal} has no `start` line"
    :no_feed => "{animal} has no `feed` line"
    :settled_twice(:start, other) => conflict(other, "{animal} has two `start` lines")
    :settled_twice(:end, other) => conflict(other, "{animal} has two `end` lines")
    :settled_twice(:feed, other) => conflict(other, "{animal} has two `feed` lines")
    :settled_twice(:weekday(day), other) =>
      conflict(other, "{animal} has two rules for {day.title}")
    :before_start(dated, other) =>
      conflict(other, "{animal} has {dated.noun} before the diet starts")
    :second_diet(other) => conflict(other, "{animal} has two diets")
  }

  Problem { line: mistake.line, message }
}

fn conflict(other_line: Int, reason: Str) -> Text { "conflicts with line {other_line}: {reason}" }

fn build_diet(section: Section) -> Diet {
  proved require is_valid_section(section)
  claim is_diet_of(result, section)
  claim never panics

  some(:start(start)) = section.statements.first_where(each => each.rule is :start(_))?.rule
    else panic("a diet with no `start` line was rejected")
  some(:feed(usual)) = section.statements.first_where(each => each.rule is :feed(_))?.rule
    else panic("a diet with no `feed` line was rejected")
  var built = Diet.new(
    section.name,
    start,
    last_day(section.statements),
    usual,
    DateSet.of(dated_fasts(section.statements)),
  )
  add_weekly_rules(edit built, section)
  built
}

fn last_day(statements: [Statement]) -> Date? {
  some(:end(last)) = statements.first_where(each => each.rule is :end(_))?.rule else return none
  last
}

fn add_weekly_rules(edit built: Diet, section: Section) {
  proved require built.weekly.is_empty()
  proved require every weekday: Weekday { has_no_repeat(section, :weekday(weekday)) }
  claim built.weekly == section.statements.filter_map(statement => weekly_rule_in(statement.rule))
  claim built.name == old built.name and built.start == old built.start
  claim built.usual == old built.usual and built.fasts == old built.fasts

  for at, statement in section.statements {
    // A weekday that has a rule is in no later statement.
    invariant every weekday: Weekday {
      if built.weekly.any(rule => rule.weekdays.has(weekday)) {
        every later in at..section.statements.size {
          not is_about(section.statements[later].rule, :weekday(weekday))
        }
      }
    }

    match statement.rule {
      :start(_) | :end(_) | :feed(_) => {}
      :exception(weekdays, menu) => built.add_weekly(WeeklyRule { weekdays, action: :feed(menu) })
      :fast(days) => if not days.weekdays.is_empty() {
        built.add_weekly(WeeklyRule { weekdays: days.weekdays, action: :fast })
      }
    }
  }
}

fn dated_fasts(statements: [Statement]) -> List<DateRange> {
  claim every day: Int { has_fast_dated(statements, day) == includes(result, day) }

  var fasts = List<DateRange>()
  for statement in statements {
    if statement.rule is :fast(days) { fasts.extend(days.dates) }
  }

  fasts
}
