// Turns a diet file into diets, or into the list of its mistakes.
import time { Date }
import ./date_set { DateRange, DateSet, includes, share_a_date }
import ./diet { Diet, Special, share_no_date }
import ./mistakes { Mistake, Topic, find_mistakes }
import ./schedule { Schedule, StandingRule, Subject, names, settle_every_day, since, undated }
import ./source { Problem }
import ./supplement { Supplement }
import ./syntax { Rule, Section, Statement }
import ./validity { has_no_overlap, has_no_repeat, is_about, is_valid_file, is_valid_section }

// The problems are in the order of their lines.
pub data Rejected { problems: List<Problem> }

// The usual menu or the rule for weekdays that a statement gives, if any.
pub spec fn standing_rule_in(rule: Rule) -> StandingRule? {
  match rule {
    :standing(none, effect) => StandingRule { from: undated, effect }
    :standing(some(date), effect) => StandingRule { from: date.day_number(), effect }
    else => none
  }
}

pub spec fn special_in(rule: Rule) -> Special? {
  if rule is :special(special) { special } else { none }
}

pub spec fn supplement_in(rule: Rule) -> Supplement? {
  if rule is :add(supplement) { supplement } else { none }
}

pub spec fn has_fast_dated(statements: [Statement], day: Int) -> Bool {
  any statement in statements {
    statement.rule is :dated_fast(dates) and includes(dates, day)
  }
}

// Whether a diet has all that a section says, and nothing else.
pub spec fn is_diet_of(built: Diet, section: Section) -> Bool {
  statements = section.statements
  built.name == section.name
    and every statement in statements {
      (if statement.rule is :start(start) { built.start == start })
        and (if statement.rule is :end(end) { built.end == end })
    }
    and (built.end is none or any statement in statements { statement.rule is :end(_) })
    and is_permutation(
      built.schedule.rules,
      statements.filter_map(each => standing_rule_in(each.rule)),
    )
    and built.specials == statements.filter_map(each => special_in(each.rule))
    and built.supplements == statements.filter_map(each => supplement_in(each.rule))
    and every day: Int { built.has_dated_fast(day) == has_fast_dated(statements, day) }
}

// Restates `is_diet_of` one rule or special meal at a time, which is how other proofs need it.
pub proof fn has_its_lines(section: Section, built: Diet) {
  require is_diet_of(built, section)
  claim every rule in built.schedule.rules {
    any statement in section.statements { standing_rule_in(statement.rule) == rule }
  }

  claim every statement in section.statements {
    if standing_rule_in(statement.rule) is some(rule) { built.schedule.rules.has(rule) }
  }

  claim every special in built.specials {
    any statement in section.statements { special_in(statement.rule) == special }
  }

  claim every statement in section.statements {
    if special_in(statement.rule) is some(special) { built.specials.has(special) }
  }
}

// Reading stops at a syntax error. Otherwise it goes on, to report other mistakes too.
pub fn read_diets(bytes: [u8]) -> List<Diet> {
  claim if syntax.parse(bytes) fails _ { fails }
  claim if syntax.parse(bytes) returns sections {
    succeeds == (sections.size > 0 and is_valid_file(sections))
  }

  claim if succeeds and syntax.parse(bytes) returns sections {
    result.size == sections.size and every at, built in result { is_diet_of(built, sections[at]) }
  }

  // Each mistake is reported, in its order.
  claim if fails Rejected { problems }
      and syntax.parse(bytes) returns sections
      and sections.size > 0 {
    found = find_mistakes(sections)
    problems.size == found.size and every at, problem in problems { problem == explain(found[at]) }
  }

  sections = syntax.parse(bytes) catch problem { fail Rejected { problems: [problem] } }
  if sections.is_empty() {
    fail Rejected { problems: [Problem { line: 1, message: "the file has no animals" }] }
  }

  found = find_mistakes(sections)
  if not found.is_empty() {
    fail Rejected { problems: found.map(mistake => explain(mistake)) }
  }

  var diets = List<Diet>()
  for section in take sections { diets.push(build_diet(section)) }
  diets
}

fn explain(mistake: Mistake) -> Problem {
  claim result.line == mistake.line
  claim if mistake.fault is :settled_twice(_, other)
      | :shared_date(other)
      | :before_start(_, other)
      | :second_diet(other) {
    result.message.starts_with("conflicts with line {other}: {mistake.animal} ")
  }

  animal = mistake.animal
  message = match mistake.fault {
    :no_start => "{animal} has no `start` line"
    :no_feed => "{animal} has no `feed` line"
    :settled_twice(topic, other) => conflict(other, "{animal} has two {lines_about(topic)}")
    :shared_date(other) => conflict(other, "{animal} has two special meals on one date")
    :before_start(dated, other) =>
      conflict(other, "{animal} has {dated.noun} before the diet starts")
    :second_diet(other) => conflict(other, "{animal} has two diets")
  }

  Problem { line: mistake.line, message }
}

fn lines_about(topic: Topic) -> Text {
  match topic {
    :start => "`start` lines"
    :end => "`end` lines"
    :standing(from, :usual_menu) if from == undated => "`feed` lines"
    :standing(from, :weekday(day)) if from == undated => "rules for {day.title}"
    :standing(from, :usual_menu) => "usual menus from {Date.from_day_number(from)}"
    :standing(from, :weekday(day)) => "rules for {day.title} from {Date.from_day_number(from)}"
  }
}

fn conflict(other_line: Int, reason: Str) -> Text { "conflicts with line {other_line}: {reason}" }

fn build_diet(section: Section) -> Diet {
  proved require is_valid_section(section)
  claim is_diet_of(result, section)
  claim never panics

  some(:start(start)) = section.statements.first_where(each => each.rule is :start(_))?.rule
    else panic("a diet with no `start` line was rejected")
  Diet.new(
    section.name,
    start,
    last_day(section),
    Schedule.of(standing_rules(section)),
    DateSet.of(dated_fasts(section.statements)),
    special_meals(section),
    supplements(section.statements),
  )
}

fn last_day(section: Section) -> Date? {
  proved require has_no_repeat(section, :end)
  claim every statement in section.statements {
    if statement.rule is :end(last) { result == last }
  }

  claim result is none or any statement in section.statements { statement.rule is :end(_) }

  some(:end(last)) =
    section.statements.first_where(each => each.rule is :end(_))?.rule else return none
  last
}

fn standing_rules(section: Section) -> List<StandingRule> {
  proved require is_valid_section(section)
  claim result == section.statements.filter_map(each => standing_rule_in(each.rule))
  claim settle_every_day(result)

  var rules = List<StandingRule>()
  for at, statement in section.statements {
    // What a rule names from its date is in no later statement.
    invariant every rule in rules {
      every subject: Subject {
        if names(rule.effect, subject) {
          every later in at..section.statements.size {
            not is_about(section.statements[later].rule, :standing(rule.from, subject))
          }
        }
      }
    }

    if statement.rule is :standing(from, effect) {
      rules.push(StandingRule { from: since(from), effect })
    }
  }

  rules
}

fn dated_fasts(statements: [Statement]) -> List<DateRange> {
  claim every day: Int { has_fast_dated(statements, day) == includes(result, day) }

  var fasts = List<DateRange>()
  for statement in statements {
    if statement.rule is :dated_fast(dates) { fasts.extend(dates) }
  }

  fasts
}

fn special_meals(section: Section) -> List<Special> {
  proved require has_no_overlap(section)
  claim result == section.statements.filter_map(each => special_in(each.rule))
  claim share_no_date(result)

  var specials = List<Special>()
  for at, statement in section.statements {
    // A special meal's dates are in no later statement.
    invariant every special in specials {
      every later in at..section.statements.size {
        not (section.statements[later].rule is :special(other)
          and share_a_date(special.dates, other.dates))
      }
    }

    if statement.rule is :special(special) { specials.push(special) }
  }

  specials
}

fn supplements(statements: [Statement]) -> List<Supplement> {
  claim result == statements.filter_map(each => supplement_in(each.rule))

  var found = List<Supplement>()
  for statement in statements {
    if statement.rule is :add(supplement) { found.push(supplement) }
  }

  found
}
