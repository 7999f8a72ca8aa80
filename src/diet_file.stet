// Turns a diet file into diets, or into the list of its mistakes.
import time { Date }
import unicode
import ./diet { Diet, Fast, WeeklyRule }
import ./menu { Menu }
import ./source { Problem }
import ./syntax { Section }

// The problems are in the order of their lines.
pub data Rejected { problems: List<Problem> }

// Reading stops at a syntax error. Otherwise it goes on, to report other mistakes too.
pub fn read_diets(bytes: [u8]) -> List<Diet> {
  sections = syntax.parse(bytes) catch problem { fail Rejected { problems: [problem] } }
  var problems = repeated_animals(sections), diets = List<Diet>()
  if sections.is_empty() {
    problems.push(Problem { line: 1, message: "the file has no animals" })
  }

  for section in take sections {
    if build_diet(section, edit problems) is some(built) { diets.push(built) }
  }

  if not problems.is_empty() {
    fail Rejected { problems: problems.sorted_by(each => each.line) }
  }

  diets
}

fn conflict(line: Int, other_line: Int, reason: Str) -> Problem {
  Problem { line, message: "conflicts with line {other_line}: {reason}" }
}

fn repeated_animals(sections: [Section]) -> List<Problem> {
  var first_lines = Map<Text, Int>(), problems = List<Problem>()
  for section in sections {
    first_line = first_lines.get_or_insert(unicode.name_key(section.name), section.line)
    if first_line != section.line {
      problems.push(conflict(section.line, first_line, "{section.name} has two diets"))
    }
  }

  problems
}

// Returns none only after adding a problem.
fn build_diet(take section: Section, edit problems: List<Problem>) -> Diet? {
  var starts = List<(Int, Date)>(), feeds = List<(Int, Menu)>()
  var weekly = List<WeeklyRule>(), fasts = List<(Int, Fast)>()
  for statement in section.statements {
    line = statement.line
    match statement.rule {
      :start(date) => starts.push((line, date))
      :feed(usual) => feeds.push((line, usual))
      :exception(weekdays, menu) => weekly.push(WeeklyRule { line, weekdays, action: :feed(menu) })
      :fast(days) => {
        if not days.weekdays.is_empty() {
          weekly.push(WeeklyRule { line, weekdays: days.weekdays, action: :fast })
        }

        for fast in days.dates { fasts.push((line, fast)) }
      }
    }
  }

  start = only_one(starts, "start", section, edit problems)
  usual = only_one(feeds, "feed", section, edit problems)
  var built = Diet.new(section.name, try start, try usual)
  for rule in take weekly {
    line = rule.line
    built.add_weekly(rule) catch clash {
      reason = "{section.name} has two rules for {clash.weekday.title}"
      problems.push(conflict(line, clash.earlier_line, reason))
    }
  }

  // In this order each one goes on the end of the diet's list, and nothing has to move up.
  for (line, fast) in fasts.sorted_by(each => each.1.first) {
    // This is most likely a mistyped year, and then the animal would be fed on the intended day.
    if fast.first < built.start.day_number() {
      reason = "{section.name} has a fast before the diet starts"
      problems.push(conflict(line, starts[0].0, reason))
    }

    built.add_fast(fast)
  }

  built
}

// Picks the first of the statements, given with their lines, that a diet needs exactly one of.
fn only_one<T: Copy>(
  found: [(Int, T)],
  keyword: Str,
  section: Section,
  edit problems: List<Problem>,
) -> T? {
  [(first_line, first), ..] = found else {
    problems.push(Problem { line: section.line, message: "{section.name} has no `{keyword}` line" })
    return none
  }

  for (line, _) in found[1..] {
    problems.push(conflict(line, first_line, "{section.name} has two `{keyword}` lines"))
  }

  first
}
