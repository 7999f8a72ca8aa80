// Turns a diet file into diets, or into the list of its mistakes.
import ./diet { Diet, Fast, WeeklyRule }
import ./mistakes { Mistake, find_mistakes }
import ./source { Problem }
import ./syntax { Section, Statement }

// The problems are in the order of their lines.
pub data Rejected { problems: List<Problem> }

// Reading stops at a syntax error. Otherwise it goes on, to report other mistakes too.
pub fn read_diets(bytes: [u8]) -> List<Diet> {
  sections = syntax.parse(bytes) catch problem { fail Rejected { problems: [problem] } }
  if sections.is_empty() {
    fail Rejected { problems: [Problem { line: 1, message: "the file has no animals" }] }
  }

  found = find_mistakes(sections)
  if not found.is_empty() {
    fail Rejected { problems: found.map(mistake => explain(mistake)) }
  }

  var diets = List<Diet>()
  for section in take sections { diets.push(build_diet(section)) }
  diets
}

fn explain(mistake: Mistake) -> Problem {
  animal = mistake.animal
  message = match mistake.fault {
    :no_start => "{animal} has no `start` line"
    :no_feed => "{animal} has no `feed` line"
    :settled_twice(:start, other) => conflict(other, "{animal} has two `start` lines")
    :settled_twice(:feed, other) => conflict(other, "{animal} has two `feed` lines")
    :settled_twice(:weekday(day), other) =>
      conflict(other, "{animal} has two rules for {day.title}")
    :fast_before_start(other) => conflict(other, "{animal} has a fast before the diet starts")
    :second_diet(other) => conflict(other, "{animal} has two diets")
  }

  Problem { line: mistake.line, message }
}

fn conflict(other_line: Int, reason: Str) -> Text { "conflicts with line {other_line}: {reason}" }

// The section has no mistakes.
fn build_diet(section: Section) -> Diet {
  some(:start(start)) = section.statements.first_where(each => each.rule is :start(_))?.rule
    else panic("a diet with no `start` line was rejected")
  some(:feed(usual)) = section.statements.first_where(each => each.rule is :feed(_))?.rule
    else panic("a diet with no `feed` line was rejected")
  var built = Diet.new(section.name, start, usual), fasts = List<Fast>()
  for statement in section.statements {
    match statement.rule {
      :start(_) | :feed(_) => {}
      :exception(weekdays, menu) => built.add_weekly(WeeklyRule { weekdays, action: :feed(menu) })
      :fast(days) => {
        if not days.weekdays.is_empty() {
          built.add_weekly(WeeklyRule { weekdays: days.weekdays, action: :fast })
        }

        fasts.extend(days.dates)
      }
    }
  }

  // In this order each one goes on the end of the diet's list, and nothing has to move up.
  for fast in fasts.sorted_by(each => each.first) { built.add_fast(fast) }
  built
}
