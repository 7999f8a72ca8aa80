// Finds the statements that conflict or are missing, in a file whose syntax is right.
import unicode
import ./syntax { Rule, Section, Statement }
import ./weekday { Weekday }

// What only one line of a diet may settle.
pub type Topic = start | feed | weekday(Weekday)

pub data Mistake { line: Int, animal: Text, fault: Fault }

pub type Fault =
  | no_start
  | no_feed
  | settled_twice(topic: Topic, first_line: Int)
  | fast_before_start(start_line: Int)
  | second_diet(first_line: Int)

// Returns every mistake, in the order of their lines. No mistake hides another.
pub fn find_mistakes(sections: [Section]) -> List<Mistake> {
  var mistakes = repeated_animals(sections)
  for section in sections { mistakes.append(mistakes_in(section)) }
  mistakes.sort_by(mistake => mistake.line)
  mistakes
}

fn repeated_animals(sections: [Section]) -> List<Mistake> {
  var first_with_name = Map<Text, Size>(), mistakes = List<Mistake>()
  for at, section in sections {
    first = first_with_name.get_or_insert(unicode.name_key(section.name), at)
    if first != at {
      fault = Fault.second_diet(sections[first].line)
      mistakes.push(Mistake { line: section.line, animal: section.name, fault })
    }
  }

  mistakes
}

fn mistakes_in(section: Section) -> List<Mistake> {
  var mistakes = missing_lines(section) + repeats(section, :start) + repeats(section, :feed)
  for weekday in Weekday.all { mistakes.append(repeats(section, :weekday(weekday))) }
  mistakes + early_fasts(section)
}

fn missing_lines(section: Section) -> List<Mistake> {
  var mistakes = List<Mistake>()
  if not section.statements.any(statement => statement.rule is :start(_)) {
    mistakes.push(Mistake { line: section.line, animal: section.name, fault: :no_start })
  }

  if not section.statements.any(statement => statement.rule is :feed(_)) {
    mistakes.push(Mistake { line: section.line, animal: section.name, fault: :no_feed })
  }

  mistakes
}

table settles(rule: Rule, topic: Topic) -> Bool {
  :start(_)               | :start            => true
  :feed(_)                | :feed             => true
  :exception(weekdays, _) | :weekday(weekday) => weekdays.has(weekday)
  :fast(days)             | :weekday(weekday) => days.weekdays.has(weekday)
  _                       | _                 => false
}

// Sets each later line about a topic against the first one.
fn repeats(section: Section, topic: Topic) -> List<Mistake> {
  first = section.statements.find_where(statement => settles(statement.rule, topic)) else return []
  fault = Fault.settled_twice(topic, section.statements[first].line)
  var mistakes = List<Mistake>()
  for at, statement in section.statements {
    if at > first and settles(statement.rule, topic) {
      mistakes.push(Mistake { line: statement.line, animal: section.name, fault })
    }
  }

  mistakes
}

// Such a fast is most likely a mistyped year, and then the animal would be fed on the intended day.
fn early_fasts(section: Section) -> List<Mistake> {
  some(Statement { line: start_line, rule: :start(start) }) =
    section.statements.first_where(statement => statement.rule is :start(_)) else return []
  fault = Fault.fast_before_start(start_line)
  var mistakes = List<Mistake>()
  for statement in section.statements {
    if statement.rule is :fast(days) and days.dates.any(fast => fast.first < start.day_number()) {
      mistakes.push(Mistake { line: statement.line, animal: section.name, fault })
    }
  }

  mistakes
}
