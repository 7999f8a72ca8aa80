// Finds the statements that conflict or are missing, in a file whose syntax is right.
import time { Date }
import unicode
import ./date_set { DateSet }
import ./overlaps { first_overlaps }
import ./schedule { Since, Subject, since }
import ./syntax { Rule, Section, Statement }
import ./validity {
  has_no_second_diet, is_second_diet, lists_second_diets, is_valid_file, feed_line, has_line_about,
  is_about, has_no_early_date, has_no_repeat, is_mistake_in, is_valid_section, lists_early_dates,
  lists_missing_lines, lists_mistakes_in, lists_repeat, lists_repeats, has_no_overlap,
  lists_overlaps,
}
import ./weekday { Weekday, Weekdays }

// What only one line of a diet may settle.
pub type Topic = start | end | standing(from: Since, subject: Subject)

// The lines whose dates mustn't be before the start.
pub table Dated | noun: Str {
  fast          | "a fast"
  special       | "a special meal"
  supplement    | "a supplement"
  change        | "a change"
  end           | "an end"
}

pub data Mistake { line: Int, animal: Text, fault: Fault }

pub type Fault =
  | no_start
  | no_feed
  | settled_twice(topic: Topic, first_line: Int)
  | shared_date(first_line: Int)
  | before_start(dated: Dated, start_line: Int)
  | second_diet(first_line: Int)

// Returns every mistake, in the order of their lines. No mistake hides another.
pub fn find_mistakes(sections: [Section]) -> List<Mistake> {
  claim result.is_empty() == is_valid_file(sections)
  claim every mistake in result {
    is_second_diet(sections, mistake) or any section in sections { is_mistake_in(section, mistake) }
  }

  claim lists_second_diets(result, sections)
  claim every section in sections { lists_mistakes_in(result, section) }
  claim every i in 1..result.size { result[i - 1].line <= result[i].line }

  var mistakes = repeated_animals(sections)
  for at, section in sections {
    invariant every done in sections[..at] { lists_mistakes_in(mistakes, done) }

    mistakes.append(mistakes_in(section))
  }

  mistakes.sort_by(mistake => mistake.line)
  mistakes
}

// Names that the kitchen would read as one animal's have the same key.
pub fn animal_key(name: Str) -> Text {
  visible = unicode.split_where(name, c => unicode.is_default_ignorable(c)).join("")
  unicode.name_key(unicode.words(visible).join(" "))
}

fn repeated_animals(sections: [Section]) -> List<Mistake> {
  claim result.is_empty() == has_no_second_diet(sections)
  claim every mistake in result { is_second_diet(sections, mistake) }
  claim lists_second_diets(result, sections)

  var first_with_name = Map<Text, Size>(), mistakes = List<Mistake>()
  for at, section in sections {
    invariant every key, first in first_with_name {
      first < at and animal_key(sections[first].name) == key
    }

    invariant every done in 0..at { first_with_name.has(animal_key(sections[done].name)) }

    first = first_with_name.get_or_insert(animal_key(section.name), at)
    if first != at {
      fault = Fault.second_diet(sections[first].line)
      mistakes.push(Mistake { line: section.line, animal: section.name, fault })
    }
  }

  mistakes
}

fn mistakes_in(section: Section) -> List<Mistake> {
  claim result.is_empty() == is_valid_section(section)
  claim every mistake in result { is_mistake_in(section, mistake) }
  claim lists_mistakes_in(result, section)

  missing_lines(section) + repeats(section) + shared_dates(section) + early_dates(section)
}

fn missing_lines(section: Section) -> List<Mistake> {
  claim result.is_empty()
    == (has_line_about(section, :start) and has_line_about(section, feed_line))
  claim lists_missing_lines(result, section)
  claim every mistake in result { is_mistake_in(section, mistake) }

  var mistakes = List<Mistake>()
  if not section.statements.any(statement => statement.rule is :start(_)) {
    mistakes.push(Mistake { line: section.line, animal: section.name, fault: :no_start })
  }

  if not section.statements.any(statement => statement.rule is :standing(none, :feed(_))) {
    mistakes.push(Mistake { line: section.line, animal: section.name, fault: :no_feed })
  }

  mistakes
}

fn topics_of(rule: Rule) -> List<Topic> {
  claim every topic: Topic { result.has(topic) == is_about(rule, topic) }

  match rule {
    :start(_) => [:start]
    :end(_) => [:end]
    :standing(from, :feed(_)) => [:standing(since(from), :usual_menu)]
    :standing(from, effect) => weekday_topics(since(from), effect.weekdays())
    :dated_fast(_) | :special(_) | :add(_) => []
  }
}

fn weekday_topics(from: Since, weekdays: Weekdays) -> List<Topic> {
  claim every topic: Topic {
    result.has(topic)
      == (topic is :standing(day, :weekday(weekday)) and day == from and weekdays.has(weekday))
  }

  var topics = List<Topic>()
  for weekday in Weekday.all {
    if weekdays.has(weekday) { topics.push(:standing(from, :weekday(weekday))) }
  }

  topics
}

// Sets each later line about a topic against the first one.
fn repeats(section: Section) -> List<Mistake> {
  claim result.is_empty() == every topic: Topic { has_no_repeat(section, topic) }
  claim every mistake in result { is_mistake_in(section, mistake) }
  claim every topic: Topic { lists_repeats(result, section, topic) }

  var first_about = Map<Topic, Size>(), mistakes = List<Mistake>()
  for at, statement in section.statements {
    invariant every topic, first in first_about {
      first < at and is_about(section.statements[first].rule, topic)
    }

    invariant every mistake in mistakes {
      mistake.fault is :settled_twice(_, _) and is_mistake_in(section, mistake)
    }

    invariant every done in 0..at {
      every topic: Topic { lists_repeat(mistakes, section, topic, done) }
    }

    topics = topics_of(statement.rule)
    for index, topic in topics {
      invariant every done in 0..at {
        every known: Topic {
          if is_about(section.statements[done].rule, known) {
            first_about.get(known) is some(first) and first < at
          }
        }
      }

      invariant every mistake in mistakes {
        mistake.fault is :settled_twice(_, _) and is_mistake_in(section, mistake)
      }

      invariant every done in 0..at {
        every known: Topic { lists_repeat(mistakes, section, known, done) }
      }

      invariant every known in topics[..index] {
        first_about.has(known) and lists_repeat(mistakes, section, known, at)
      }

      first = first_about.get_or_insert(topic, at)
      if first != at {
        fault = Fault.settled_twice(topic, section.statements[first].line)
        mistakes.push(Mistake { line: statement.line, animal: section.name, fault })
      }
    }
  }

  mistakes
}

fn special_dates(rule: Rule) -> DateSet {
  if rule is :special(special) { special.dates } else { DateSet.of([]) }
}

// Sets each line of special meals against the first one that it shares a date with.
fn shared_dates(section: Section) -> List<Mistake> {
  claim result.is_empty() == has_no_overlap(section)
  claim every mistake in result { is_mistake_in(section, mistake) }
  claim lists_overlaps(result, section)

  statements = section.statements
  first_overlaps(statements.map(statement => special_dates(statement.rule)))
    .map(overlap => Mistake {
      line: statements[overlap.later].line,
      animal: section.name,
      fault: :shared_date(statements[overlap.earlier].line),
    })
}

// Returns what kind of line this is, if it has a date before `start`.
fn dated_before(rule: Rule, start: Date) -> Dated? {
  match rule {
    :dated_fast(dates) if dates.any(range => range.first < start.day_number()) => :fast
    :special(special) if special.dates.ranges.any(range => range.first < start.day_number()) =>
      :special
    :add(supplement)
      if supplement.when is :dated(dates)
        and dates.ranges.any(range => range.first < start.day_number()) => :supplement
    :standing(some(from), _) if from < start => :change
    :end(last) if last < start => :end
    else => none
  }
}

// Such a date most likely has a mistyped year, and then the line would miss the intended day.
fn early_dates(section: Section) -> List<Mistake> {
  claim if has_no_repeat(section, :start) { result.is_empty() == has_no_early_date(section) }
  claim lists_early_dates(result, section)
  claim every mistake in result { is_mistake_in(section, mistake) }

  some(Statement { line: start_line, rule: :start(start) }) =
    section.statements.first_where(statement => statement.rule is :start(_)) else return []
  var mistakes = List<Mistake>()
  for statement in section.statements {
    if dated_before(statement.rule, start) is some(dated) {
      fault = Fault.before_start(dated, start_line)
      mistakes.push(Mistake { line: statement.line, animal: section.name, fault })
    }
  }

  mistakes
}
