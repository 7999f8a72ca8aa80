// What makes a diet file valid, for claims to use. None of this runs.
import ./date_set { share_a_date }
import ./mistakes { Mistake, Topic, animal_key }
import ./schedule { names, undated }
import ./syntax { Rule, Section }

// A change to the usual menu doesn't stand in for this.
pub const feed_line: Topic = :standing(undated, :usual_menu)

pub spec fn is_about(rule: Rule, topic: Topic) -> Bool {
  match topic {
    :start => rule is :start(_)
    :end => rule is :end(_)
    :standing(from, subject) => match rule {
      :start(_) | :end(_) | :dated_fast(_) | :special(_) | :add(_) => false
      :standing(none, effect) => from == undated and names(effect, subject)
      :standing(some(date), effect) => from == date.day_number() and names(effect, subject)
    }
  }
}

pub spec fn has_line_about(section: Section, topic: Topic) -> Bool {
  any statement in section.statements { is_about(statement.rule, topic) }
}

// Whether the statement at `later` is about a topic that the one at `earlier` has settled.
pub spec fn is_repeat(section: Section, topic: Topic, earlier: Int, later: Int) -> Bool {
  0 <= earlier < later < section.statements.size
    and is_about(section.statements[earlier].rule, topic)
    and is_about(section.statements[later].rule, topic)
}

// Whether the statements at these positions are special meals that share a date.
pub spec fn is_overlap(section: Section, earlier: Int, later: Int) -> Bool {
  0 <= earlier < later < section.statements.size
    and section.statements[earlier].rule is :special(first)
    and section.statements[later].rule is :special(second)
    and share_a_date(first.dates, second.dates)
}

pub spec fn is_early(dated: Rule, starting: Rule) -> Bool {
  starting is :start(start) and match dated {
    :start(_) | :standing(none, _) => false
    :end(date) | :standing(some(date), _) => date < start
    :special(special) => any range in special.dates.ranges { range.first < start.day_number() }
    :add(supplement) => supplement.when is :dated(dates)
      and any range in dates.ranges { range.first < start.day_number() }
    :dated_fast(dates) => any range in dates { range.first < start.day_number() }
  }
}

pub spec fn is_valid_section(section: Section) -> Bool {
  has_line_about(section, :start)
    and has_line_about(section, feed_line)
    and every topic: Topic { has_no_repeat(section, topic) }
    and has_no_overlap(section)
    and has_no_early_date(section)
}

pub spec fn has_no_overlap(section: Section) -> Bool {
  every later in 0..section.statements.size {
    every earlier in 0..later { not is_overlap(section, earlier, later) }
  }
}

pub spec fn has_no_repeat(section: Section, topic: Topic) -> Bool {
  every later in 0..section.statements.size {
    every earlier in 0..later { not is_repeat(section, topic, earlier, later) }
  }
}

pub spec fn has_no_early_date(section: Section) -> Bool {
  every dated in section.statements {
    every starting in section.statements { not is_early(dated.rule, starting.rule) }
  }
}

// Whether the section has this mistake, on the very lines that it names.
pub spec fn is_mistake_in(section: Section, mistake: Mistake) -> Bool {
  statements = section.statements
  mistake.animal == section.name and match mistake.fault {
    :no_start => mistake.line == section.line and not has_line_about(section, :start)
    :no_feed => mistake.line == section.line and not has_line_about(section, feed_line)
    :settled_twice(topic, first_line) => any later in 0..statements.size {
      statements[later].line == mistake.line and any earlier in 0..later {
        statements[earlier].line == first_line and is_repeat(section, topic, earlier, later)
      }
    }
    :shared_date(first_line) => any later in 0..statements.size {
      statements[later].line == mistake.line and any earlier in 0..later {
        statements[earlier].line == first_line
          and is_overlap(section, earlier, later)
          and every before in 0..earlier { not is_overlap(section, before, later) }
      }
    }
    :before_start(_, start_line) => any dated in statements {
      dated.line == mistake.line and any starting in statements {
        starting.line == start_line and is_early(dated.rule, starting.rule)
      }
    }
    :second_diet(_) => false
  }
}

// Whether each line that repeats a topic is among the mistakes, for that topic.
pub spec fn lists_repeats(mistakes: [Mistake], section: Section, topic: Topic) -> Bool {
  every later in 0..section.statements.size { lists_repeat(mistakes, section, topic, later) }
}

pub spec fn lists_repeat(mistakes: [Mistake], section: Section, topic: Topic, later: Int) -> Bool {
  every earlier in 0..later {
    if is_repeat(section, topic, earlier, later) {
      any mistake in mistakes {
        mistake.line == section.statements[later].line
          and mistake.fault is :settled_twice(listed, _)
          and listed == topic
      }
    }
  }
}

pub spec fn lists_overlaps(mistakes: [Mistake], section: Section) -> Bool {
  every later in 0..section.statements.size {
    every earlier in 0..later {
      if is_overlap(section, earlier, later) {
        any mistake in mistakes {
          mistake.line == section.statements[later].line and mistake.fault is :shared_date(_)
        }
      }
    }
  }
}

pub spec fn lists_missing_lines(mistakes: [Mistake], section: Section) -> Bool {
  (has_line_about(section, :start)
      or any mistake in mistakes { mistake.line == section.line and mistake.fault is :no_start })
    and (has_line_about(section, feed_line)
      or any mistake in mistakes { mistake.line == section.line and mistake.fault is :no_feed })
}

// A diet with two `start` lines has no one start to be before.
pub spec fn lists_early_dates(mistakes: [Mistake], section: Section) -> Bool {
  not has_no_repeat(section, :start) or every dated in section.statements {
    every starting in section.statements {
      if is_early(dated.rule, starting.rule) {
        any mistake in mistakes {
          mistake.line == dated.line and mistake.fault is :before_start(_, _)
        }
      }
    }
  }
}

pub spec fn lists_mistakes_in(mistakes: [Mistake], section: Section) -> Bool {
  lists_missing_lines(mistakes, section)
    and lists_overlaps(mistakes, section)
    and lists_early_dates(mistakes, section)
    and every topic: Topic { lists_repeats(mistakes, section, topic) }
}

pub spec fn is_same_animal(sections: [Section], earlier: Int, later: Int) -> Bool {
  0 <= earlier < later < sections.size
    and animal_key(sections[earlier].name) == animal_key(sections[later].name)
}

pub spec fn has_no_second_diet(sections: [Section]) -> Bool {
  every later in 0..sections.size {
    every earlier in 0..later { not is_same_animal(sections, earlier, later) }
  }
}

pub spec fn is_second_diet(sections: [Section], mistake: Mistake) -> Bool {
  mistake.fault is :second_diet(first_line) and any later in 0..sections.size {
    sections[later].line == mistake.line
      and sections[later].name == mistake.animal
      and any earlier in 0..later {
        sections[earlier].line == first_line and is_same_animal(sections, earlier, later)
      }
  }
}

pub spec fn lists_second_diets(mistakes: [Mistake], sections: [Section]) -> Bool {
  every later in 0..sections.size {
    every earlier in 0..later {
      if is_same_animal(sections, earlier, later) {
        any mistake in mistakes {
          mistake.line == sections[later].line and mistake.fault is :second_diet(_)
        }
      }
    }
  }
}

pub spec fn is_valid_file(sections: [Section]) -> Bool {
  has_no_second_diet(sections) and every section in sections { is_valid_section(section) }
}
