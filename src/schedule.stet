// A diet's usual menus and weekday rules, and which of them decides each day as they change.
import time { Date, DayNumber }
import ./calendar { Boundary, first_day, last_day }
import ./date_set { DateSet, includes }
import ./menu { Menu }
import ./weekday { Weekday, Weekdays, weekday_of }

// A line with no date counts as from the day before the first that there is, so that every change
// comes after it, even one that's dated on the start.
pub const undated = first_day - 1
pub type Since = Int where undated <= it <= last_day

// The first day of a rule whose line has this `from` date, or has none.
pub fn since(from: Date?) -> Since { from?.day_number() else undated }

// A rule that holds until a later-dated one names the same subject.
pub data StandingRule { from: Since, effect: Effect }
pub type Effect = feed(Menu) | exception(Weekdays, Menu) | fast(Weekdays) | usual(Weekdays)
pub type Subject = usual_menu | weekday(Weekday)

pub spec fn names(effect: Effect, subject: Subject) -> Bool {
  match effect {
    :feed(_) => subject is :usual_menu
    :exception(weekdays, _) | :fast(weekdays) | :usual(weekdays) =>
      subject is :weekday(weekday) and weekdays.has(weekday)
  }
}

pub spec fn is_in_force(
  rules: [StandingRule],
  rule: StandingRule,
  subject: Subject,
  day: Int,
) -> Bool {
  names(rule.effect, subject) and rule.from <= day and not any later in rules {
    names(later.effect, subject) and rule.from < later.from <= day
  }
}

// The weekday's rule in force beats the usual menu in force, unless it says `usual`.
pub spec fn decides(rules: [StandingRule], rule: StandingRule, day: Int) -> Bool {
  match rule.effect {
    :exception(_, _) | :fast(_) => is_in_force(rules, rule, :weekday(weekday_of(day)), day)
    :usual(_) => false
    :feed(_) => is_in_force(rules, rule, :usual_menu, day) and every other in rules {
      if is_in_force(rules, other, :weekday(weekday_of(day)), day) { other.effect is :usual(_) }
    }
  }
}

pub spec fn are_tied(first: StandingRule, second: StandingRule) -> Bool {
  first.from == second.from and any subject: Subject {
    names(first.effect, subject) and names(second.effect, subject)
  }
}

// Whether there's always a usual menu, and neither it nor a weekday has two rules from one date.
pub spec fn settle_every_day(rules: [StandingRule]) -> Bool {
  (any rule in rules { rule.from == undated and rule.effect is :feed(_) })
    and every later in 0..rules.size {
      every earlier in 0..later { not are_tied(rules[earlier], rules[later]) }
    }
}

pub type Schedule { pub readonly rules: List<StandingRule> }
  claim settle_every_day(@rules)
  claim every later in 0..@rules.size {
    every earlier in 0..later { @rules[earlier].from <= @rules[later].from }
  }

pub fn Schedule.of(take rules: List<StandingRule>) -> Schedule {
  proved require settle_every_day(rules)
  claim is_permutation(result.rules, old rules)

  rules.sort_by(rule => rule.from)
  Schedule { rules }
}

pub fn Effect.weekdays(self) -> Weekdays {
  match self {
    :feed(_) => Weekdays.empty()
    :exception(weekdays, _) | :fast(weekdays) | :usual(weekdays) => weekdays
  }
}

fn Schedule.begun_by(self, day: DayNumber) -> [StandingRule] {
  @rules[..@rules.partition_point(rule => rule.from <= day)]
}

// Returns the one rule that decides this day.
pub fn Schedule.rule_on(self, day: DayNumber) -> read StandingRule {
  claim @rules.has(result) and decides(@rules, result, day)
  claim every rule in @rules {
    if decides(@rules, rule, day) { rule == result }
  }

  weekday = Weekday.on(day)
  begun = @begun_by(day)
  if begun.last_where(rule => rule.effect.weekdays().has(weekday)) is some(weekly) {
    if weekly.effect is not :usual(_) { return weekly }
  }

  begun.last_where(rule => rule.effect is :feed(_)) else panic("there's always a usual menu")
}

// Goes through the days in `start..end` one at a time.
pub spec fn Schedule.counted(
  self,
  rule: StandingRule,
  skipped: DateSet,
  start: Int,
  end: Int,
) -> Int {
  decreases max(end - start, 0)
  claim 0 <= result <= max(end - start, 0)

  if end <= start { return 0 }
  counts = decides(@rules, rule, end - 1) and not includes(skipped.ranges, end - 1)
  @counted(rule, skipped, start, end - 1) + if counts { 1 } else { 0 }
}

// Returns how many of the days in `start..day` were decided by the rule that decides `day`, apart
// from the skipped ones. It counts whole stretches between changes, so a date far from the start
// costs no more than a near one.
pub fn Schedule.count_days(
  self,
  rule: StandingRule,
  skipped: DateSet,
  start: DayNumber,
  day: DayNumber,
) -> Size {
  proved require start <= day and decides(@rules, rule, day)
  claim result == @counted(rule, skipped, start, day)

  is_usual = rule.effect is :feed(_)
  var weekdays = if is_usual { Weekdays.all() } else { rule.effect.weekdays() }
  var count = 0, counted_to: Boundary = max(start, rule.from)
  begun = @begun_by(day)
  for at, other in begun {
    // The days from the rule's first up to `counted_to` have been counted.
    invariant max(start, rule.from) <= counted_to <= day
    invariant count == @counted(rule, skipped, start, counted_to)

    // `weekdays` are the ones that the rule has in the stretch that ends at this change.
    invariant every weekday: Weekday { weekdays.has(weekday) == @keeps(rule, weekday, at) }

    if other.from > counted_to {
      proof decided_by_weekday(self, rule, weekdays, at, counted_to, other.from)

      // So the stretch can be counted by its weekdays.
      proof counted_by_weekday(self, rule, skipped, weekdays, start, counted_to, other.from)
      count += skipped.count_outside(weekdays, counted_to, other.from)
      counted_to = other.from
    }

    if is_usual and other.effect is :usual(returned) {
      weekdays.add_all(returned)
    } else if is_usual or other.from > rule.from {
      weekdays.remove_all(other.effect.weekdays())
    }
  }

  proof decided_by_weekday(self, rule, weekdays, begun.size, counted_to, day)
  proof counted_by_weekday(self, rule, skipped, weekdays, start, counted_to, day)
  count + skipped.count_outside(weekdays, counted_to, day)
}

// Whether a rule has this weekday, going by just the first `done` rules.
spec fn Schedule.keeps(self, rule: StandingRule, weekday: Weekday, done: Int) -> Bool {
  if done <= 0 or done > @rules.size {
    return rule.effect is :feed(_) or names(rule.effect, :weekday(weekday))
  }

  latest = @rules[done - 1]
  if names(latest.effect, :weekday(weekday)) {
    if rule.effect is :feed(_) { return latest.effect is :usual(_) }
    if latest.from > rule.from { return false }
  }

  @keeps(rule, weekday, done - 1)
}

proof fn keeps_its_weekdays(schedule: Schedule, rule: StandingRule, weekday: Weekday, done: Int) {
  require 0 <= done <= schedule.rules.size
  decreases done

  spec rules = schedule.rules
  spec subject = Subject.weekday(weekday)
  claim if rule.effect is not :feed(_) {
    schedule.keeps(rule, weekday, done)
      == (names(rule.effect, subject) and every at in 0..done {
        not (names(rules[at].effect, subject) and rules[at].from > rule.from)
      })
  }

  claim if rule.effect is :feed(_) {
    schedule.keeps(rule, weekday, done) == every at in 0..done {
      not names(rules[at].effect, subject)
        or rules[at].effect is :usual(_)
        or any later in 0..done {
          names(rules[later].effect, subject) and rules[later].from > rules[at].from
        }
    }
  }

  if done > 0 { keeps_its_weekdays(schedule, rule, weekday, done - 1) }
}

// Between two changes, the weekday is all that matters.
proof fn decided_by_weekday(
  schedule: Schedule,
  rule: StandingRule,
  weekdays: Weekdays,
  done: Int,
  from: Int,
  to: Int,
) {
  require 0 <= done <= schedule.rules.size, rule.from <= from <= to
  require is_in_force(schedule.rules, rule, :usual_menu, to)
    or rule.effect is :exception(_, _) | :fast(_)
  require every at in 0..done { schedule.rules[at].from <= from }
  require every at in done..schedule.rules.size { schedule.rules[at].from >= to }
  require every weekday: Weekday { weekdays.has(weekday) == schedule.keeps(rule, weekday, done) }
  claim every day in from..to { decides(schedule.rules, rule, day) == weekdays.has_day(day) } by {
    keeps_its_weekdays(schedule, rule, weekday_of(day), done)
  }
}

proof fn counted_by_weekday(
  schedule: Schedule,
  rule: StandingRule,
  skipped: DateSet,
  weekdays: Weekdays,
  start: Int,
  from: Int,
  to: Int,
) {
  require start <= from <= to
  require every day in from..to { decides(schedule.rules, rule, day) == weekdays.has_day(day) }
  decreases to - from
  claim schedule.counted(rule, skipped, start, to)
    == schedule.counted(rule, skipped, start, from) + skipped.counted_outside(weekdays, from, to)

  if from < to {
    counted_by_weekday(schedule, rule, skipped, weekdays, start, from, to - 1)
  }
}
