// One animal's diet, and what it's served on each date.
import time { Date, DayNumber }
import ./date_set { DateSet, includes, share_a_date }
import ./menu { Menu, meal_in_turn }
import ./schedule { Schedule, StandingRule, decides, is_in_force }
import ./supplement { Supplement }
import ./weekday { Weekdays }

// A line of special meals, which has one rotation for all its dates.
pub data Special { dates: DateSet, menu: Menu }

pub type Diet {
  pub readonly name: Text,
  pub readonly start: Date,
  pub readonly end: Date?,  // The last day, if there is one.
  pub readonly schedule: Schedule,
  pub readonly fasts: DateSet,
  pub readonly specials: List<Special>,
  pub readonly supplements: List<Supplement>,  // These are in the order of their lines.
  overridden: DateSet,
}
  claim share_no_date(@specials) and are_from(@specials, @start)
  // The standing rules lose just the dates of fasts and special meals.
  claim every day: Int {
    includes(@overridden.ranges, day)
      == (includes(@fasts.ranges, day)
        or any special in @specials { includes(special.dates.ranges, day) })
  }

pub spec fn share_no_date(specials: [Special]) -> Bool {
  every later in 0..specials.size {
    every earlier in 0..later {
      not share_a_date(specials[earlier].dates, specials[later].dates)
    }
  }
}

pub spec fn are_from(specials: [Special], start: Date) -> Bool {
  every special in specials {
    every range in special.dates.ranges { range.first >= start.day_number() }
  }
}

pub type Serving = not_started | ended(Date) | fast | special(Str) | exception(Str) | usual(Str)

pub spec fn Diet.is_running(self, day: Int) -> Bool {
  @start.day_number() <= day and not (@end is some(last) and last.day_number() < day)
}

pub spec fn Diet.has_dated_fast(self, day: Int) -> Bool { includes(@fasts.ranges, day) }

pub spec fn Diet.has_special(self, day: Int) -> Bool {
  any special in @specials { includes(special.dates.ranges, day) }
}

// Whether the precedence gives this day to a line of special meals.
pub spec fn Diet.serves(self, special: Special, day: Int) -> Bool {
  @is_running(day) and not @has_dated_fast(day) and includes(special.dates.ranges, day)
}

// Whether the precedence gives this day to a standing rule.
pub spec fn Diet.follows(self, rule: StandingRule, day: Int) -> Bool {
  @is_running(day)
    and not @has_dated_fast(day)
    and not @has_special(day)
    and decides(@schedule.rules, rule, day)
}

spec fn Diet.is_fasting_day(self, day: Int) -> Bool {
  @has_dated_fast(day)
    or any rule in @schedule.rules { rule.effect is :fast(_) and @follows(rule, day) }
}

// How often a rule's menu was served before `day`, counted one day at a time.
pub spec fn Diet.times_served(self, rule: StandingRule, day: Int) -> Int {
  decreases max(day - @start.day_number(), 0)
  claim 0 <= result <= max(day - @start.day_number(), 0)
  claim if day <= rule.from { result == 0 }  // So a change's menu begins at its first entry.

  if day <= @start.day_number() { return 0 }
  @times_served(rule, day - 1) + if @follows(rule, day - 1) { 1 } else { 0 }
}

pub spec fn Diet.times_special_served(self, special: Special, day: Int) -> Int {
  decreases max(day - @start.day_number(), 0)
  claim 0 <= result <= max(day - @start.day_number(), 0)

  if day <= @start.day_number() { return 0 }
  @times_special_served(special, day - 1) + if @serves(special, day - 1) { 1 } else { 0 }
}

pub fn Diet.new(
  take name: Text,
  start: Date,
  end: Date?,
  take schedule: Schedule,
  take fasts: DateSet,
  take specials: List<Special>,
  take supplements: List<Supplement>,
) -> Diet {
  proved require share_no_date(specials), are_from(specials, start)
  claim result.name == old name and result.start == start and result.end == end
  claim result.schedule == old schedule and result.fasts == old fasts
  claim result.specials == old specials and result.supplements == old supplements

  var ranges = copy fasts.ranges
  for special in specials { ranges.extend(special.dates.ranges) }
  Diet { name, start, end, schedule, fasts, specials, supplements, overridden: DateSet.of(ranges) }
}

// This depends on nothing but the diet and the date, so the printed range can't change it.
pub fn Diet.serving_on(self, date: Date) -> Serving {
  spec today = date.day_number()
  spec is_running = @is_running(today)

  // Nothing is served on a fasting day, and no animal goes hungry on any other.
  claim if @is_fasting_day(today) { result is :fast | :not_started | :ended(_) }
  claim if is_running and not @is_fasting_day(today) {
    result is :special(_) | :exception(_) | :usual(_)
  }

  claim (result is :not_started) == (date < @start)
  claim (result is :ended(_)) == (date >= @start and not is_running)
  claim if result is :ended(last) { @end == last }

  // A special meal gives way only to a dated fast, and goes on from where its line was last served.
  claim (result is :special(_)) == any special in @specials { @serves(special, today) }
  claim every special in @specials {
    if @serves(special, today) {
      result is :special(meal)
        and meal == meal_in_turn(special.menu, @times_special_served(special, today))
    }
  }

  // Any other meal is from the rule in force, and goes on from where that was last served.
  claim if result is :exception(_) | :usual(_) {
    any rule in @schedule.rules { @follows(rule, today) }
  }

  claim every rule in @schedule.rules {
    if @follows(rule, today) {
      match rule.effect {
        :feed(menu) =>
          result is :usual(meal) and meal == meal_in_turn(menu, @times_served(rule, today))
        :exception(_, menu) =>
          result is :exception(meal) and meal == meal_in_turn(menu, @times_served(rule, today))
        :fast(_) => result is :fast
        :usual(_) => false  // No day follows `usual on`, which leaves its days to the usual menu.
      }
    }
  }

  // No usual meal is skipped or repeated: its rotation moves on just when one is served.
  claim every rule in @schedule.rules {
    if is_in_force(@schedule.rules, rule, :usual_menu, today) {
      @times_served(rule, today + 1)
        == @times_served(rule, today) + if result is :usual(_) { 1 } else { 0 }
    }
  }

  day = date.day_number()
  if day < @start.day_number() { return :not_started }
  if @end is some(last) and date > last { return :ended(last) }
  if @fasts.has(day) { return :fast }
  if @specials.first_where(each => each.dates.has(day)) is some(special) {
    return :special(special.menu.meal_after(@special_servings_before(day, special)))
  }

  rule = @schedule.rule_on(day)
  match rule.effect {
    :feed(menu) => :usual(menu.meal_after(@servings_before(day, rule)))
    :exception(_, menu) => :exception(menu.meal_after(@servings_before(day, rule)))
    :fast(_) => :fast
    :usual(_) => panic("`usual on` leaves its days to the usual menu")
  }
}

fn Diet.servings_before(self, day: DayNumber, rule: StandingRule) -> Size {
  proved require @follows(rule, day)
  claim result == @times_served(rule, day)

  @schedule.count_days(rule, @overridden, @start.day_number(), day)
}

fn Diet.special_servings_before(self, day: DayNumber, special: Special) -> Size {
  proved require @specials.has(special) and @is_running(day)
  claim result == @times_special_served(special, day)

  var servings = 0
  spec var counted_to: Int = @start.day_number()
  for at, range in special.dates.ranges {
    // The days from the start up to `counted_to` have been counted.
    invariant @start.day_number() <= counted_to <= day
    invariant servings == @times_special_served(special, counted_to)
    invariant every done in special.dates.ranges[..at] { min(done.last + 1, day) <= counted_to }

    if range.first >= day { break }
    proof unserved_between_ranges(self, special, counted_to, range.first)
    servings += @fasts.count_outside(Weekdays.all(), range.first, min(range.last + 1, day))
    spec counted_to = min(range.last + 1, day)
  }

  proof unserved_between_ranges(self, special, counted_to, day)
  servings
}

proof fn unserved_between_ranges(diet: Diet, special: Special, from: Int, to: Int) {
  require from <= to
  require from == to
    or every range in special.dates.ranges { range.last < from or to <= range.first }
  decreases to - from
  claim diet.times_special_served(special, to) == diet.times_special_served(special, from)

  if from < to { unserved_between_ranges(diet, special, from, to - 1) }
}
