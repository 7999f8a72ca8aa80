// One animal's diet, and what it's served on each date.
import time { Date, DayNumber }
import ./date_set { DateSet, includes }
import ./menu { meal_in_turn }
import ./schedule { Schedule, StandingRule, decides, is_in_force }

pub type Diet {
  pub readonly name: Text,
  pub readonly start: Date,
  pub readonly end: Date?,  // The last day, if there is one.
  pub readonly schedule: Schedule,
  pub readonly fasts: DateSet,
}

pub type Serving = not_started | ended(Date) | fast | exception(Str) | usual(Str)

pub spec fn Diet.is_running(self, day: Int) -> Bool {
  @start.day_number() <= day and not (@end is some(last) and last.day_number() < day)
}

pub spec fn Diet.has_dated_fast(self, day: Int) -> Bool { includes(@fasts.ranges, day) }

// Whether the precedence gives this day to a standing rule.
pub spec fn Diet.follows(self, rule: StandingRule, day: Int) -> Bool {
  @is_running(day) and not @has_dated_fast(day) and decides(@schedule.rules, rule, day)
}

spec fn Diet.is_fasting_day(self, day: Int) -> Bool {
  @has_dated_fast(day)
    or any rule in @schedule.rules { rule.effect is :fast(_) and @follows(rule, day) }
}

// How often a rule's menu was served before `day`, counted one day at a time.
spec fn Diet.times_served(self, rule: StandingRule, day: Int) -> Int {
  decreases max(day - @start.day_number(), 0)
  claim 0 <= result <= max(day - @start.day_number(), 0)
  claim if day <= rule.from { result == 0 }  // So a change's menu begins at its first entry.

  if day <= @start.day_number() { return 0 }
  @times_served(rule, day - 1) + if @follows(rule, day - 1) { 1 } else { 0 }
}

pub fn Diet.new(
  take name: Text,
  start: Date,
  end: Date?,
  take schedule: Schedule,
  take fasts: DateSet,
) -> Diet {
  claim result.name == old name and result.start == start and result.end == end
  claim result.schedule == old schedule and result.fasts == old fasts

  Diet { name, start, end, schedule, fasts }
}

// This depends on nothing but the diet and the date, so the printed range can't change it.
pub fn Diet.serving_on(self, date: Date) -> Serving {
  spec today = date.day_number()
  spec is_running = @is_running(today)

  // Nothing is served on a fasting day, and no animal goes hungry on any other.
  claim if @is_fasting_day(today) { result is :fast | :not_started | :ended(_) }
  claim if is_running and not @is_fasting_day(today) { result is :exception(_) | :usual(_) }
  claim (result is :not_started) == (date < @start)
  claim (result is :ended(_)) == (date >= @start and not is_running)
  claim if result is :ended(last) { @end == last }

  // The meal is from the rule that the precedence picks, and goes on from where it was last served.
  claim if result is :exception(_) | :usual(_) {
    any rule in @schedule.rules { @follows(rule, today) }
  }

  claim every rule in @schedule.rules {
    if @follows(rule, today) {
      match rule.effect {
        :feed(menu) =>
          result is :usual(meal) and meal == meal_in_turn(menu, @times_served(rule, today))
        :exception(_, menu) =>
          result is :exception(meal) and meal == meal_in_turn(menu, @times_served(rule, today))
        :fast(_) | :usual(_) => result is :fast
      }
    }
  }

  // No usual meal is skipped or repeated: its rotation moves on just when one is served.
  claim every rule in @schedule.rules {
    if is_in_force(@schedule.rules, rule, :usual_menu, today) {
      @times_served(rule, today + 1)
        == @times_served(rule, today) + if result is :usual(_) { 1 } else { 0 }
    }
  }

  day = date.day_number()
  if day < @start.day_number() { return :not_started }
  if @end is some(last) and date > last { return :ended(last) }
  if @fasts.has(day) { return :fast }
  rule = @schedule.rule_on(day)
  match rule.effect {
    :feed(menu) => :usual(menu.meal_after(@servings_before(day, rule)))
    :exception(_, menu) => :exception(menu.meal_after(@servings_before(day, rule)))
    :fast(_) => :fast
    :usual(_) => panic("`usual on` leaves its days to the usual menu")
  }
}

fn Diet.servings_before(self, day: DayNumber, rule: StandingRule) -> Size {
  proved require @follows(rule, day)
  claim result == @times_served(rule, day)

  @schedule.count_days(rule, @fasts, @start.day_number(), day)
}
