// One animal's diet, and what it's served on each date.
import time { Date, DayNumber }
import ./date_set { DateSet, includes }
import ./menu { Menu, meal_in_turn }
import ./weekday { Weekday, Weekdays }

pub data WeeklyRule { weekdays: Weekdays, action: Action }
pub type Action = fast | feed(Menu)

pub type Diet {
  pub readonly name: Text,
  pub readonly start: Date,
  pub readonly end: Date?,  // The last day, if there is one.
  pub readonly usual: Menu,
  usual_weekdays: Weekdays = Weekdays.all(),
  pub readonly weekly: List<WeeklyRule> = [],
  pub readonly fasts: DateSet,
}
  // No weekday has two rules, and the usual menu has the weekdays that have none.
  claim every weekday: Weekday {
    @weekly.count(rule => rule.weekdays.has(weekday))
      == if @usual_weekdays.has(weekday) { 0 } else { 1 }
  }

pub type Serving = not_started | ended(Date) | fast | exception(Str) | usual(Str)

pub spec fn Diet.is_running(self, day: Int) -> Bool {
  @start.day_number() <= day and not (@end is some(last) and last.day_number() < day)
}

pub spec fn Diet.has_dated_fast(self, day: Int) -> Bool { includes(@fasts.ranges, day) }

spec fn Diet.is_fasting_day(self, day: Int) -> Bool {
  @has_dated_fast(day)
    or any rule in @weekly { rule.weekdays.has_day(day) and rule.action is :fast }
}

// How often the menu for these weekdays was served before `day`, counted one day at a time.
spec fn Diet.times_served(self, weekdays: Weekdays, day: Int) -> Int {
  decreases max(day - @start.day_number(), 0)
  claim 0 <= result <= max(day - @start.day_number(), 0)

  if day <= @start.day_number() { return 0 }
  was_served = @is_running(day - 1) and weekdays.has_day(day - 1) and not @has_dated_fast(day - 1)
  @times_served(weekdays, day - 1) + if was_served { 1 } else { 0 }
}

pub fn Diet.new(
  take name: Text,
  start: Date,
  end: Date?,
  take usual: Menu,
  take fasts: DateSet,
) -> Diet {
  claim result.name == old name and result.start == start and result.usual == old usual
  claim result.end == end and result.weekly.is_empty() and result.fasts == old fasts

  Diet { name, start, end, usual, fasts }
}

fn Diet.rule_for(self, weekday: Weekday) -> read WeeklyRule? {
  @weekly.first_where(rule => rule.weekdays.has(weekday))
}

pub fn Diet.add_weekly(edit self, take rule: WeeklyRule) {
  proved require every weekday in Weekday.all {
    not (rule.weekdays.has(weekday) and @weekly.any(earlier => earlier.weekdays.has(weekday)))
  }

  claim @weekly == old @weekly + [old rule]
  claim @name == old @name and @start == old @start and @usual == old @usual
  claim @end == old @end and @fasts == old @fasts

  @usual_weekdays.remove_all(rule.weekdays)
  @weekly.push(rule)
}

// This depends on nothing but the diet and the date, so the printed range can't change it.
pub fn Diet.serving_on(self, date: Date) -> Serving {
  spec today = date.day_number()
  spec is_running = @is_running(today)

  // Nothing is served on a fasting day, and no animal goes hungry on any other.
  claim if @is_fasting_day(today) { result is :fast | :not_started | :ended(_) }
  claim if is_running and not @is_fasting_day(today) { result is :exception(_) | :usual(_) }
  claim (result is :not_started) == (date < @start)
  claim (result is :ended(_)) == (date >= @start and not is_running)
  claim if result is :ended(last) { @end == last }

  // A weekday's rule beats the usual menu, and each menu goes on from where it was last served.
  claim if is_running and not @has_dated_fast(today) {
    every rule in @weekly {
      if rule.weekdays.has_day(today) and rule.action is :feed(menu) {
        result is :exception(meal)
          and meal == meal_in_turn(menu, @times_served(rule.weekdays, today))
      }
    }
  }

  claim if is_running
      and not @has_dated_fast(today)
      and not @weekly.any(rule => rule.weekdays.has_day(today)) {
    result is :usual(meal) and meal == meal_in_turn(@usual, @times_served(@usual_weekdays, today))
  }

  // No usual meal is skipped or repeated: its rotation moves on just when one is served.
  claim @times_served(@usual_weekdays, today + 1)
    == @times_served(@usual_weekdays, today) + if result is :usual(_) { 1 } else { 0 }

  day = date.day_number()
  if day < @start.day_number() { return :not_started }
  if @end is some(last) and date > last { return :ended(last) }
  if @fasts.has(day) { return :fast }
  rule = @rule_for(Weekday.on(day))
    else return :usual(@usual.meal_after(@servings_before(day, @usual_weekdays)))
  match rule.action {
    :fast => :fast
    :feed(menu) => :exception(menu.meal_after(@servings_before(day, rule.weekdays)))
  }
}

// Returns how often the menu for these weekdays was served before `day`. It counts whole
// stretches between fasts, so a date far from the start costs no more than a near one.
fn Diet.servings_before(self, day: DayNumber, weekdays: Weekdays) -> Size {
  proved require @is_running(day)
  claim result == @times_served(weekdays, day)

  @fasts.count_outside(weekdays, @start.day_number(), day)
}
