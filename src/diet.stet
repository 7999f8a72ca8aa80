// One animal's diet, and what it's served on each date.
import time { Date, DayNumber }
import ./menu { Menu }
import ./weekday { Boundary, Weekday, Weekdays }

pub data WeeklyRule { line: Int, weekdays: Weekdays, action: Action }
pub type Action = fast | feed(Menu)

// A fast on given dates, which includes both its ends.
pub data Fast { first: DayNumber, last: DayNumber } where first <= last

pub type Diet {
  pub readonly name: Text,
  pub readonly start: Date,
  usual: Menu,
  usual_weekdays: Weekdays = Weekdays.all(),
  weekly: List<WeeklyRule> = [],
  fasts: List<Fast> = [],  // These are sorted by their first days, and may overlap.
}

pub type Serving = not_started | fast | exception(Str) | usual(Str)

// A weekday that already has a rule.
pub data Clash { weekday: Weekday, earlier_line: Int }

pub fn Diet.new(take name: Text, start: Date, take usual: Menu) -> Diet {
  Diet { name, start, usual }
}

fn Diet.rule_for(self, weekday: Weekday) -> read WeeklyRule? {
  @weekly.first_where(rule => rule.weekdays.has(weekday))
}

pub fn Diet.add_weekly(edit self, take rule: WeeklyRule) {
  for weekday in Weekday.all {
    if rule.weekdays.has(weekday) and @rule_for(weekday) is some(earlier) {
      fail Clash { weekday, earlier_line: earlier.line }
    }
  }

  @usual_weekdays.remove_all(rule.weekdays)
  @weekly.push(rule)
}

pub fn Diet.add_fast(edit self, fast: Fast) {
  @fasts.insert(@fasts.partition_point(other => other.first <= fast.first), fast)
}

// This depends on nothing but the diet and the date, so the printed range can't change it.
pub fn Diet.serving_on(self, date: Date) -> Serving {
  day = date.day_number()
  if day < @start.day_number() { return :not_started }
  if @fasts.any(fast => fast.first <= day <= fast.last) { return :fast }
  rule = @rule_for(Weekday.on(day))
    else return :usual(@usual.meal_after(@servings_before(day, @usual_weekdays)))
  match rule.action {
    :fast => :fast
    :feed(menu) => :exception(menu.meal_after(@servings_before(day, rule.weekdays)))
  }
}

// Returns how often the menu for these weekdays was served before `day`. It counts whole
// stretches between fasts, so a date far from the start costs no more than a near one.
fn Diet.servings_before(self, day: DayNumber, weekdays: Weekdays) -> Size {
  var servings = 0, counted_to: Boundary = @start.day_number()
  for fast in @fasts {
    if fast.first >= day { break }
    if fast.first > counted_to { servings += weekdays.count_in(counted_to, fast.first) }
    counted_to = max(counted_to, min(fast.last + 1, day))
  }

  servings + weekdays.count_in(counted_to, day)
}
