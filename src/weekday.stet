// Days of the week, and counting how often they come round. A day is a date's day number.
import time { Date, DayNumber }
import ./calendar { Boundary }

pub table Weekday | title: Str {
  monday          | "Monday"
  tuesday         | "Tuesday"
  wednesday       | "Wednesday"
  thursday        | "Thursday"
  friday          | "Friday"
  saturday        | "Saturday"
  sunday          | "Sunday"
}

// A date's weekday by std's calendar. It shares no sum with this module, so it can judge them all.
pub spec fn calendar_weekday(date: Date) -> Weekday {
  match date.weekday() {
    1 => :monday
    2 => :tuesday
    3 => :wednesday
    4 => :thursday
    5 => :friday
    6 => :saturday
    else => :sunday
  }
}

// Day 0, which is 1970-01-01, was a Thursday, so a week began three days before it. Counted from
// that Monday, a day divides by 7 into whole weeks and its position in `Weekday.all`.
fn days_from_monday(day: Boundary) -> Int { day + 3 }

// The same count for claims, which may name any day, and mustn't share a slip with the code.
spec fn exact_days_from_monday(day: Int) -> Int { day + 3 }

pub fn Weekday.on(day: DayNumber) -> Weekday {
  claim every date: Date {
    if date.day_number() == day { result == calendar_weekday(date) }
  }

  Weekday.all[days_from_monday(day).floor_mod(7)]
}

pub spec fn weekday_of(day: Int) -> Weekday {
  Weekday.all[exact_days_from_monday(day).floor_mod(7)]
}

// Reads a name such as "Monday" or "mon", in any case.
pub fn Weekday.parse(word: Str) -> Weekday? {
  name = word.lower_ascii()
  Weekday.all.first_where(weekday => name == weekday.name or name == weekday.name[..3])
}

pub type Weekdays { is_chosen: [Bool; 7] = [false; 7] }

pub fn Weekdays.empty() -> Weekdays {
  claim every weekday: Weekday { not result.has(weekday) }

  Weekdays {}
}

pub fn Weekdays.all() -> Weekdays { Weekdays { is_chosen: [true; 7] } }

pub fn Weekdays.is_empty(self) -> Bool {
  claim result == not Weekday.all.any(weekday => @has(weekday))

  not @is_chosen.has(true)
}

pub fn Weekdays.has(self, weekday: Weekday) -> Bool { @is_chosen[Int(weekday)] }

pub fn Weekdays.add(edit self, weekday: Weekday) {
  claim every other: Weekday { @has(other) == (other == weekday or (old self).has(other)) }

  @is_chosen[Int(weekday)] = true
}

pub fn Weekdays.add_all(edit self, others: Weekdays) {
  claim every weekday: Weekday {
    @has(weekday) == ((old self).has(weekday) or others.has(weekday))
  }

  for index in 0..7 {
    if others.is_chosen[index] { @is_chosen[index] = true }
  }
}

pub fn Weekdays.remove_all(edit self, others: Weekdays) {
  claim every weekday: Weekday {
    @has(weekday) == ((old self).has(weekday) and not others.has(weekday))
  }

  for index in 0..7 {
    if others.is_chosen[index] { @is_chosen[index] = false }
  }
}

spec fn is_in_range(day: Int, first: Int, last: Int) -> Bool {
  if first <= last { first <= day <= last } else { day >= first or day <= last }
}

// Adds the days from `first` to `last`, going round the weekend if need be.
pub fn Weekdays.add_range(edit self, first: Weekday, last: Weekday) {
  claim every weekday: Weekday {
    @has(weekday) == ((old self).has(weekday) or is_in_range(Int(weekday), Int(first), Int(last)))
  }

  for offset in 0..=(Int(last) - Int(first)).floor_mod(7) {
    @add(Weekday.all[(Int(first) + offset) % 7])
  }
}

pub spec fn Weekdays.has_day(self, day: Int) -> Bool {
  @is_chosen[exact_days_from_monday(day).floor_mod(7)]
}

// The claims that count days all rest on `has_day`, and would still hold if it and the code were
// both a day out. This rules that out. It's a result in itself, so no other proof calls it.
pub proof fn has_day_follows_the_calendar(weekdays: Weekdays, date: Date) {
  claim weekdays.has_day(date.day_number()) == weekdays.has(calendar_weekday(date))
}

// Goes through the days in `start..end` one at a time.
pub spec fn Weekdays.counted(self, start: Int, end: Int) -> Int {
  decreases max(end - start, 0)
  claim 0 <= result <= max(end - start, 0)

  if end <= start { return 0 }
  @counted(start, end - 1) + if @has_day(end - 1) { 1 } else { 0 }
}

// Returns how many of the days in `start..end` fall on these weekdays.
pub fn Weekdays.count_in(self, start: Boundary, end: Boundary) -> Size {
  require start <= end
  claim result == @counted(start, end)

  proof tallies_count_days(self, start, end)
  @tally(end) - @tally(start)
}

// A running count that goes up by one after each day that falls on these weekdays.
fn Weekdays.tally(self, day: Boundary) -> Int {
  claim result == @exact_tally(day)

  weeks = days_from_monday(day).floor_div(7)
  days_this_week = days_from_monday(day).floor_mod(7)
  weeks * @is_chosen.count(is_chosen => is_chosen)
    + @is_chosen[..days_this_week].count(is_chosen => is_chosen)
}

spec fn Weekdays.exact_tally(self, day: Int) -> Int {
  exact_days_from_monday(day).floor_div(7) * @is_chosen.count(is_chosen => is_chosen)
    + @is_chosen[..exact_days_from_monday(day).floor_mod(7)].count(is_chosen => is_chosen)
}

proof fn tallies_count_days(weekdays: Weekdays, start: Int, end: Int) {
  require start <= end
  decreases end - start
  claim weekdays.counted(start, end) == weekdays.exact_tally(end) - weekdays.exact_tally(start)

  if start < end {
    tallies_count_days(weekdays, start, end - 1)
    prove weekdays.exact_tally(end)
      == weekdays.exact_tally(end - 1) + if weekdays.has_day(end - 1) { 1 } else { 0 }
  }
}
