import time { DayNumber }

pub table Weekday | title: Str {
  monday          | "Monday"
  tuesday         | "Tuesday"
  wednesday       | "Wednesday"
  thursday        | "Thursday"
  friday          | "Friday"
  saturday        | "Saturday"
  sunday          | "Sunday"
}

// Day 0, which is 1970-01-01, was a Thursday.
pub fn Weekday.on(day: DayNumber) -> Weekday { Weekday.all[(day + 3).floor_mod(7)] }

test "weekdays agree with the calendar" (date: time.Date) {
  expect Int(Weekday.on(date.day_number())) + 1 == date.weekday()
}
