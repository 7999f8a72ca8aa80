test "weekdays agree with the calendar" (date: time.Date) {
  expect Int(Weekday.on(date.day_number())) + 1 == date.weekday()
}

test "every weekday reads and prints under its own name" {
  names = ["Monday", "Tuesday", "Wednesday", "Thursday", "Friday", "Saturday", "Sunday"]
  for offset, name in names {
    weekday = Weekday.on(Date { year: 2027, month: 1, day: 4 }.day_number() + offset)
    expect weekday.title == name
    expect Weekday.parse(name) == weekday and Weekday.parse(name[..3]) == weekday
  }
}

test "a weekday is its name, or its first three letters" {
  expect Weekday.parse(each("Thursday", "THU", "thu")) == :thursday
  expect Weekday.parse(each("", "t", "thur", "thursdays")) is none
}

fn in_range(first: Weekday, last: Weekday) -> List<Weekday> {
  var weekdays = Weekdays.empty()
  weekdays.add_range(first, last)
  Weekday.all.filter(weekday => weekdays.has(weekday))
}

test "a range includes both ends, and may go round the weekend" {
  expect in_range(:tuesday, :thursday) == [:tuesday, :wednesday, :thursday]
  expect in_range(:saturday, :monday) == [:monday, :saturday, :sunday]
  expect in_range(:friday, :friday) == [:friday]
}

test "2027 has 53 Fridays and 52 Saturdays" {
  start = time.Date { year: 2027, month: 1, day: 1 }.day_number()
  var weekdays = Weekdays.empty()
  weekdays.add(:friday)
  expect weekdays.count_in(start, start + 365) == 53
  weekdays.add(:saturday)
  expect weekdays.count_in(start, start + 365) == 105
}
