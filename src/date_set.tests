import ./weekday { Weekday }

// There are few days, so that ranges often touch and overlap.
type Day = Int where -10 <= it <= 20
type Length = Int where 0 <= it <= 5

test "a set has and counts the days that a walk through its ranges finds" (
  drawn: List<(Day, Length)>,
  chosen: List<Weekday>,
  start: Day,
) {
  ranges = drawn.map(((first, length)) => DateRange { first, last: first + length })
  dates = DateSet.of(ranges)
  var weekdays = Weekdays.empty(), outside = 0
  for weekday in chosen { weekdays.add(weekday) }
  for day in start..30 {
    is_named = ranges.any(range => range.first <= day <= range.last)
    expect dates.has(day) == is_named
    expect dates.count_outside(weekdays, start, day) == outside
    if chosen.has(Weekday.on(day)) and not is_named { outside += 1 }
  }
}
