// Sets of dates, held as ranges so that a long one costs no more than a short one.
import time { DayNumber }
import ./weekday { Boundary, Weekdays }

// A range includes both its ends.
pub data DateRange { first: DayNumber, last: DayNumber } where first <= last

pub spec fn includes(ranges: [DateRange], day: Int) -> Bool {
  any range in ranges { range.first <= day <= range.last }
}

spec fn are_in_order(ranges: [DateRange]) -> Bool {
  every later in 0..ranges.size {
    every earlier in 0..later { ranges[earlier].last < ranges[later].first }
  }
}

pub type DateSet { pub readonly ranges: List<DateRange> }
  claim are_in_order(@ranges)

// The ranges may overlap, and come in any order.
pub fn DateSet.of(ranges: [DateRange]) -> DateSet {
  claim every day: Int { includes(result.ranges, day) == includes(ranges, day) }

  var merged = List<DateRange>()
  for range in ranges.sorted_by(range => range.first) {
    if edit merged.last() is some(latest) and range.first <= latest.last + 1 {
      latest.last = max(latest.last, range.last)
    } else {
      merged.push(range)
    }
  }

  DateSet { ranges: merged }
}

pub fn DateSet.union_of(sets: [DateSet]) -> DateSet {
  claim every day: Int {
    includes(result.ranges, day) == any set in sets { includes(set.ranges, day) }
  }

  var ranges = List<DateRange>()
  for set in sets { ranges.extend(set.ranges) }
  DateSet.of(ranges)
}

// Returns how many of the ranges are over before `day`.
fn DateSet.ranges_before(self, day: Int) -> Size {
  @ranges.partition_point(range => range.last < day)
}

fn DateSet.has_any(self, days: DateRange) -> Bool {
  @ranges.get(@ranges_before(days.first)) is some(next) and next.first <= days.last
}

pub fn DateSet.has(self, day: DayNumber) -> Bool {
  claim result == includes(@ranges, day)

  @has_any(DateRange { first: day, last: day })
}

pub spec fn share_a_date(first: DateSet, second: DateSet) -> Bool {
  any day: Int { includes(first.ranges, day) and includes(second.ranges, day) }
}

// This is quickest when `other` is the smaller set.
pub fn DateSet.overlaps(self, other: DateSet) -> Bool {
  claim result == share_a_date(self, other)

  other.ranges.any(range => @has_any(range))
}

// Goes through the days in `start..end` one at a time.
pub spec fn DateSet.counted_outside(self, weekdays: Weekdays, start: Int, end: Int) -> Int {
  decreases max(end - start, 0)
  claim 0 <= result <= max(end - start, 0)

  if end <= start { return 0 }
  counts = weekdays.has_day(end - 1) and not includes(@ranges, end - 1)
  @counted_outside(weekdays, start, end - 1) + if counts { 1 } else { 0 }
}

// Returns how many of the days in `start..end` fall on these weekdays and aren't in the set.
pub fn DateSet.count_outside(self, weekdays: Weekdays, start: Boundary, end: Boundary) -> Size {
  require start <= end
  claim result == @counted_outside(weekdays, start, end)

  var count = 0, counted_to = start
  for at in @ranges_before(start)..@ranges.size {
    range = @ranges[at]
    if range.first >= end { break }
    if range.first > counted_to { count += weekdays.count_in(counted_to, range.first) }
    counted_to = min(range.last + 1, end)
  }

  count + weekdays.count_in(counted_to, end)
}
