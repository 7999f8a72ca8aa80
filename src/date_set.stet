// Sets of dates, held as ranges so that a long one costs no more than a short one.
import time { DayNumber }
import ./calendar { Boundary }
import ./weekday { Weekdays }

// A range includes both its ends.
pub data DateRange { first: DayNumber, last: DayNumber } where first <= last

pub spec fn includes(ranges: [DateRange], day: Int) -> Bool {
  any range in ranges { range.first <= day <= range.last }
}

spec fn are_in_order(ranges: [DateRange]) -> Bool {
  every later in 0..ranges.size {
    every earlier in 0..later { ranges[earlier].last < ranges[later].first }
  }
}

pub type DateSet { pub readonly ranges: List<DateRange> }
  claim are_in_order(@ranges)

// The ranges may overlap, and come in any order.
pub fn DateSet.of(ranges: [DateRange]) -> DateSet {
  claim every day: Int { includes(result.ranges, day) == includes(ranges, day) }

  sorted = ranges.sorted_by(range => range.first)
  var merged = List<DateRange>()
  for at, range in sorted {
    invariant every done in merged {
      every later in sorted[at..] { done.first <= later.first }
    }

    invariant every day: Int { includes(merged, day) == includes(sorted[..at], day) }

    if edit merged.last() is some(latest) and range.first <= latest.last + 1 {
      latest.last = max(latest.last, range.last)
    } else {
      merged.push(range)
    }
  }

  DateSet { ranges: merged }
}

pub fn DateSet.union_of(sets: [DateSet]) -> DateSet {
  claim every day: Int {
    includes(result.ranges, day) == any set in sets { includes(set.ranges, day) }
  }

  var ranges = List<DateRange>()
  for set in sets { ranges.extend(set.ranges) }
  DateSet.of(ranges)
}

// Returns how many of the ranges are over before `day`.
fn DateSet.ranges_before(self, day: Int) -> Size {
  @ranges.partition_point(range => range.last < day)
}

fn DateSet.has_any(self, days: DateRange) -> Bool {
  @ranges.get(@ranges_before(days.first)) is some(next) and next.first <= days.last
}

pub fn DateSet.has(self, day: DayNumber) -> Bool {
  claim result == includes(@ranges, day)

  @has_any(DateRange { first: day, last: day })
}

pub spec fn share_a_date(first: DateSet, second: DateSet) -> Bool {
  any day: Int { includes(first.ranges, day) and includes(second.ranges, day) }
}

// This is quickest when `other` is the smaller set.
pub fn DateSet.overlaps(self, other: DateSet) -> Bool {
  claim result == share_a_date(self, other)

  proof ranges_meet(self, other)
  other.ranges.any(range => @has_any(range))
}

proof fn ranges_meet(first: DateSet, second: DateSet) {
  claim share_a_date(first, second) == any one in first.ranges {
    any other in second.ranges { one.first <= other.last and other.first <= one.last }
  }

  prove every one in first.ranges {
    every other in second.ranges {
      if one.first <= other.last and other.first <= one.last {
        includes(first.ranges, max(one.first, other.first))
          and includes(second.ranges, max(one.first, other.first))
      }
    }
  }
}

// Goes through the days in `start..end` one at a time.
pub spec fn DateSet.counted_outside(self, weekdays: Weekdays, start: Int, end: Int) -> Int {
  decreases max(end - start, 0)
  claim 0 <= result <= max(end - start, 0)

  if end <= start { return 0 }
  counts = weekdays.has_day(end - 1) and not includes(@ranges, end - 1)
  @counted_outside(weekdays, start, end - 1) + if counts { 1 } else { 0 }
}

// Returns how many of the days in `start..end` fall on these weekdays and aren't in the set.
pub fn DateSet.count_outside(self, weekdays: Weekdays, start: Boundary, end: Boundary) -> Size {
  require start <= end
  claim result == @counted_outside(weekdays, start, end)

  var count = 0, counted_to = start
  for at in @ranges_before(start)..@ranges.size {
    invariant start <= counted_to <= end and count == @counted_outside(weekdays, start, counted_to)
    invariant every done in @ranges[..at] { min(done.last + 1, end) <= counted_to }

    range = @ranges[at]
    if range.first >= end { break }
    if range.first > counted_to {
      proof counted_between_ranges(self, weekdays, start, counted_to, range.first)
      count += weekdays.count_in(counted_to, range.first)
    }

    proof uncounted_in_range(
      self,
      weekdays,
      at,
      start,
      max(counted_to, range.first),
      min(range.last + 1, end),
    )
    counted_to = min(range.last + 1, end)
  }

  // No range is left between here and `end`.
  proof counted_between_ranges(self, weekdays, start, counted_to, end)
  count + weekdays.count_in(counted_to, end)
}

proof fn counted_between_ranges(set: DateSet, weekdays: Weekdays, start: Int, from: Int, to: Int) {
  require start <= from <= to
  require from == to or every range in set.ranges { range.last < from or to <= range.first }
  decreases to - from
  claim set.counted_outside(weekdays, start, to)
    == set.counted_outside(weekdays, start, from) + weekdays.counted(from, to)

  if from < to { counted_between_ranges(set, weekdays, start, from, to - 1) }
}

proof fn uncounted_in_range(
  set: DateSet,
  weekdays: Weekdays,
  at: Int,
  start: Int,
  from: Int,
  to: Int,
) {
  require 0 <= at < set.ranges.size, set.ranges[at].first <= from <= to <= set.ranges[at].last + 1
  decreases to - from
  claim set.counted_outside(weekdays, start, to) == set.counted_outside(weekdays, start, from)

  if from < to { uncounted_in_range(set, weekdays, at, start, from, to - 1) }
}
