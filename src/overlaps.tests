import ./date_set { DateRange }

type Day = Int where 0 <= it <= 40
type Length = Int where 0 <= it <= 4
type Ranges = List<(Day, Length)> where it.size <= 3

fn days_in(ranges: Ranges) -> List<Int> {
  ranges.flat_map(((first, length)) => List.filled_by(length + 1, step => first + step))
}

test "each set is paired once, with the first that a comparison of every pair finds" (
  drawn: List<Ranges>,
) {
  var expected = List<Overlap>()
  for later, ranges in drawn {
    days = days_in(ranges)
    if drawn[..later].find_where(other => days_in(other).any(day => days.has(day)))
        is some(earlier) {
      expected.push(Overlap { earlier, later })
    }
  }

  sets = drawn.map(ranges => DateSet.of(ranges.map(((first, length)) => DateRange {
    first,
    last: first + length,
  })))

  expect first_overlaps(sets).sorted_by(overlap => overlap.later) == expected
}
