// Finds the sets of dates, in a list of them, that share a date with an earlier one.
import ./date_set { DateSet, share_a_date }

// Two positions in the list.
pub data Overlap { earlier: Size, later: Size }

// Whether `earlier` is the first set, from `low` on, that shares a date with `later`.
pub spec fn is_first_overlap(sets: [DateSet], low: Int, overlap: Overlap) -> Bool {
  0 <= low <= overlap.earlier < overlap.later < sets.size
    and share_a_date(sets[overlap.earlier], sets[overlap.later])
    and every before in low..overlap.earlier { not share_a_date(sets[before], sets[overlap.later]) }
}

// Pairs each such set with the first one that it shares a date with.
pub fn first_overlaps(sets: [DateSet]) -> List<Overlap> {
  claim every overlap in result { is_first_overlap(sets, 0, overlap) }
  claim every later in 0..sets.size {
    every earlier in 0..later {
      if share_a_date(sets[earlier], sets[later]) {
        any overlap in result { overlap.later == later }
      }
    }
  }

  var suspects = List<Size>()
  for at, set in sets {
    invariant every done in 0..at { sets[done].ranges.is_empty() or suspects.has(done) }

    if not set.ranges.is_empty() { suspects.push(at) }
  }

  search(sets, suspects, 0, sets.size)
}

// Looks in `low..high` for the first set that each suspect overlaps. A suspect is followed into
// just one half of those sets, since comparing every pair would be too slow for a long diet.
fn search(sets: [DateSet], suspects: [Size], low: Size, high: Size) -> List<Overlap> {
  proved require low <= high <= sets.size and every suspect in suspects { suspect < sets.size }
  decreases high - low
  claim every overlap in result {
    suspects.has(overlap.later) and overlap.earlier < high and is_first_overlap(sets, low, overlap)
  }

  claim every later in suspects {
    every earlier in low..min(high, later) {
      if share_a_date(sets[earlier], sets[later]) {
        any overlap in result { overlap.later == later }
      }
    }
  }

  if suspects.is_empty() or low == high { return [] }
  if high == low + 1 {
    return suspects
      .filter(later => later > low and sets[low].overlaps(sets[later]))
      .map(later => Overlap { earlier: low, later })
  }

  middle = (low + high) / 2
  first_half = DateSet.union_of(sets[low..middle])
  search(sets, suspects.filter(at => first_half.overlaps(sets[at])), low, middle)
    + search(sets, suspects.filter(at => not first_half.overlaps(sets[at])), middle, high)
}
