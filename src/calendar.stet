// The first and last dates that there are, as day numbers.
import time { Date }

pub const first_day: Int = Date { year: 0, month: 1, day: 1 }.day_number()
pub const last_day: Int = Date { year: 9999, month: 12, day: 31 }.day_number()

// An end of a range such as `start..end`. That leaves out `end`, so it may be after the last day.
pub type Boundary = Int where first_day <= it <= last_day + 1
