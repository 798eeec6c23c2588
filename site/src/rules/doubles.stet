// A double is a day on which someone has two or more shifts.
import ./calendar { Day, day_limit, minutes_between }
import ./plan { Shift, first_to_start, last_to_end }
import ./real_time { minutes_passed }
import ./rests { ends_last, starts_first }
import ./stretches { Stretch, is_on, minutes_covered, stretch_of }

// `minutes` runs from the first start to the last end. `overlap` counts the minutes in which more
// than one of the shifts is going on.
pub data Double { minutes: Int, is_too_long: Bool, overlap: Int }

pub fn Double.is_bad(self) -> Bool { @is_too_long or @overlap > 0 }

spec fn are_two_on(shifts: [Shift], day: Day, minute: Int) -> Bool {
  any later in 0..shifts.size {
    any earlier in 0..later {
      is_on(shifts[earlier], day, minute) and is_on(shifts[later], day, minute)
    }
  }
}

pub spec fn is_double_of(double: Double?, shifts: [Shift], day: Day, limit: Int) -> Bool {
  found = double else return shifts.size < 2
  shifts.size >= 2
    and found.is_too_long == (found.minutes > limit)
    and (found.overlap > 0) == (any minute: Int { are_two_on(shifts, day, minute) })
    and any first in shifts {
      any last in shifts {
        starts_first(first, shifts)
          and ends_last(last, shifts)
          and found.minutes
            == minutes_passed(day * 1440 + first.start, day * 1440 + last.start + last.length)
      }
    }
}

pub fn double_of(shifts: [Shift], day: Day, limit: Int) -> Double? {
  require 0 <= day < day_limit
  claim is_double_of(result, shifts, day, limit)

  if shifts.size < 2 { return none }
  (first, last) = (try first_to_start(shifts), try last_to_end(shifts))
  minutes = minutes_between(first.starts(day), last.ends(day))
  Double { minutes, is_too_long: minutes > limit, overlap: overlap_of(shifts, day) }
}

fn overlap_of(shifts: [Shift], day: Day) -> Int {
  stretches = shifts.map(shift => stretch_of(shift, day))
  var shared = List<Stretch>()
  for place, later in stretches {
    for earlier in stretches[..place] {
      shared.push(Stretch { from: max(earlier.from, later.from), to: min(earlier.to, later.to) })
    }
  }

  minutes_covered(shared)
}
