// A double is a day on which someone has two or more shifts.
import ./calendar { Day, day_limit, minutes_between }
import ./plan { Shift, first_to_start, last_to_end }
import ./real_time { minutes_passed }
import ./rests { ends_last, starts_first }
import ./stretches {
  Stretch, every_minute, is_in_any, is_on, minutes_covered, stretch_of, stretches_of,
}

// `minutes` runs from the first start to the last end. `overlap` counts the minutes in which more
// than one of the shifts is going on.
pub data Double { minutes: Int, is_too_long: Bool, overlap: Int }

pub fn Double.is_bad(self) -> Bool { @is_too_long or @overlap > 0 }

spec fn are_two_on(shifts: [Shift], day: Day, minute: Int) -> Bool {
  any later in 0..shifts.size {
    any earlier in 0..later {
      is_on(shifts[earlier], day, minute) and is_on(shifts[later], day, minute)
    }
  }
}

pub spec fn is_double_of(double: Double?, shifts: [Shift], day: Day, limit: Int) -> Bool {
  found = double else return shifts.size < 2
  shifts.size >= 2
    and found.is_too_long == (found.minutes > limit)
    and found.overlap == every_minute().count(minute => are_two_on(shifts, day, minute))
    and any first in shifts {
      any last in shifts {
        starts_first(first, shifts)
          and ends_last(last, shifts)
          and found.minutes
            == minutes_passed(day * 1440 + first.start, day * 1440 + last.start + last.length)
      }
    }
}

pub fn double_of(shifts: [Shift], day: Day, limit: Int) -> Double? {
  require 0 <= day < day_limit
  claim is_double_of(result, shifts, day, limit)

  if shifts.size < 2 { return none }
  (first, last) = (try first_to_start(shifts), try last_to_end(shifts))
  minutes = minutes_between(first.starts(day), last.ends(day))
  Double { minutes, is_too_long: minutes > limit, overlap: overlap_of(shifts, day) }
}

fn overlap_of(shifts: [Shift], day: Day) -> Int {
  require 0 <= day < day_limit
  claim result == every_minute().count(minute => are_two_on(shifts, day, minute))

  var shared = List<Stretch>()
  for later in 0..shifts.size {
    invariant every minute: Int {
      is_in_any(shared, minute) == are_two_on(shifts[..later], day, minute)
    }

    shared.append(shared_with(shifts[later], shifts[..later], day))
  }

  minutes_covered(shared)
}

fn shared_with(shift: Shift, others: [Shift], day: Day) -> List<Stretch> {
  require 0 <= day < day_limit
  claim every minute: Int {
    is_in_any(result, minute)
      == (is_on(shift, day, minute) and any other in others { is_on(other, day, minute) })
  }

  own = stretch_of(shift, day)
  stretches_of(others, day)
    .map(it => Stretch { from: max(own.from, it.from), to: min(own.to, it.to) })
}
