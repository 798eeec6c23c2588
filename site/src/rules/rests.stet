// The rest that someone gets before each of their working days.
import ./calendar { Day, day_limit, minutes_between }
import ./plan { Shift, first_to_start, last_to_end }
import ./real_time { minutes_passed }

// `since` is the working day before. The minutes are negative if the two days' shifts overlap.
pub data Rest { since: Day, minutes: Int, is_short: Bool }

pub spec fn starts_first(shift: Shift, shifts: [Shift]) -> Bool {
  shifts.has(shift) and every other in shifts { shift.start <= other.start }
}

pub spec fn ends_last(shift: Shift, shifts: [Shift]) -> Bool {
  shifts.has(shift)
    and every other in shifts { other.start + other.length <= shift.start + shift.length }
}

// `shifts` has what one person works on each day, from the day `first`.
pub spec fn is_rest_before(
  rest: Rest?,
  at: Int,
  shifts: [List<Shift>],
  first: Day,
  limit: Int,
) -> Bool {
  require 0 <= at < shifts.size

  if shifts[at].is_empty() { return rest is none }
  found = rest else return every before in 0..at { shifts[before].is_empty() }
  since = found.since - first
  if not 0 <= since < at { return false }
  (every between in since + 1..at { shifts[between].is_empty() })
    and found.is_short == (found.minutes < limit)
    and any previous in shifts[since] {
      any next in shifts[at] {
        ended = found.since * 1440 + previous.start + previous.length
        starts = (first + at) * 1440 + next.start
        ends_last(previous, shifts[since])
          and starts_first(next, shifts[at])
          and found.minutes == minutes_passed(ended, starts)
          and starts - ended - 60 <= found.minutes <= starts - ended + 60
      }
    }
}

// A rest runs from the last end of one working day to the first start of the next, over any free
// days between.
pub fn rests_before(shifts: [List<Shift>], first: Day, limit: Int) -> List<Rest?> {
  require 0 <= first <= day_limit - shifts.size
  claim never panics
  claim result.size == shifts.size
  claim every at in 0..shifts.size { is_rest_before(result[at], at, shifts, first, limit) }

  var rests = List<Rest?>()
  for at in 0..shifts.size { rests.push(rest_before(at, shifts, first, limit)) }

  rests
}

fn rest_before(at: Int, shifts: [List<Shift>], first: Day, limit: Int) -> Rest? {
  require 0 <= at < shifts.size and 0 <= first <= day_limit - shifts.size
  claim is_rest_before(result, at, shifts, first, limit)

  next = try first_to_start(shifts[at])
  for since in reverse 0..at {
    previous = last_to_end(shifts[since]) else continue
    minutes = minutes_between(previous.ends(first + since), next.starts(first + at))
    return Rest { since: first + since, minutes, is_short: minutes < limit }
  }

  none
}
