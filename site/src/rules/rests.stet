// The rest that someone gets before each of their shifts.
import ./calendar { Day, day_limit, minutes_between }
import ./plan { Shift }
import ./real_time { minutes_passed }

// `since` is the day of the shift before. The minutes are negative if the two shifts overlap.
pub data Rest { since: Day, minutes: Int, is_short: Bool }

// `shifts` has what one person works on each day, from the day `first`.
pub spec fn is_rest_before(rest: Rest?, at: Int, shifts: [Shift?], first: Day, limit: Int) -> Bool {
  require 0 <= at < shifts.size

  next = shifts[at] else return rest is none
  found = rest else return every before in 0..at { shifts[before] is none }
  since = found.since - first
  if not 0 <= since < at { return false }
  previous = shifts[since] else return false

  ended = found.since * 1440 + previous.start + previous.length
  starts = (first + at) * 1440 + next.start
  (every between in since + 1..at { shifts[between] is none })
    and found.minutes == minutes_passed(ended, starts)
    and starts - ended - 60 <= found.minutes <= starts - ended + 60
    and found.is_short == (found.minutes < limit)
}

// A rest runs from the end of one shift to the start of the next, over any free days between.
pub fn rests_before(shifts: [Shift?], first: Day, limit: Int) -> List<Rest?> {
  require 0 <= first <= day_limit - shifts.size
  claim never panics
  claim result.size == shifts.size
  claim every at in 0..shifts.size { is_rest_before(result[at], at, shifts, first, limit) }

  var rests = List<Rest?>()
  for at in 0..shifts.size { rests.push(rest_before(at, shifts, first, limit)) }

  rests
}

fn rest_before(at: Int, shifts: [Shift?], first: Day, limit: Int) -> Rest? {
  require 0 <= at < shifts.size and 0 <= first <= day_limit - shifts.size
  claim is_rest_before(result, at, shifts, first, limit)

  next = try shifts[at]
  for since in reverse 0..at {
    previous = shifts[since] else continue
    minutes = minutes_between(previous.ends(first + since), next.starts(first + at))
    return Rest { since: first + since, minutes, is_short: minutes < limit }
  }

  none
}
