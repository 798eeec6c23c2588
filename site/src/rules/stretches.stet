// Stretches of real time, and the minutes that they cover between them.
import ./calendar { Day, day_limit, utc_minute }
import ./plan { Shift }
import ./real_time { summer_lead }

// Its ends are minutes from the start of 1970 in UTC. It's empty unless `from` is before `to`.
pub data Stretch { from: Int, to: Int } where first_minute <= from and to <= minute_limit

// No shift has a minute of UTC outside these.
const first_minute = -120
const minute_limit = (day_limit + 1) * 1440

pub spec fn every_minute() -> [Int] { range_list(first_minute, minute_limit) }

pub spec fn is_in_any(stretches: [Stretch], minute: Int) -> Bool {
  any stretch in stretches { stretch.from <= minute < stretch.to }
}

// Whether the shift is going on in this minute of UTC.
pub spec fn is_on(shift: Shift, day: Int, minute: Int) -> Bool {
  (starts, ends) = (day * 1440 + shift.start, day * 1440 + shift.start + shift.length)
  starts - 60 - summer_lead(starts) <= minute < ends - 60 - summer_lead(ends)
}

pub fn stretch_of(shift: Shift, day: Day) -> Stretch {
  require 0 <= day < day_limit
  claim every minute: Int {
    is_on(shift, day, minute) == (result.from <= minute < result.to)
  }

  Stretch { from: utc_minute(shift.starts(day)), to: utc_minute(shift.ends(day)) }
}

pub fn stretches_of(shifts: [Shift], day: Day) -> List<Stretch> {
  require 0 <= day < day_limit
  claim every minute: Int {
    is_in_any(result, minute) == any shift in shifts { is_on(shift, day, minute) }
  }

  shifts.map(shift => stretch_of(shift, day))
}

// A minute counts once, however many of the stretches have it.
pub fn minutes_covered(stretches: [Stretch]) -> Int {
  claim result == every_minute().count(minute => is_in_any(stretches, minute))

  in_order = stretches.sorted_by(it => it.from)
  var minutes = 0, reach = first_minute
  for at, stretch in in_order {
    invariant minutes == covered_before(stretches, reach)
    invariant every done in in_order[..at] { done.to <= reach or done.to <= done.from }

    from = max(stretch.from, reach)
    if from < stretch.to {
      // No stretch has a minute between the reach so far and this one's start.
      proof count_in_gap(stretches, reach, from)
      proof count_within(stretches, from, stretch.to)
      (minutes, reach) = (minutes + stretch.to - from, stretch.to)
    }
  }

  proof count_in_gap(stretches, reach, minute_limit)
  minutes
}

spec fn covered_before(stretches: [Stretch], end: Int) -> Int {
  range_list(first_minute, end).count(minute => is_in_any(stretches, minute))
}

proof fn count_in_gap(stretches: [Stretch], from: Int, to: Int) {
  require first_minute <= from <= to
  require every minute in from..to { not is_in_any(stretches, minute) }
  claim covered_before(stretches, to) == covered_before(stretches, from)
  decreases to - from

  if from < to { count_in_gap(stretches, from, to - 1) }
}

proof fn count_within(stretches: [Stretch], from: Int, to: Int) {
  require first_minute <= from <= to
  require every minute in from..to { is_in_any(stretches, minute) }
  claim covered_before(stretches, to) == covered_before(stretches, from) + to - from
  decreases to - from

  if from < to { count_within(stretches, from, to - 1) }
}

test "the minutes covered are those that any stretch has" (ends: List<(u8, u8)>) {
  stretches = ends.map(((from, to)) => Stretch { from, to })
  minutes = List.filled_by(256, at => Int(at))
  expect minutes_covered(stretches)
    == minutes.count(minute => stretches.any(it => it.from <= minute < it.to))
}
