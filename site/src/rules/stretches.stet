// Stretches of real time, and the minutes that they cover between them.
import ./calendar { Day, day_limit, utc_minute }
import ./plan { Shift }
import ./real_time { summer_lead }

// Its ends are minutes from the start of 1970 in UTC. It's empty unless `from` is before `to`.
pub data Stretch { from: Int, to: Int }

// These are all the minutes of UTC that a shift can have.
pub spec fn every_minute() -> [Int] { range_list(-120, (day_limit + 1) * 1440) }

// Whether the shift is going on in this minute of UTC.
pub spec fn is_on(shift: Shift, day: Int, minute: Int) -> Bool {
  (starts, ends) = (day * 1440 + shift.start, day * 1440 + shift.start + shift.length)
  starts - 60 - summer_lead(starts) <= minute < ends - 60 - summer_lead(ends)
}

pub fn stretch_of(shift: Shift, day: Day) -> Stretch {
  require 0 <= day < day_limit

  Stretch { from: utc_minute(shift.starts(day)), to: utc_minute(shift.ends(day)) }
}

// A minute counts once, however many of the stretches have it.
pub fn minutes_covered(stretches: [Stretch]) -> Int {
  proved require every stretch in stretches {
    -120 <= stretch.from and stretch.to <= (day_limit + 1) * 1440
  }

  claim result == every_minute().count(minute => any it in stretches { it.from <= minute < it.to })

  var minutes = 0, reach: Int? = none
  for stretch in stretches.sorted_by(it => it.from) {
    from = max(stretch.from, reach else stretch.from)
    if from < stretch.to {
      (minutes, reach) = (minutes + stretch.to - from, some(stretch.to))
    }
  }

  minutes
}

test "the minutes covered are those that any stretch has" (ends: List<(u8, u8)>) {
  stretches = ends.map(((from, to)) => Stretch { from, to })
  minutes = List.filled_by(256, at => Int(at))
  expect minutes_covered(stretches)
    == minutes.count(minute => stretches.any(it => it.from <= minute < it.to))
}
