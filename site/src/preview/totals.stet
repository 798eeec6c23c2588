// What each person's season adds up to.
import fields
import ../rules/calendar { is_weekend, minutes_between }
import ../rules/plan { PersonId, Shift }
import ../rules/real_time { minutes_passed }
import ../rules/rota { Rota }

pub data Totals {
  name: Text,
  crew: Text,
  shifts: Int = 0,
  minutes: Int = 0,
  weekend_shifts: Int = 0,
  // Leave on a day that the pattern has off costs nothing, so it isn't counted.
  leave_days: Int = 0,
  short_rests: Int = 0,
}

pub Totals is fields.Fields

spec fn minutes_worked(shift: Shift?, day: Int) -> Int {
  worked = shift else return 0
  minutes_passed(day * 1440 + worked.start, day * 1440 + worked.start + worked.length)
}

pub fn totals_for(rota: Rota, id: PersonId) -> Totals {
  require 0 <= id < rota.plan.people.size
  spec schedule = rota.schedules[id]
  claim result.shifts == schedule.shifts.count(shift => shift is not none)
  claim result.minutes == range_list(0, rota.plan.season.length)
    .sum(at => minutes_worked(schedule.shifts.get(at) else none, rota.plan.season.first + at))
  claim result.leave_days
    == schedule.entries.count(it => it.duty() == :leave and it.planned != :off)
  claim result.short_rests
    == schedule.rests.count(it => it is some(rest) and rest.minutes < rota.plan.rest_limit)

  var totals = Totals { name: rota.plan.people[id].name, crew: rota.plan.people[id].crew }
  for day in rota.plan.season.days() {
    entry = rota.entry(id, day)
    if entry.duty() == :leave and entry.planned != :off { totals.leave_days += 1 }
    shift = entry.duty().shift() else continue
    totals.shifts += 1
    totals.minutes += minutes_between(shift.starts(day), shift.ends(day))
    if is_weekend(day) { totals.weekend_shifts += 1 }
    if rota.short_rest(id, day) is not none { totals.short_rests += 1 }
  }

  totals
}
