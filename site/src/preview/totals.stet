// What each person's season adds up to.
import fields
import ../rules/calendar { is_weekend, minutes_between }
import ../rules/plan { PersonId, Shift }
import ../rules/real_time { minutes_passed }
import ../rules/rota { Rota }

pub data Totals {
  name: Text,
  crew: Text,
  shifts: Int = 0,
  minutes: Int = 0,
  weekend_shifts: Int = 0,
  // Leave on a day that the pattern has off costs nothing, so it isn't counted.
  leave_days: Int = 0,
  short_rests: Int = 0,
}

pub Totals is fields.Fields

spec fn minutes_worked(shifts: [Shift], day: Int) -> Int {
  shifts.sum(it => minutes_passed(day * 1440 + it.start, day * 1440 + it.start + it.length))
}

pub fn totals_for(rota: Rota, id: PersonId) -> Totals {
  require 0 <= id < rota.plan.people.size
  spec schedule = rota.schedules[id]
  claim result.shifts == schedule.shifts.sum(shifts => shifts.size)
  claim result.minutes == range_list(0, rota.plan.season.length)
    .sum(at => minutes_worked(schedule.shifts.get(at) else [], rota.plan.season.first + at))
  claim result.leave_days
    == schedule.entries.count(it => it.base_duty() == :leave and it.planned != :off)
  claim result.short_rests
    == schedule.rests.count(it => it is some(rest) and rest.minutes < rota.plan.rest_limit)

  var totals = Totals { name: rota.plan.people[id].name, crew: rota.plan.people[id].crew }
  for day in rota.plan.season.days() {
    entry = rota.entry(id, day)
    if entry.base_duty() == :leave and entry.planned != :off { totals.leave_days += 1 }
    shifts = rota.shifts(id, day)
    totals.shifts += shifts.size
    totals.minutes += shifts.sum(shift => minutes_between(shift.starts(day), shift.ends(day)))
    if is_weekend(day) { totals.weekend_shifts += shifts.size }
    if rota.short_rest(id, day) is not none { totals.short_rests += 1 }
  }

  totals
}
