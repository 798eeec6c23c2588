// What each person's season adds up to.
import fields
import ../rules/calendar { is_weekend }
import ../rules/plan { PersonId, Season, Shift }
import ../rules/rota { Rota }
import ../rules/stretches { Stretch, every_minute, is_on, minutes_covered, stretch_of }

pub data Totals {
  name: Text,
  crew: Text,
  shifts: Int = 0,
  // A minute counts once, even if shifts overlap in it.
  minutes: Int = 0,
  doubles: Int = 0,
  weekend_shifts: Int = 0,
  // Leave on a day that the pattern has off costs nothing, so it isn't counted.
  leave_days: Int = 0,
  short_rests: Int = 0,
  bad_doubles: Int = 0,
}

pub Totals is fields.Fields

// `shifts` has what one person works on each day, from the day `first`.
spec fn is_at_work(shifts: [List<Shift>], first: Int, minute: Int) -> Bool {
  any at in 0..shifts.size {
    any shift in shifts[at] { is_on(shift, first + at, minute) }
  }
}

fn minutes_worked(shifts: [List<Shift>], season: Season) -> Int {
  require shifts.size == season.length
  claim result == every_minute().count(minute => is_at_work(shifts, season.first, minute))

  var worked = List<Stretch>()
  for at, day in shifts {
    for shift in day { worked.push(stretch_of(shift, season.first + at)) }
  }

  minutes_covered(worked)
}

pub fn totals_for(rota: Rota, id: PersonId) -> Totals {
  require 0 <= id < rota.plan.people.size
  spec schedule = rota.schedules[id]
  claim result.shifts == schedule.shifts.sum(shifts => shifts.size)
  claim result.minutes
    == every_minute().count(minute => is_at_work(schedule.shifts, rota.plan.season.first, minute))
  claim result.leave_days
    == schedule.entries.count(it => it.base_duty() == :leave and it.planned != :off)
  claim result.short_rests
    == schedule.rests.count(it => it is some(rest) and rest.minutes < rota.plan.rest_limit)
  claim result.doubles == schedule.shifts.count(shifts => shifts.size >= 2)
  claim result.bad_doubles == schedule.doubles.count(
    it => it is some(double) and (double.minutes > rota.plan.double_limit or double.overlap > 0)
  )

  var totals = Totals { name: rota.plan.people[id].name, crew: rota.plan.people[id].crew }
  for day in rota.plan.season.days() {
    entry = rota.entry(id, day)
    if entry.base_duty() == :leave and entry.planned != :off { totals.leave_days += 1 }
    shifts = rota.shifts(id, day)
    totals.shifts += shifts.size
    if shifts.size >= 2 { totals.doubles += 1 }
    if is_weekend(day) { totals.weekend_shifts += shifts.size }
    if rota.short_rest(id, day) is not none { totals.short_rests += 1 }
    if rota.bad_double(id, day) is not none { totals.bad_doubles += 1 }
  }

  totals.minutes = minutes_worked(rota.schedules[id].shifts, rota.plan.season)
  totals
}
