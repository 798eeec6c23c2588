// What each person's season adds up to.
import fields
import ../rules/calendar { is_weekend }
import ../rules/plan { PersonId, Season, Shift }
import ../rules/rota { Rota }
import ../rules/stretches { Stretch, every_minute, is_in_any, is_on, minutes_covered, stretches_of }

pub data Totals {
  name: Text,
  crew: Text,
  shifts: Int = 0,
  // A minute counts once, even if shifts overlap in it.
  minutes: Int = 0,
  doubles: Int = 0,
  weekend_shifts: Int = 0,
  // Leave on a day that the pattern has off costs nothing, so it isn't counted.
  leave_days: Int = 0,
  short_rests: Int = 0,
  bad_doubles: Int = 0,
}

pub Totals is fields.Fields

// `shifts` has what one person works on each day, from the day `first`.
spec fn is_at_work(shifts: [List<Shift>], first: Int, minute: Int) -> Bool {
  any at in 0..shifts.size {
    any shift in shifts[at] { is_on(shift, first + at, minute) }
  }
}

fn minutes_worked(shifts: [List<Shift>], season: Season) -> Int {
  require shifts.size == season.length
  claim result == every_minute().count(minute => is_at_work(shifts, season.first, minute))

  var worked = List<Stretch>()
  for at, day in shifts {
    invariant every minute: Int {
      is_in_any(worked, minute) == is_at_work(shifts[..at], season.first, minute)
    }

    worked.append(stretches_of(day, season.first + at))
  }

  minutes_covered(worked)
}

pub fn totals_for(rota: Rota, id: PersonId) -> Totals {
  require 0 <= id < rota.plan.people.size
  spec schedule = rota.schedules[id]
  claim result.shifts == schedule.shifts.sum(shifts => shifts.size)
  claim result.minutes
    == every_minute().count(minute => is_at_work(schedule.shifts, rota.plan.season.first, minute))
  claim result.leave_days
    == schedule.entries.count(it => it.base_duty() == :leave and it.planned != :off)
  claim result.short_rests
    == schedule.rests.count(it => it is some(rest) and rest.minutes < rota.plan.rest_limit)
  claim result.doubles == schedule.shifts.count(shifts => shifts.size >= 2)
  claim result.bad_doubles == schedule.doubles.count(
    it => it is some(double) and (double.minutes > rota.plan.double_limit or double.overlap > 0)
  )

  (person, entries) = (rota.plan.people[id], rota.schedules[id].entries)
  (shifts, season) = (rota.schedules[id].shifts, rota.plan.season)
  Totals {
    name: person.name,
    crew: person.crew,
    shifts: shifts.sum(day => day.size),
    minutes: minutes_worked(shifts, season),
    doubles: shifts.count(day => day.size >= 2),
    weekend_shifts: season.days().filter(is_weekend).sum(day => rota.shifts(id, day).size),
    leave_days: entries.count(it => it.base_duty() == :leave and it.planned != :off),
    short_rests: rota.schedules[id].rests.count(rest => rest?.is_short == true),
    bad_doubles: rota.schedules[id].doubles.count(double => double?.is_bad() == true),
  }
}
