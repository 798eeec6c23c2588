// Who could be called in to close a gap.
import ./calendar { Day }
import ./coverage { Demand }
import ./plan { PersonId, Plan, Shift }
import ./real_time { minutes_passed }
import ./rests { rests_before }
import ./rota { Rota }

// They're qualified, and off by their pattern with no exception. The shift wouldn't overlap one of
// theirs on the day before or after, or leave too little rest beside the nearest on either side.
spec fn can_be_called_in(rota: Rota, id: PersonId, at: Int, demand: Demand) -> Bool {
  if not (0 <= id < rota.plan.people.size and 0 <= at < rota.plan.season.length) { return false }
  entry = rota.schedules[id].entries[at]
  rota.plan.people[id].lifts.has(demand.lift)
    and entry.planned == :off
    and entry.changes.is_empty()
    and fits_in(demand.shift, at, rota.schedules[id].shifts, rota.plan)
}

spec fn fits_in(shift: Shift, at: Int, shifts: [Shift?], plan: Plan) -> Bool {
  every near in 0..shifts.size {
    if shifts[near] is some(other) and is_free_between(shifts, min(at, near), max(at, near)) {
      (if near < at { is_rested(other, near, shift, at, plan) })
        and (if near > at { is_rested(shift, at, other, near, plan) })
    }
  }
}

spec fn is_free_between(shifts: [Shift?], from: Int, to: Int) -> Bool {
  every between in from + 1..to { shifts.get(between) == some(none) }
}

spec fn is_rested(previous: Shift, since: Int, next: Shift, at: Int, plan: Plan) -> Bool {
  ended = (plan.season.first + since) * 1440 + previous.start + previous.length
  starts = (plan.season.first + at) * 1440 + next.start
  ended <= starts and minutes_passed(ended, starts) >= plan.rest_limit
}

// A stand-in is qualified, has an ordinary day off, and wouldn't be left with a short rest. A day
// off that an exception grants was asked for, so it isn't offered.
pub fn stand_ins_for(rota: Rota, day: Day, demand: Demand) -> List<PersonId> {
  require rota.plan.season.has(day)
  claim every id: PersonId {
    result.has(id) == can_be_called_in(rota, id, day - rota.plan.season.first, demand)
  }

  rota.plan.person_ids().filter(id => {
    entry = rota.entry(id, day)
    entry.planned == :off
      and entry.changes.is_empty()
      and rota.plan.people[id].lifts.has(demand.lift)
      and stays_rested(rota, id, day, demand.shift)
  })
}

fn stays_rested(rota: Rota, id: PersonId, day: Day, shift: Shift) -> Bool {
  require 0 <= id < rota.plan.people.size and rota.plan.season.has(day)
  claim result == fits_in(shift, day - rota.plan.season.first, rota.schedules[id].shifts, rota.plan)

  first = rota.plan.season.first
  var schedule = copy rota.schedules[id]
  schedule.shifts[day - first] = shift
  for at, rest in rests_before(schedule.shifts, first, rota.plan.rest_limit) {
    is_next_to_day = first + at == day or rest?.since == day

    // Shifts that overlap in the hour that the clocks skip have a rest of 0, which may be enough.
    if is_next_to_day and (rest?.is_short == true or schedule.clashes(at)) { return false }
  }

  true
}
