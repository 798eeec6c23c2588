// Who could be called in to close a gap.
import ./calendar { Day }
import ./coverage { Demand }
import ./plan { PersonId, Shift }
import ./rests { rests_before }
import ./rota { Rota }

// A stand-in is qualified, has an ordinary day off, and wouldn't be left with a short rest. A day
// off that an exception grants was asked for, so it isn't offered.
pub fn stand_ins_for(rota: Rota, day: Day, demand: Demand) -> List<PersonId> {
  rota.plan.person_ids().filter(id => {
    entry = rota.entry(id, day)
    entry.planned == :off
      and entry.changes.is_empty()
      and rota.plan.people[id].lifts.has(demand.lift)
      and stays_rested(rota, id, day, demand.shift)
  })
}

fn stays_rested(rota: Rota, id: PersonId, day: Day, shift: Shift) -> Bool {
  first = rota.plan.season.first
  var schedule = copy rota.schedules[id]
  schedule.shifts[day - first] = shift
  for at, rest in rests_before(schedule.shifts, first, rota.plan.rest_limit) {
    is_next_to_day = first + at == day or rest?.since == day

    // Shifts that overlap in the hour that the clocks skip have a rest of 0, which may be enough.
    if is_next_to_day and (rest?.is_short == true or schedule.clashes(at)) { return false }
  }

  true
}
