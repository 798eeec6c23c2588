// Chooses whom to call in for several gaps at once.
import ./calendar { Day }
import ./coverage { Cover, Demand }
import ./plan { PersonId, Shift }
import ./problems { Problem }
import ./rota { Rota }
import ./stand_ins { is_offered }

pub data Gap { day: Day, cover: Cover }

pub data Call { day: Day, demand: Demand, person: PersonId, is_double: Bool }

pub fn gaps_among(problems: [Problem]) -> List<Gap> {
  problems.filter_map(problem => match problem.trouble {
    :gap(cover) => some(Gap { day: problem.day, cover })
    else => none
  })
}

// `minutes` has the time that each person works. The calls don't add to it, so that the same person
// tends to get all of them. Those in `no_doubles` are only called in on a day off.
pub fn calls_for(rota: Rota, gaps: [Gap], minutes: [Int], no_doubles: [PersonId]) -> List<Call> {
  // A call can rule someone out for a later gap, or make them a double for it.
  var shifts = rota.schedules.map(schedule => schedule.shifts), calls = List<Call>()
  for gap in gaps {
    for call in calls_for_one(rota, gap, shifts, minutes, no_doubles) {
      shifts[call.person][gap.day - rota.plan.season.first].push(call.demand.shift)
      calls.push(call)
    }
  }

  calls
}

// `shifts` has what each person works on each day, with the calls so far.
fn calls_for_one(
  rota: Rota,
  gap: Gap,
  shifts: [List<List<Shift>>],
  minutes: [Int],
  no_doubles: [PersonId],
) -> List<Call> {
  (day, demand) = (gap.day, gap.cover.demand)
  var offered = List<Call>()
  for person in 0..rota.plan.people.size {
    if not is_offered(rota, person, shifts[person], day, demand) { continue }
    is_double = not shifts[person][day - rota.plan.season.first].is_empty()
    if is_double and no_doubles.has(person) { continue }
    offered.push(Call { day, demand, person, is_double })
  }

  offered.sort_by(call => (call.is_double, minutes[call.person], call.person))
  offered.truncate(gap.cover.missing())
  offered
}
