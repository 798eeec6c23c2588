// Chooses whom to call in for several gaps at once.
import ./calendar { Day }
import ./coverage { Cover }
import ./plan { PersonId, Shift }
import ./problems { Problem }
import ./rota { Rota }
import ./schedule { Schedule }
import ./stand_ins { Call, can_take, offer_to }

pub data Gap { day: Day, cover: Cover }

pub fn gaps_among(problems: [Problem]) -> List<Gap> {
  claim result.size == problems.count(it => it.trouble is :gap(_))
  claim every gap: Gap {
    result.has(gap) == any it in problems { it.day == gap.day and it.trouble == :gap(gap.cover) }
  }

  problems.filter_map(problem => match problem.trouble {
    :gap(cover) => some(Gap { day: problem.day, cover })
    else => none
  })
}

// They work that day anyway, or no exception names it. So it isn't leave, or a day off that was
// asked for.
spec fn can_be_asked(schedule: Schedule, at: Int) -> Bool {
  0 <= at < min(schedule.shifts.size, schedule.entries.size)
    and (not schedule.shifts[at].is_empty() or schedule.entries[at].changes.is_empty())
}

spec fn is_fair(call: Call, rota: Rota) -> Bool {
  0 <= call.person < rota.plan.people.size
    and rota.plan.people[call.person].lifts.has(call.demand.lift)
    and can_be_asked(rota.schedules[call.person], call.day - rota.plan.season.first)
}

// They don't want one person for shifts that overlap on one day.
spec fn can_both_be_kept(one: Call, other: Call) -> Bool {
  (first, second) = (one.demand.shift, other.demand.shift)
  one.person != other.person
    or one.day != other.day
    or first.start + first.length <= second.start
    or second.start + second.length <= first.start
}

spec fn can_all_be_kept(calls: [Call]) -> Bool {
  every later in 0..calls.size {
    every earlier in 0..later { can_both_be_kept(calls[earlier], calls[later]) }
  }
}

spec fn is_for_one_of(gaps: [Gap], call: Call) -> Bool {
  any gap in gaps { gap.day == call.day and gap.cover.demand == call.demand }
}

// `shifts` has the shift of every call, and has nobody at work on a day when they can't be asked.
spec fn has_calls(shifts: [List<List<Shift>>], calls: [Call], rota: Rota) -> Bool {
  shifts.size == rota.schedules.size
    and (every id, days in shifts {
      days.size == rota.plan.season.length
        and every at, worked in days { worked.is_empty() or can_be_asked(rota.schedules[id], at) }
    })
    and every call in calls {
      shifts.get(call.person)?.get(call.day - rota.plan.season.first) is some(worked)
        and worked.has(call.demand.shift)
    }
}

// `minutes` has the time that each person works. The calls don't add to it, so that the same person
// tends to get all of them. Those in `no_doubles` are only called in on a day off.
pub fn calls_for(rota: Rota, gaps: [Gap], minutes: [Int], no_doubles: [PersonId]) -> List<Call> {
  claim every call in result { is_fair(call, rota) and is_for_one_of(gaps, call) }
  claim can_all_be_kept(result)

  // A call can rule someone out for a later gap, or make them a double for it.
  var shifts = rota.schedules.map(schedule => schedule.shifts), calls = List<Call>()
  for gap in gaps {
    invariant has_calls(shifts, calls, rota) and can_all_be_kept(calls)

    chosen = calls_for_one(rota, gap, shifts, minutes, no_doubles)
    prove every call in chosen { is_fair(call, rota) and is_for_one_of(gaps, call) }
    for at, call in chosen {
      invariant has_calls(shifts, calls + chosen[..at], rota)

      shifts[call.person][call.day - rota.plan.season.first].push(call.demand.shift)
    }

    calls.append(chosen)
  }

  calls
}

// Days off come before doubles, then fewer minutes before more, and then the order of the crews.
spec fn goes_before(one: Call, other: Call, minutes: [Int]) -> Bool {
  if one.is_double != other.is_double { return other.is_double }
  (own, others) = (minutes.get(one.person) else 0, minutes.get(other.person) else 0)
  own < others or (own == others and one.person < other.person)
}

spec fn is_possible(
  call: Call,
  rota: Rota,
  gap: Gap,
  shifts: [List<List<Shift>>],
  no_doubles: [PersonId],
) -> Bool {
  own = shifts.get(call.person) else return false
  call.day == gap.day
    and call.demand == gap.cover.demand
    and can_take(rota, call.person, own, gap.day, call.demand)
    and call.is_double == (own.get(gap.day - rota.plan.season.first)?.size != 0)
    and not (call.is_double and no_doubles.has(call.person))
}

// `shifts` has what each person works on each day, with the calls so far.
fn calls_for_one(
  rota: Rota,
  gap: Gap,
  shifts: [List<List<Shift>>],
  minutes: [Int],
  no_doubles: [PersonId],
) -> List<Call> {
  claim result.size <= gap.cover.missing()
  claim every call in result { is_possible(call, rota, gap, shifts, no_doubles) }
  claim every later in 0..result.size {
    every earlier in 0..later { goes_before(result[earlier], result[later], minutes) }
  }

  // Someone is only left out if the gap is closed by those who go before them.
  claim every other: Call {
    if is_possible(other, rota, gap, shifts, no_doubles) and not result.has(other) {
      result.size == gap.cover.missing()
        and every call in result { goes_before(call, other, minutes) }
    }
  }

  var offered = possible_calls(rota, gap, shifts, no_doubles)
  offered.sort_by(call => (call.is_double, minutes[call.person], call.person))
  offered.truncate(gap.cover.missing())
  offered
}

fn possible_calls(
  rota: Rota,
  gap: Gap,
  shifts: [List<List<Shift>>],
  no_doubles: [PersonId],
) -> List<Call> {
  claim every call: Call {
    result.has(call) == is_possible(call, rota, gap, shifts, no_doubles)
  }

  claim result.all_distinct(call => call.person)

  var found = List<Call>()
  for person in 0..rota.plan.people.size {
    invariant every call: Call {
      found.has(call) == (call.person < person and is_possible(call, rota, gap, shifts, no_doubles))
    }

    call = offer_to(rota, person, shifts[person], gap.day, gap.cover.demand) else continue
    if call.is_double and no_doubles.has(person) { continue }
    found.push(call)
  }

  found
}
