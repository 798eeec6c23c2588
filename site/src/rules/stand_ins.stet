// Who could be called in to close a gap.
import ./calendar { Day, minutes_between }
import ./coverage { Demand }
import ./doubles { double_of }
import ./duties { Entry }
import ./plan { PersonId, Plan, Shift, first_to_start, last_to_end }
import ./real_time { minutes_passed }
import ./rests { ends_last, starts_first }
import ./rota { Rota }

// Asks someone to work a lift's shift: on a day off, or as a double on a day that they work anyway.
pub data Call { day: Day, demand: Demand, person: PersonId, is_double: Bool }

// They're qualified, and off by their pattern with no exception. The shift wouldn't overlap one of
// theirs on the day before or after, or leave too little rest beside the nearest on either side.
spec fn can_be_called_in(rota: Rota, id: PersonId, at: Int, demand: Demand) -> Bool {
  if not (0 <= id < rota.plan.people.size and 0 <= at < rota.plan.season.length) { return false }
  entry = rota.schedules[id].entries[at]
  rota.plan.people[id].lifts.has(demand.lift)
    and entry.planned == :off
    and entry.changes.is_empty()
    and fits_in([demand.shift], at, rota.schedules[id].shifts, rota.plan)
}

// The shifts `worked` on the day `at` are rested from those of the nearest working days.
spec fn fits_in(worked: [Shift], at: Int, shifts: [List<Shift>], plan: Plan) -> Bool {
  every near in 0..shifts.size {
    if is_free_between(shifts, min(at, near), max(at, near)) {
      (if near < at { is_rested(shifts[near], near, worked, at, plan) })
        and (if near > at { is_rested(worked, at, shifts[near], near, plan) })
    }
  }
}

spec fn is_free_between(shifts: [List<Shift>], from: Int, to: Int) -> Bool {
  every between in from + 1..to { shifts.get(between)?.size == 0 }
}

spec fn is_rested(earlier: [Shift], since: Int, later: [Shift], at: Int, plan: Plan) -> Bool {
  every previous in earlier {
    every next in later {
      ended = (plan.season.first + since) * 1440 + previous.start + previous.length
      starts = (plan.season.first + at) * 1440 + next.start
      if ends_last(previous, earlier) and starts_first(next, later) {
        ended <= starts and minutes_passed(ended, starts) >= plan.rest_limit
      }
    }
  }
}

// They're qualified, and work that day but not that shift. With it, their day would be within the
// limit, have no overlap, and leave enough rest on both sides.
spec fn can_stay_on(rota: Rota, id: PersonId, at: Int, demand: Demand) -> Bool {
  if not (0 <= id < rota.plan.people.size and 0 <= at < rota.plan.season.length) { return false }
  shifts = rota.schedules[id].shifts
  rota.plan.people[id].lifts.has(demand.lift)
    and not shifts[at].is_empty()
    and not shifts[at].has(demand.shift)
    and is_good_double(shifts[at] + [demand.shift], at, rota.plan)
    and fits_in(shifts[at] + [demand.shift], at, shifts, rota.plan)
}

spec fn is_good_double(worked: [Shift], at: Int, plan: Plan) -> Bool {
  midnight = (plan.season.first + at) * 1440
  are_apart(worked) and every first in worked {
    every last in worked {
      if starts_first(first, worked) and ends_last(last, worked) {
        minutes_passed(midnight + first.start, midnight + last.start + last.length)
          <= plan.double_limit
      }
    }
  }
}

spec fn are_apart(worked: [Shift]) -> Bool {
  every later in 0..worked.size {
    every earlier in 0..later {
      worked[earlier].start + worked[earlier].length <= worked[later].start
        or worked[later].start + worked[later].length <= worked[earlier].start
    }
  }
}

spec fn is_on_offer(call: Call, rota: Rota, day: Day, demand: Demand) -> Bool {
  if call.day != day or call.demand != demand { return false }
  at = day - rota.plan.season.first
  if call.is_double {
    can_stay_on(rota, call.person, at, demand)
  } else {
    can_be_called_in(rota, call.person, at, demand)
  }
}

// The calls that the clicked day offers for a gap. Days off come before doubles, and otherwise the
// people are as they're listed.
pub fn offers_for(rota: Rota, day: Day, demand: Demand) -> List<Call> {
  require rota.plan.season.has(day)
  spec at = day - rota.plan.season.first
  claim every call: Call { result.has(call) == is_on_offer(call, rota, day, demand) }
  claim every later in 0..result.size {
    every earlier in 0..later {
      (result[earlier].is_double, result[earlier].person)
        <= (result[later].is_double, result[later].person)
    }
  }

  // An ordinary day off has no shifts.
  prove every schedule in rota.schedules {
    if schedule.shifts[at].first() is some(shift) {
      schedule.shifts[at].has(shift)
        and (schedule.entries[at].planned != :off or not schedule.entries[at].changes.is_empty())
    }
  }

  var offers = List<Call>()
  for id in 0..rota.plan.people.size {
    invariant every call: Call {
      offers.has(call) == (call.person < id and is_on_offer(call, rota, day, demand))
    }

    if offer_to(rota, id, rota.schedules[id].shifts, day, demand) is some(call) {
      offers.push(call)
    }
  }

  offers.sort_by(call => (call.is_double, call.person))
  offers
}

// What `can_be_called_in` and `can_stay_on` ask between them, of someone who works `shifts`.
pub spec fn can_take(
  rota: Rota,
  id: PersonId,
  shifts: [List<Shift>],
  day: Day,
  demand: Demand,
) -> Bool {
  at = day - rota.plan.season.first
  if not (0 <= id < rota.plan.people.size and 0 <= at < min(shifts.size, rota.plan.season.length)) {
    return false
  }

  entry = rota.schedules[id].entries[at]
  rota.plan.people[id].lifts.has(demand.lift)
    and if shifts[at].is_empty() {
      entry.planned == :off
        and entry.changes.is_empty()
        and fits_in([demand.shift], at, shifts, rota.plan)
    } else {
      not shifts[at].has(demand.shift)
        and is_good_double(shifts[at] + [demand.shift], at, rota.plan)
        and fits_in(shifts[at] + [demand.shift], at, shifts, rota.plan)
    }
}

// The call that someone could take, if there is one. `shifts` has what they work on each day, which
// may be more than the rota has yet.
pub fn offer_to(
  rota: Rota,
  id: PersonId,
  shifts: [List<Shift>],
  day: Day,
  demand: Demand,
) -> Call? {
  require 0 <= id < rota.plan.people.size and rota.plan.season.has(day)
  require shifts.size == rota.plan.season.length
  claim (result is not none) == can_take(rota, id, shifts, day, demand)
  claim if result is some(call) {
    call.day == day
      and call.demand == demand
      and call.person == id
      and call.is_double == not shifts[day - rota.plan.season.first].is_empty()
  }

  if not rota.plan.people[id].lifts.has(demand.lift) { return none }
  is_double = not shifts[day - rota.plan.season.first].is_empty()
  is_free = if is_double {
    has_room_for_double(demand.shift, day, shifts, rota.plan)
  } else {
    is_ordinary_day_off(rota.entry(id, day))
      and stays_rested([demand.shift], day, shifts, rota.plan)
  }

  if is_free { Call { day, demand, person: id, is_double } } else { none }
}

// A day off that an exception grants was asked for, so it isn't offered.
fn is_ordinary_day_off(entry: Entry) -> Bool { entry.planned == :off and entry.changes.is_empty() }

fn has_room_for_double(added: Shift, day: Day, shifts: [List<Shift>], plan: Plan) -> Bool {
  today = shifts[day - plan.season.first]
  if today.has(added) { return false }
  worked = today + [added]
  makes_good_double(worked, day, plan) and stays_rested(worked, day, shifts, plan)
}

fn makes_good_double(worked: [Shift], day: Day, plan: Plan) -> Bool {
  require worked.size >= 2 and plan.season.has(day)
  claim result == is_good_double(worked, day - plan.season.first, plan)

  not has_overlap(worked) and double_of(worked, day, plan.double_limit)?.is_too_long == false
}

// This goes by the clock on the wall, as counting toward a lift does, even in the hour that it
// skips.
fn has_overlap(shifts: [Shift]) -> Bool {
  claim result == not are_apart(shifts)

  for place, later in shifts {
    if shifts[..place].any(it => it.starts(0) < later.ends(0) and later.starts(0) < it.ends(0)) {
      return true
    }
  }

  false
}

fn stays_rested(worked: [Shift], day: Day, shifts: [List<Shift>], plan: Plan) -> Bool {
  require shifts.size == plan.season.length and plan.season.has(day)
  claim result == fits_in(worked, day - plan.season.first, shifts, plan)

  at = day - plan.season.first
  for since in reverse 0..at {
    if shifts[since].is_empty() { continue }
    if not leaves_rest(shifts[since], since, worked, at, plan) { return false }
    break
  }

  for next in at + 1..shifts.size {
    if not shifts[next].is_empty() { return leaves_rest(worked, at, shifts[next], next, plan) }
  }

  true
}

fn leaves_rest(earlier: [Shift], since: Int, later: [Shift], at: Int, plan: Plan) -> Bool {
  require 0 <= since < at < plan.season.length
  claim result == is_rested(earlier, since, later, at, plan)

  ended = (last_to_end(earlier) else return true).ends(plan.season.first + since)
  starts = (first_to_start(later) else return true).starts(plan.season.first + at)

  // Shifts that overlap in the hour that the clocks skip have a rest of 0, which may be enough.
  ended <= starts and minutes_between(ended, starts) >= plan.rest_limit
}
