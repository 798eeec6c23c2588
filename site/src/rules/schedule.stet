// One person's whole season.
import ./coverage { Presence }
import ./doubles { Double, double_of, is_double_of }
import ./duties {
  Entry, are_shifts_of, entry_for, follows_cycle, follows_winner, honours_leave, obeys_exceptions,
}
import ./plan { LineNumber, PersonId, Plan, Shift }
import ./rests { Rest, is_rest_before, rests_before }

// Each list has an item for each day of the season.
pub data Schedule {
  entries: List<Entry>,
  shifts: List<List<Shift>>,
  rests: List<Rest?>,
  doubles: List<Double?>,
}

pub spec fn is_schedule_of(schedule: Schedule, plan: Plan, id: PersonId) -> Bool {
  require 0 <= id < plan.people.size

  (first, length) = (plan.season.first, plan.season.length)
  schedule.entries.size == length
    and schedule.shifts.size == length
    and schedule.rests.size == length
    and schedule.doubles.size == length
    and every at in 0..length {
      follows_cycle(schedule.entries[at], plan.people[id], first + at)
        and obeys_exceptions(schedule.entries[at], plan, id, first + at)
        and follows_winner(schedule.entries[at])
        and honours_leave(schedule.entries[at], plan, id, first + at)
        and are_shifts_of(schedule.shifts[at], schedule.entries[at])
        and is_rest_before(schedule.rests[at], at, schedule.shifts, first, plan.rest_limit)
        and is_double_of(schedule.doubles[at], schedule.shifts[at], first + at, plan.double_limit)
    }
}

pub fn schedule_for(plan: Plan, id: PersonId) -> Schedule {
  require 0 <= id < plan.people.size
  claim is_schedule_of(result, plan, id)

  entries = List.filled_by(plan.season.length, at => entry_for(plan, id, plan.season.first + at))
  shifts = entries.map(entry => entry.shifts())
  found = rests_before(shifts, plan.season.first, plan.rest_limit)
  measured = List.filled_by(
    shifts.size,
    at => double_of(shifts[at], plan.season.first + at, plan.double_limit),
  )
  Schedule { entries, shifts, rests: found, doubles: measured }
}

// Whether another shift, today's or yesterday's, is still going on when this one starts.
pub fn Schedule.clashes(self, at: Int, shift: Shift) -> Bool {
  @shifts[at].any(other => other.runs_over(shift))
    or (at > 0 and @shifts[at - 1].any(other => other.runs_into(shift)))
}

// Someone who can't be there when a shift starts doesn't count toward it.
pub fn Schedule.presence(self, at: Int, shift: Shift) -> Presence {
  if not @shifts[at].has(shift) or @clashes(at, shift) { return Presence { shift: none } }
  Presence { shift, only_on: @entries[at].only_on(shift) }
}

// How they'd be there if these lines were deleted.
pub fn Schedule.presence_without(self, at: Int, shift: Shift, deleted: [LineNumber]) -> Presence {
  today = @entries[at].without(deleted)
  shifts = today.shifts()
  if not shifts.has(shift)
      or shifts.any(other => other.runs_over(shift))
      or (at > 0 and @entries[at - 1].without(deleted).shifts().any(it => it.runs_into(shift))) {
    return Presence { shift: none }
  }

  Presence { shift, only_on: today.only_on(shift) }
}
