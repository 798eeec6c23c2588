// One person's whole season.
import ./coverage { Presence }
import ./duties { Entry, entry_for, follows_cycle, follows_winner, honours_leave, obeys_exceptions }
import ./plan { LineNumber, PersonId, Plan, Shift }
import ./rests { Rest, is_rest_before, rests_before }

// Each list has an item for each day of the season.
pub data Schedule { entries: List<Entry>, shifts: List<Shift?>, rests: List<Rest?> }

pub spec fn is_schedule_of(schedule: Schedule, plan: Plan, id: PersonId) -> Bool {
  require 0 <= id < plan.people.size

  (first, length) = (plan.season.first, plan.season.length)
  schedule.entries.size == length
    and schedule.shifts.size == length
    and schedule.rests.size == length
    and every at in 0..length {
      follows_cycle(schedule.entries[at], plan.people[id], first + at)
        and obeys_exceptions(schedule.entries[at], plan, id, first + at)
        and follows_winner(schedule.entries[at])
        and honours_leave(schedule.entries[at], plan, id, first + at)
        and schedule.shifts[at] == schedule.entries[at].duty().shift()
        and is_rest_before(schedule.rests[at], at, schedule.shifts, first, plan.rest_limit)
    }
}

pub fn schedule_for(plan: Plan, id: PersonId) -> Schedule {
  require 0 <= id < plan.people.size
  claim is_schedule_of(result, plan, id)

  entries = List.filled_by(plan.season.length, at => entry_for(plan, id, plan.season.first + at))
  shifts = entries.map(entry => entry.duty().shift())
  found = rests_before(shifts, plan.season.first, plan.rest_limit)
  Schedule { entries, shifts, rests: found }
}

// Whether yesterday's shift is still going on when today's starts.
pub fn Schedule.clashes(self, at: Int) -> Bool {
  if at == 0 { return false }
  today = @shifts[at] else return false
  yesterday = @shifts[at - 1] else return false
  yesterday.runs_into(today)
}

// Someone who can't be there when a shift starts doesn't count toward it.
pub fn Schedule.presence(self, at: Int) -> Presence {
  if @clashes(at) { return Presence { shift: none } }
  Presence { shift: @shifts[at], only_on: @entries[at].only_on() }
}

// How they'd be there if these lines were deleted.
pub fn Schedule.presence_without(self, at: Int, deleted: [LineNumber]) -> Presence {
  today = @entries[at].without(deleted)
  shift = today.duty().shift() else return Presence { shift: none }
  if at > 0
      and @entries[at - 1].without(deleted).duty() is :work(before)
      and before.runs_into(shift) {
    return Presence { shift: none }
  }

  Presence { shift, only_on: today.only_on() }
}
