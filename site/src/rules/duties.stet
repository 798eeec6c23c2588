// What one person does on one day: their pattern, and the exceptions that beat it.
import ./calendar { Day }
import ./plan { Duty, DutyChange, LiftId, LineNumber, Person, PersonId, Plan }

pub data Entry {
  // The place in the pattern, from 0, and what the pattern has there.
  position: Int,
  planned: Duty,
  // Every exception that names this person and day, and the one that won.
  changes: List<DutyChange>,
  winner: DutyChange?,
}

pub fn Entry.duty(self) -> Duty { @winner?.duty else @planned }

pub fn Entry.only_on(self) -> LiftId? { (try @winner).only_on }

// What the day would be if these lines were deleted.
pub fn Entry.without(self, deleted: [LineNumber]) -> Entry {
  changes = @changes.filter(change => not deleted.has(change.line))
  winner = winner_of(changes)
  Entry { position: @position, planned: @planned, changes, winner }
}

// The position depends on the date alone, so no exception can shift the cycle.
pub spec fn follows_cycle(entry: Entry, person: Person, day: Day) -> Bool {
  entry.position == (day - person.cycle_start).floor_mod(person.pattern.days.size)
    and entry.planned == person.pattern.days[entry.position]
}

// The lowest line wins, except that nothing calls anyone back from leave.
fn winner_of(changes: [DutyChange]) -> DutyChange? {
  claim (result is none) == changes.is_empty()
  claim if result is some(winner) { changes.has(winner) }
  claim if changes.any(change => change.duty == :leave) {
    result?.duty == :leave
  } else {
    result == changes.last()
  }

  if changes.last_where(change => change.duty == :leave) is some(leave) { return leave }
  changes.last()
}

// Every exception for the day is listed. If there is one, the pattern has no say.
pub spec fn obeys_exceptions(entry: Entry, plan: Plan, id: PersonId, day: Day) -> Bool {
  named = plan.duty_exceptions.filter(it => it.days.has(day) and it.people.has(id))
  if entry.changes != named.map(it => it.change) { return false }
  lowest = entry.changes.last() else return entry.duty() == entry.planned
  entry.duty()
    == (if entry.changes.any(it => it.duty == :leave) { Duty.leave } else { lowest.duty })
}

// The winner is the lowest line that gives leave, or else the lowest of all. It alone says which
// lift someone is sent to, so a lift that an overruled line names doesn't hold them.
pub spec fn follows_winner(entry: Entry) -> Bool {
  winner = entry.winner else return entry.changes.is_empty() and entry.only_on() is none
  entry.duty() == winner.duty
    and entry.only_on() == winner.only_on
    and any at in 0..entry.changes.size {
      entry.changes[at] == winner and every other in 0..entry.changes.size {
        is_leave = entry.changes[other].duty == :leave
        if winner.duty == :leave {
          other <= at or not is_leave
        } else {
          other <= at and not is_leave
        }
      }
    }
}

// Nobody who was given leave is put to work, whatever the other lines say.
pub spec fn honours_leave(entry: Entry, plan: Plan, id: PersonId, day: Day) -> Bool {
  every exception in plan.duty_exceptions {
    if exception.change.duty == :leave and exception.days.has(day) and exception.people.has(id) {
      entry.duty() == :leave
    }
  }
}

pub fn entry_for(plan: Plan, id: PersonId, day: Day) -> Entry {
  require 0 <= id < plan.people.size
  claim follows_cycle(result, plan.people[id], day)
  claim obeys_exceptions(result, plan, id, day)
  claim follows_winner(result)
  claim honours_leave(result, plan, id, day)

  person = plan.people[id]
  position = (day - person.cycle_start).floor_mod(person.pattern.days.size)
  var changes = List<DutyChange>()
  for exception in plan.duty_exceptions {
    if exception.people.has(id) and exception.days.has(day) { changes.push(exception.change) }
  }

  winner = winner_of(changes)
  Entry { position, planned: person.pattern.days[position], changes, winner }
}
