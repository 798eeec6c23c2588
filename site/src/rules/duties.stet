// What one person does on one day: their pattern, and the exceptions that beat it.
import ./calendar { Day }
import ./plan { Duty, DutyChange, LiftId, LineNumber, Person, PersonId, Plan, Shift }

pub data Entry {
  // The place in the pattern, from 0, and what the pattern has there.
  position: Int,
  planned: Duty,
  // Every exception that names this person and day, and the one that sets the day.
  changes: List<DutyChange>,
  winner: DutyChange?,
}

// What the day is before any shift is added to it.
pub fn Entry.base_duty(self) -> Duty { @winner?.duty else @planned }

// There's no leave, and the pattern or a line gives the shift, with only `also` lines below it.
pub spec fn is_worked(shift: Shift, planned: Duty, changes: [DutyChange]) -> Bool {
  (every change in changes { change.duty != :leave })
    and ((planned == :work(shift) and only_adds_from(0, changes)) or any at in 0..changes.size {
      changes[at].duty == :work(shift) and only_adds_from(at + 1, changes)
    })
}

spec fn only_adds_from(first: Size, changes: [DutyChange]) -> Bool {
  every at in first..changes.size { changes[at].is_added }
}

// These are the day's shifts, each once and in order of start.
pub spec fn are_shifts_of(shifts: [Shift], entry: Entry) -> Bool {
  (every shift: Shift {
    shifts.has(shift) == is_worked(shift, entry.planned, entry.changes)
  })
    and every later in 0..shifts.size {
      every earlier in 0..later {
        shifts[earlier] != shifts[later]
          and (shifts[earlier].start, shifts[earlier].id) <= (shifts[later].start, shifts[later].id)
      }
    }
}

pub fn Entry.shifts(self) -> List<Shift> {
  claim are_shifts_of(result, self)

  var shifts = List<Shift>()
  if @changes.any(change => change.duty == :leave) { return shifts }
  if @planned is :work(shift) { shifts.push(shift) }
  for at, change in @changes {
    invariant shifts.all_distinct(shift => shift)
    invariant every shift: Shift {
      shifts.has(shift) == is_worked(shift, @planned, @changes[..at])
    }

    if not change.is_added { shifts.clear() }
    if change.duty is :work(shift) and not shifts.has(shift) { shifts.push(shift) }
  }

  if shifts.size > 1 { shifts.sort_by(shift => (shift.start, shift.id)) }
  shifts
}

// The lowest line that names a shift. If the shift is worked, this is the line behind it.
pub fn Entry.change_for(self, shift: Shift) -> DutyChange? {
  @changes.last_where(change => change.duty == :work(shift))
}

pub fn Entry.lines_behind(self, shifts: [Shift]) -> List<LineNumber> {
  shifts.filter_map(shift => @change_for(shift)?.line)
}

// The line behind one of the day's shifts, if they wouldn't be working that shift without it.
pub fn Entry.line_bringing(self, shift: Shift) -> LineNumber? {
  line = (try @change_for(shift)).line
  if @without([line]).shifts().has(shift) { none } else { line }
}

// The lowest line that names a shift says which lift it's tied to. A lift that a higher line names
// doesn't hold anyone.
pub spec fn tie_of(entry: Entry, shift: Shift) -> LiftId? {
  (try entry.changes.last_where(change => change.duty == :work(shift))).only_on
}

pub fn Entry.only_on(self, shift: Shift) -> LiftId? {
  claim result == tie_of(self, shift)

  (try @change_for(shift)).only_on
}

// A line has its say if it sets the day, or is the line behind one of its shifts.
pub fn Entry.is_overruled(self, change: DutyChange) -> Bool {
  @winner != change and not @shifts().any(shift => @change_for(shift) == change)
}

// What the day would be if these lines were deleted.
pub fn Entry.without(self, deleted: [LineNumber]) -> Entry {
  changes = @changes.filter(change => not deleted.has(change.line))
  winner = winner_of(changes)
  Entry { position: @position, planned: @planned, changes, winner }
}

// The position depends on the date alone, so no exception can shift the cycle.
pub spec fn follows_cycle(entry: Entry, person: Person, day: Day) -> Bool {
  entry.position == (day - person.cycle_start).floor_mod(person.pattern.days.size)
    and entry.planned == person.pattern.days[entry.position]
}

// The lowest line that sets the day wins, except that nothing calls anyone back from leave.
fn winner_of(changes: [DutyChange]) -> DutyChange? {
  claim (result is none) == changes.all(change => change.is_added)
  claim if result is some(winner) { changes.has(winner) }
  claim if changes.any(change => change.duty == :leave) {
    result?.duty == :leave
  } else {
    result == changes.last_where(change => not change.is_added)
  }

  if changes.last_where(change => change.duty == :leave) is some(leave) { return leave }
  changes.last_where(change => not change.is_added)
}

// Every exception for the day is listed. If one sets the day, the pattern has no say.
pub spec fn obeys_exceptions(entry: Entry, plan: Plan, id: PersonId, day: Day) -> Bool {
  named = plan.duty_exceptions.filter(it => it.days.has(day) and it.people.has(id))
  if entry.changes != named.map(it => it.change) { return false }
  lowest =
    entry.changes.last_where(it => not it.is_added) else return entry.base_duty() == entry.planned
  entry.base_duty()
    == (if entry.changes.any(it => it.duty == :leave) { Duty.leave } else { lowest.duty })
}

// The winner is the lowest line that gives leave, or else the lowest that isn't an `also` line.
pub spec fn follows_winner(entry: Entry) -> Bool {
  winner = entry.winner else return only_adds_from(0, entry.changes)
  entry.base_duty() == winner.duty and not winner.is_added and any at in 0..entry.changes.size {
    entry.changes[at] == winner and every other in 0..entry.changes.size {
      is_leave = entry.changes[other].duty == :leave
      if winner.duty == :leave {
        other <= at or not is_leave
      } else {
        (other <= at or entry.changes[other].is_added) and not is_leave
      }
    }
  }
}

// Nobody who was given leave is put to work, whatever the other lines say.
pub spec fn honours_leave(entry: Entry, plan: Plan, id: PersonId, day: Day) -> Bool {
  every exception in plan.duty_exceptions {
    if exception.change.duty == :leave and exception.days.has(day) and exception.people.has(id) {
      entry.base_duty() == :leave
        and every shift: Shift { not is_worked(shift, entry.planned, entry.changes) }
    }
  }
}

pub fn entry_for(plan: Plan, id: PersonId, day: Day) -> Entry {
  require 0 <= id < plan.people.size
  claim follows_cycle(result, plan.people[id], day)
  claim obeys_exceptions(result, plan, id, day)
  claim follows_winner(result)
  claim honours_leave(result, plan, id, day)

  person = plan.people[id]
  position = (day - person.cycle_start).floor_mod(person.pattern.days.size)
  var changes = List<DutyChange>()
  for exception in plan.duty_exceptions {
    // This runs for each person, day and line, and `any` was quicker than `has` in Chromium.
    if exception.people.any(it => it == id) and exception.days.has(day) {
      changes.push(exception.change)
    }
  }

  winner = winner_of(changes)
  Entry { position, planned: person.pattern.days[position], changes, winner }
}
