// Traces a short rest or a bad double back to the lines that cause it.
import ../calendar { Day }
import ../duties { Entry, is_worked }
import ../plan { LineNumber, PersonId, Shift, first_to_start, last_to_end }
import ../rests { ends_last, starts_first }
import ../rota { Rota }

// The lowest line that names the shift, unless it's the pattern's, and is worked without that line.
spec fn line_changing(entry: Entry, shift: Shift) -> LineNumber? {
  lowest = try entry.changes.last_where(change => change.duty == :work(shift))
  others = entry.changes.filter(change => change.line != lowest.line)
  is_repeated = entry.planned == :work(shift) and is_worked(shift, entry.planned, others)
  if is_repeated { none } else { lowest.line }
}

// A rest is caused by the exceptions that changed the shift at either end of it, and by the pattern
// if both shifts are its own.
pub fn causes_of_rest(rota: Rota, id: PersonId, since: Day, day: Day) -> List<LineNumber> {
  require 0 <= id < rota.plan.people.size
    and rota.plan.season.has(since)
    and rota.plan.season.has(day)
  spec schedule = rota.schedules[id]
  spec earlier = since - rota.plan.season.first
  spec later = day - rota.plan.season.first
  claim not result.is_empty()
  claim any previous in schedule.shifts[earlier] {
    any next in schedule.shifts[later] {
      is_patterns_own = schedule.entries[earlier].planned == :work(previous)
        and schedule.entries[later].planned == :work(next)
      ends_last(previous, schedule.shifts[earlier])
        and starts_first(next, schedule.shifts[later])
        and every line: LineNumber {
          result.has(line)
            == (line == line_changing(schedule.entries[earlier], previous)
              or line == line_changing(schedule.entries[later], next)
              or (is_patterns_own and line == rota.plan.people[id].pattern.line))
        }
    }
  }

  previous = last_to_end(rota.shifts(id, since)) else panic("a rest follows a working day")
  next = first_to_start(rota.shifts(id, day)) else panic("a rest ends on a working day")
  (before, after) = (rota.entry(id, since), rota.entry(id, day))
  var lines = List<LineNumber>()
  if line_that_changed(before, previous) is some(line) { add_line(edit lines, line) }
  if line_that_changed(after, next) is some(line) { add_line(edit lines, line) }
  if before.planned == :work(previous) and after.planned == :work(next) {
    add_line(edit lines, rota.plan.people[id].pattern.line)
  }

  lines
}

// The line that changed one of the day's shifts, even back to the pattern's own.
fn line_that_changed(entry: Entry, shift: Shift) -> LineNumber? {
  claim result == line_changing(entry, shift)

  if entry.planned == :work(shift) {
    entry.line_bringing(shift)
  } else {
    entry.change_for(shift)?.line
  }
}

// Keeps the lines in order, with each there once.
fn add_line(edit lines: List<LineNumber>, line: LineNumber) {
  if not lines.has(line) { lines.insert(lines.count(other => other < line), line) }
}

// A double is put down to the lowest exception for each of its shifts. The pattern gives one at
// most.
pub fn causes_of_double(rota: Rota, id: PersonId, day: Day) -> List<LineNumber> {
  require 0 <= id < rota.plan.people.size and rota.plan.season.has(day)
  spec entry = rota.schedules[id].entries[day - rota.plan.season.first]
  spec shifts = rota.schedules[id].shifts[day - rota.plan.season.first]
  claim if shifts.size >= 2 { not result.is_empty() }
  claim every line: LineNumber {
    result.has(line) == any shift in shifts {
      entry.changes.last_where(change => change.duty == :work(shift))?.line == line
    }
  }

  rota.entry(id, day).lines_behind(rota.shifts(id, day)).sorted()
}
