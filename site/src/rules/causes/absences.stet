// Who is kept from a shift, or from some of its lifts, and by which line.
import ../calendar { Day }
import ../coverage { Presence }
import ../duties { Entry }
import ../plan { LiftId, LineNumber, PersonId, Shift }
import ../rota { Rota }

// Someone whom `line` took off a shift or tied to one lift, and how they'd be there otherwise.
pub data Absence { person: PersonId, presence: Presence, line: LineNumber, tied_to: LiftId? = none }

// Someone who is tied to a lift is drawn off the others, and not off that one.
pub fn Absence.is_from(self, lift: LiftId) -> Bool { @tied_to != lift }

// Someone may be kept away both by an overlap and by a tie. The tie comes last, so it has the last
// word when both are put right.
pub fn absences_from(rota: Rota, day: Day, shift: Shift) -> List<Absence> {
  var absences = List<Absence>()
  for id in 0..rota.plan.people.size {
    if rota.shifts(id, day).has(shift) {
      if rota.clashes(id, day, shift) { absences.append(absences_by_overlap(rota, id, day, shift)) }
      if absence_by_tie(rota, id, day, shift) is some(absence) { absences.push(absence) }
    } else if absence_by_winner(rota, id, day, shift) is some(absence) {
      absences.push(absence)
    }
  }

  absences
}

// It's the shifts that they're still on that keep them away, and not a line that gives them this.
fn absences_by_overlap(rota: Rota, person: PersonId, day: Day, shift: Shift) -> List<Absence> {
  today = rota.entry(person, day)
  presence = Presence { shift, only_on: today.only_on(shift) }
  if is_kept_by_pattern(rota, person, day, today, shift) {
    if today.planned != :work(shift) { return [] }
    return [Absence { person, presence, line: rota.plan.people[person].pattern.line }]
  }

  var lines = today.lines_behind(rota.shifts(person, day).filter(it => it.runs_over(shift)))
  if day > rota.plan.season.first {
    overrunning = rota.shifts(person, day - 1).filter(it => it.runs_into(shift))
    lines.append(rota.entry(person, day - 1).lines_behind(overrunning))
  }

  lines.map(line => Absence { person, presence, line })
}

fn absence_by_tie(rota: Rota, person: PersonId, day: Day, shift: Shift) -> Absence? {
  entry = rota.entry(person, day)
  change = try entry.change_for(shift)
  lift = try change.only_on

  // A line that brings someone onto the shift takes them from none of its lifts.
  if change.line == entry.line_bringing(shift) { return none }
  if is_kept_by_pattern(rota, person, day, entry, shift) { return none }
  Absence { person, presence: Presence { shift }, line: change.line, tied_to: lift }
}

// The line that sets their day took the shift away, from the pattern or from an overruled line.
fn absence_by_winner(rota: Rota, person: PersonId, day: Day, shift: Shift) -> Absence? {
  entry = rota.entry(person, day)
  winner = try entry.winner
  if entry.planned == :work(shift) {
    if is_kept_by_pattern(rota, person, day, entry, shift) { return none }
    return Absence { person, presence: Presence { shift }, line: winner.line }
  }

  giver = try entry.change_for(shift)
  overruling = entry.changes.filter(it => it.line > giver.line or it.duty == :leave)
  restored = entry.without(overruling.map(it => it.line))
  if is_kept_by_pattern(rota, person, day, restored, shift) { return none }
  Absence { person, presence: Presence { shift, only_on: giver.only_on }, line: winner.line }
}

// Whether the pattern's own shift, today's or yesterday's, is still going on when this one starts.
fn is_kept_by_pattern(rota: Rota, person: PersonId, day: Day, today: Entry, shift: Shift) -> Bool {
  if today.planned is :work(own)
      and own.runs_over(shift)
      and today.shifts().has(own)
      and today.line_bringing(own) is none {
    return true
  }

  day > rota.plan.season.first
    and rota.entry(person, day - 1).planned is :work(before)
    and before.runs_into(shift)
    and rota.shifts(person, day - 1).has(before)
}
