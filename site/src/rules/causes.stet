// Traces a gap or a short rest back to the lines that cause it.
import ./calendar { Day }
import ./coverage { Cover, Presence, can_cover, usual_demand }
import ./duties { Entry }
import ./plan { Duty, LineNumber, PersonId, Shift }
import ./rota { Rota }

// Someone whom `lines` took off a shift or tied to one lift, and how they'd be there otherwise.
data Absence { person: PersonId, presence: Presence, lines: List<LineNumber> }

// A rest is caused by the exceptions that set either of its shifts, or else by the pattern.
pub fn of_rest(rota: Rota, id: PersonId, since: Day, day: Day) -> List<LineNumber> {
  claim not result.is_empty()

  var lines = List<LineNumber>()
  for worked in [since, day] {
    entry = rota.entry(id, worked)
    if entry.winner is some(change) and change.duty != entry.planned {
      add_line(edit lines, change.line)
    }
  }

  if lines.is_empty() { [rota.plan.people[id].pattern.line] } else { lines }
}

// A gap is caused by the exceptions that took away people who could have closed it, or drew them
// to another lift. If there would be a gap even without those, the line that asks for the people
// is a cause too.
pub fn of_gap(rota: Rota, day: Day, gap: Cover) -> List<LineNumber> {
  claim not result.is_empty()

  rivals = rota.covers_on(day).filter(cover => cover.demand.shift == gap.demand.shift)
  absences = absences_from(rota, day, gap.demand.shift)
  still_missing = missing_undisturbed(rota, day, gap, rivals, absences)
  var lines = List<LineNumber>()
  if still_missing < gap.missing() {
    lines = lines_draining(rota, pool_of(rota, day, gap, rivals), absences)
  }

  if still_missing > 0 or lines.is_empty() { add_line(edit lines, gap.demand.line) }
  lines
}

// Keeps the lines in order, with each there once.
fn add_line(edit lines: List<LineNumber>, line: LineNumber) {
  if not lines.has(line) { lines.insert(lines.count(other => other < line), line) }
}

fn absences_from(rota: Rota, day: Day, shift: Shift) -> List<Absence> {
  var absences = List<Absence>()
  for id in 0..rota.plan.people.size {
    if absence_of(rota, id, day, shift) is some(absence) { absences.push(absence) }
  }

  absences
}

fn absence_of(rota: Rota, person: PersonId, day: Day, shift: Shift) -> Absence? {
  entry = rota.entry(person, day)
  working = Duty.work(shift)

  // A line that brings someone onto the shift takes them from none of its lifts.
  calling_in = line_calling_in(entry, shift)
  if entry.duty() == working and rota.clashes(person, day) {
    lines = of_rest(rota, person, day - 1, day).filter(line => line != calling_in)
    if lines.is_empty() { return none }
    return Absence { person, presence: Presence { shift, only_on: entry.only_on() }, lines }
  }

  winner = try entry.winner
  if winner.line == calling_in { return none }
  if winner.duty == working and winner.only_on is none { return none }
  var presence = Presence { shift }
  if entry.planned != working and winner.duty != working {
    presence.only_on = (try entry.changes.last_where(change => change.duty == working)).only_on
  }

  Absence { person, presence, lines: [winner.line] }
}

// The line that puts someone on a shift that they wouldn't be working that day without it.
fn line_calling_in(entry: Entry, shift: Shift) -> LineNumber? {
  winner = try entry.winner
  if winner.duty != :work(shift) { return none }

  // Leave would have won, so there's none, and the next line up would take this one's place.
  otherwise =
    entry.changes.last_where(change => change.line != winner.line)?.duty else entry.planned
  if otherwise == winner.duty { none } else { winner.line }
}

// How many would be missing with everyone back, and no other lift asking for more than usual.
fn missing_undisturbed(
  rota: Rota,
  day: Day,
  gap: Cover,
  rivals: [Cover],
  absences: [Absence],
) -> Int {
  var presences = rota.presences(day), demands = rivals.map(rival => rival.demand)
  for absence in absences { presences[absence.person] = absence.presence }
  for edit demand in demands {
    if demand.lift == gap.demand.lift { continue }
    demand.needed = min(demand.needed, usual_demand(rota.plan, demand.lift, demand.shift).needed)
  }

  covers = coverage.cover(demands, rota.plan.people, presences)
  covers.filter(cover => cover.demand.lift == gap.demand.lift).sum(cover => cover.missing())
}

// The gap, and then each cover where one more person would set off swaps that end in closing it.
fn pool_of(rota: Rota, day: Day, gap: Cover, rivals: [Cover]) -> List<Cover> {
  presences = rota.presences(day)
  var pool: List<Cover> = [gap], searched = 0
  while searched < pool.size {
    wanted = pool[searched].demand
    for rival in rivals {
      could_lend = rival.staff.any(id => can_cover(rota.plan.people[id], presences[id], wanted))
      if could_lend and not pool.has(rival) { pool.push(rival) }
    }

    searched += 1
  }

  pool
}

fn lines_draining(rota: Rota, pool: [Cover], absences: [Absence]) -> List<LineNumber> {
  var lines = List<LineNumber>()
  for absence in absences {
    person = rota.plan.people[absence.person]
    if pool.any(cover => can_cover(person, absence.presence, cover.demand)) {
      for line in absence.lines { add_line(edit lines, line) }
    }
  }

  for rival in pool[1..] {
    usual = usual_demand(rota.plan, rival.demand.lift, rival.demand.shift)
    if rival.staff.size > usual.needed { add_line(edit lines, rival.demand.line) }
  }

  lines
}
