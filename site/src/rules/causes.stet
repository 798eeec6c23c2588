// Traces a gap, a short rest or a bad double back to the lines that cause it.
import ./calendar { Day }
import ./coverage { Cover, Presence, can_cover, demand_on, usual_demand }
import ./duties { Entry, is_worked }
import ./plan { LiftId, LineNumber, PersonId, Shift, first_to_start, last_to_end }
import ./rests { ends_last, starts_first }
import ./rota { Rota }

// Someone whom `line` took off a shift or tied to one lift, and how they'd be there otherwise.
data Absence { person: PersonId, presence: Presence, line: LineNumber, tied_to: LiftId? = none }

// What a shift's covers would be if one line were deleted.
data Trial { line: LineNumber, covers: List<Cover> }

// One shift on one day. It's worked out once, for all of that shift's gaps.
pub type Scene {
  day: Day,
  shift: Shift,
  covers: List<Cover>,
  presences: List<Presence>,
  winners: List<(PersonId, LineNumber)>,
  absences: List<Absence>,
  trials: List<Trial> = [],
}

// The lowest line that names the shift, unless it's the pattern's, and is worked without that line.
spec fn line_changing(entry: Entry, shift: Shift) -> LineNumber? {
  lowest = try entry.changes.last_where(change => change.duty == :work(shift))
  others = entry.changes.filter(change => change.line != lowest.line)
  is_repeated = entry.planned == :work(shift) and is_worked(shift, entry.planned, others)
  if is_repeated { none } else { lowest.line }
}

// A rest is caused by the exceptions that changed the shift at either end of it, and by the pattern
// if both shifts are its own.
pub fn of_rest(rota: Rota, id: PersonId, since: Day, day: Day) -> List<LineNumber> {
  require 0 <= id < rota.plan.people.size
    and rota.plan.season.has(since)
    and rota.plan.season.has(day)
  spec schedule = rota.schedules[id]
  spec earlier = since - rota.plan.season.first
  spec later = day - rota.plan.season.first
  claim not result.is_empty()
  claim any previous in schedule.shifts[earlier] {
    any next in schedule.shifts[later] {
      is_patterns_own = schedule.entries[earlier].planned == :work(previous)
        and schedule.entries[later].planned == :work(next)
      ends_last(previous, schedule.shifts[earlier])
        and starts_first(next, schedule.shifts[later])
        and every line: LineNumber {
          result.has(line)
            == (line == line_changing(schedule.entries[earlier], previous)
              or line == line_changing(schedule.entries[later], next)
              or (is_patterns_own and line == rota.plan.people[id].pattern.line))
        }
    }
  }

  previous = last_to_end(rota.shifts(id, since)) else panic("a rest follows a working day")
  next = first_to_start(rota.shifts(id, day)) else panic("a rest ends on a working day")
  (before, after) = (rota.entry(id, since), rota.entry(id, day))
  var lines = List<LineNumber>()
  if line_behind(before, previous) is some(line) { add_line(edit lines, line) }
  if line_behind(after, next) is some(line) { add_line(edit lines, line) }
  if before.planned == :work(previous) and after.planned == :work(next) {
    add_line(edit lines, rota.plan.people[id].pattern.line)
  }

  lines
}

// The line that changed one of the day's shifts, even back to the pattern's own.
fn line_behind(entry: Entry, shift: Shift) -> LineNumber? {
  claim result == line_changing(entry, shift)

  if entry.planned == :work(shift) {
    line_calling_in(entry, shift)
  } else {
    entry.change_for(shift)?.line
  }
}

// A double is put down to the lowest exception for each of its shifts. The pattern gives one at
// most.
pub fn of_double(rota: Rota, id: PersonId, day: Day) -> List<LineNumber> {
  require 0 <= id < rota.plan.people.size and rota.plan.season.has(day)
  spec entry = rota.schedules[id].entries[day - rota.plan.season.first]
  spec shifts = rota.schedules[id].shifts[day - rota.plan.season.first]
  claim if shifts.size >= 2 { not result.is_empty() }
  claim every line: LineNumber {
    result.has(line) == any shift in shifts {
      entry.changes.last_where(change => change.duty == :work(shift))?.line == line
    }
  }

  rota.entry(id, day).lines_behind(rota.shifts(id, day)).sorted()
}

pub fn scene_of(rota: Rota, day: Day, shift: Shift) -> Scene {
  var scene = Scene {
    day,
    shift,
    covers: rota.covers_on(day).filter(cover => cover.demand.shift == shift),
    presences: rota.presences(day, shift),
    winners: winners_near(rota, day),
    absences: absences_from(rota, day, shift),
  }

  scene.trials =
    suspects(rota, scene).map(line => Trial { line, covers: covers_without([line], rota, scene) })
  scene
}

// A gap is caused by the exceptions that took away people who could have closed it, or drew them
// to another lift. If there would be a gap even without those, the line that asks for the people
// is a cause too.
pub fn of_gap(rota: Rota, scene: Scene, gap: Cover) -> List<LineNumber> {
  claim not result.is_empty()

  if scene.absences.is_empty() and scene.trials.is_empty() { return [gap.demand.line] }

  // Someone who is tied to a lift is drawn off the others, and not off that one.
  absences = scene.absences.filter(absence => absence.tied_to != gap.demand.lift)
  disturbing = absences.map(absence => absence.line) + lines_raising(rota, scene, gap)
  var staff = staff_undoing(disturbing, rota, scene, gap, absences), lines = List<LineNumber>()
  if staff > gap.staff.size {
    lines = lines_draining(rota, pool_of(rota, scene, gap), absences)

    // An earlier lift might take those who came back, unless more lines were undone with these.
    var together = copy disturbing
    for line in disturbing.filter(it => not lines.has(it)) {
      fewer = together.filter(other => other != line)
      if staff_undoing(fewer, rota, scene, gap, absences) >= staff {
        together = fewer
      } else {
        add_line(edit lines, line)
      }
    }
  }

  // Undoing everything at once can hide a cause. It frees someone who was tied to a lift, who may
  // then leave for an earlier one, and it goes back to the usual and not to an overruled line.
  for trial in scene.trials {
    if staff_at(gap, trial.covers) > gap.staff.size { add_line(edit lines, trial.line) }
  }

  if staff < gap.demand.needed and not lines.is_empty() {
    staff = staff_at(gap, covers_without(lines, rota, scene))
  }

  if staff < gap.demand.needed or lines.is_empty() { add_line(edit lines, gap.demand.line) }
  lines
}

// The lines that have a lift ask for more than usual, if it's listed before the gap's.
fn lines_raising(rota: Rota, scene: Scene, gap: Cover) -> List<LineNumber> {
  scene.covers
    .map(rival => rival.demand)
    .filter(
      it => it.lift < gap.demand.lift
        and it.needed > usual_demand(rota.plan, it.lift, it.shift).needed
    )
    .map(it => it.line)
}

// Keeps the lines in order, with each there once.
fn add_line(edit lines: List<LineNumber>, line: LineNumber) {
  if not lines.has(line) { lines.insert(lines.count(other => other < line), line) }
}

// Someone may be kept away both by an overlap and by a tie. The tie comes last, so it has the last
// word when both are undone.
fn absences_from(rota: Rota, day: Day, shift: Shift) -> List<Absence> {
  var absences = List<Absence>()
  for id in 0..rota.plan.people.size {
    if rota.shifts(id, day).has(shift) {
      if rota.clashes(id, day, shift) { absences.append(absences_by_overlap(rota, id, day, shift)) }
      if absence_by_tie(rota, id, day, shift) is some(absence) { absences.push(absence) }
    } else if absence_by_winner(rota, id, day, shift) is some(absence) {
      absences.push(absence)
    }
  }

  absences
}

// It's the shifts that they're still on that keep them away, and not a line that gives them this.
fn absences_by_overlap(rota: Rota, person: PersonId, day: Day, shift: Shift) -> List<Absence> {
  today = rota.entry(person, day)
  presence = Presence { shift, only_on: today.only_on(shift) }
  if is_kept_by_pattern(rota, person, day, today, shift) {
    if today.planned != :work(shift) { return [] }
    return [Absence { person, presence, line: rota.plan.people[person].pattern.line }]
  }

  var lines = today.lines_behind(rota.shifts(person, day).filter(it => it.runs_over(shift)))
  if day > rota.plan.season.first {
    overrunning = rota.shifts(person, day - 1).filter(it => it.runs_into(shift))
    lines.append(rota.entry(person, day - 1).lines_behind(overrunning))
  }

  lines.map(line => Absence { person, presence, line })
}

fn absence_by_tie(rota: Rota, person: PersonId, day: Day, shift: Shift) -> Absence? {
  entry = rota.entry(person, day)
  change = try entry.change_for(shift)
  lift = try change.only_on

  // A line that brings someone onto the shift takes them from none of its lifts.
  if change.line == line_calling_in(entry, shift) { return none }
  if is_kept_by_pattern(rota, person, day, entry, shift) { return none }
  Absence { person, presence: Presence { shift }, line: change.line, tied_to: lift }
}

// The line that sets their day took the shift away, from the pattern or from an overruled line.
fn absence_by_winner(rota: Rota, person: PersonId, day: Day, shift: Shift) -> Absence? {
  entry = rota.entry(person, day)
  winner = try entry.winner
  if entry.planned == :work(shift) {
    if is_kept_by_pattern(rota, person, day, entry, shift) { return none }
    return Absence { person, presence: Presence { shift }, line: winner.line }
  }

  giver = try entry.change_for(shift)
  overruling = entry.changes.filter(it => it.line > giver.line or it.duty == :leave)
  restored = entry.without(overruling.map(it => it.line))
  if is_kept_by_pattern(rota, person, day, restored, shift) { return none }
  Absence { person, presence: Presence { shift, only_on: giver.only_on }, line: winner.line }
}

// Whether the pattern's own shift, today's or yesterday's, is still going on when this one starts.
fn is_kept_by_pattern(rota: Rota, person: PersonId, day: Day, today: Entry, shift: Shift) -> Bool {
  if today.planned is :work(own)
      and own.runs_over(shift)
      and today.shifts().has(own)
      and line_calling_in(today, own) is none {
    return true
  }

  day > rota.plan.season.first
    and rota.entry(person, day - 1).planned is :work(before)
    and before.runs_into(shift)
    and rota.shifts(person, day - 1).has(before)
}

// The line behind one of the day's shifts, if they wouldn't be working that shift without it.
fn line_calling_in(entry: Entry, shift: Shift) -> LineNumber? {
  line = (try entry.change_for(shift)).line
  if entry.without([line]).shifts().has(shift) { none } else { line }
}

// How many the gap's lift would have if those whom `lines` keep away were back, and the other lifts
// that they name asked for no more than usual.
fn staff_undoing(
  lines: [LineNumber],
  rota: Rota,
  scene: Scene,
  gap: Cover,
  absences: [Absence],
) -> Int {
  var presences = copy scene.presences, demands = scene.covers.map(rival => rival.demand)
  for absence in absences {
    if lines.has(absence.line) { presences[absence.person] = absence.presence }
  }

  // The lifts that are listed later only get whoever is left, so they make no difference.
  demands.retain(demand => demand.lift <= gap.demand.lift)
  for edit demand in demands {
    if demand.lift == gap.demand.lift or not lines.has(demand.line) { continue }
    demand.needed = min(demand.needed, usual_demand(rota.plan, demand.lift, demand.shift).needed)
  }

  staff_at(gap, coverage.cover(demands, rota.plan.people, presences))
}

fn covers_without(deleted: [LineNumber], rota: Rota, scene: Scene) -> List<Cover> {
  var presences = copy scene.presences, demands = scene.covers.map(rival => rival.demand)
  for (id, line) in scene.winners {
    if deleted.has(line) {
      presences[id] = rota.presence_without(id, scene.day, scene.shift, deleted)
    }
  }

  for edit demand in demands {
    if not deleted.has(demand.line) { continue }
    demand = demand_on(rota.plan, scene.day, demand.lift, demand.shift, deleted: deleted)
  }

  coverage.cover(demands, rota.plan.people, presences)
}

fn staff_at(gap: Cover, covers: [Cover]) -> Int {
  covers.filter(cover => cover.demand.lift == gap.demand.lift).sum(cover => cover.staff.size)
}

// The lines that have a say in anyone's day, or in the one before, whose shifts may run into it.
fn winners_near(rota: Rota, day: Day) -> List<(PersonId, LineNumber)> {
  var winners = List<(PersonId, LineNumber)>()
  for near in max(day - 1, rota.plan.season.first)..=day {
    for id in 0..rota.plan.people.size {
      entry = rota.entry(id, near)
      for change in entry.changes {
        if not entry.is_overruled(change) { winners.push((id, change.line)) }
      }
    }
  }

  winners
}

// The exceptions that could leave one of a shift's lifts short: those that set what they need, and
// those without which someone would come onto the shift, or could run other lifts.
fn suspects(rota: Rota, scene: Scene) -> List<LineNumber> {
  var lines = List<LineNumber>()
  for cover in scene.covers {
    if cover.demand.line != rota.plan.lifts[cover.demand.lift].line {
      add_line(edit lines, cover.demand.line)
    }
  }

  for (id, line) in scene.winners {
    otherwise = rota.presence_without(id, scene.day, scene.shift, [line])
    if otherwise.shift == scene.shift and otherwise != scene.presences[id] {
      add_line(edit lines, line)
    }
  }

  lines
}

// The gap, and then each cover where one more person would set off swaps that end in closing it.
fn pool_of(rota: Rota, scene: Scene, gap: Cover) -> List<Cover> {
  var pool: List<Cover> = [gap], searched = 0
  while searched < pool.size {
    wanted = pool[searched].demand
    for rival in scene.covers {
      could_lend =
        rival.staff.any(id => can_cover(rota.plan.people[id], scene.presences[id], wanted))
      if could_lend and not pool.has(rival) { pool.push(rival) }
    }

    searched += 1
  }

  pool
}

fn lines_draining(rota: Rota, pool: [Cover], absences: [Absence]) -> List<LineNumber> {
  var lines = List<LineNumber>()
  for absence in absences {
    person = rota.plan.people[absence.person]
    if pool.any(cover => can_cover(person, absence.presence, cover.demand)) {
      add_line(edit lines, absence.line)
    }
  }

  for rival in pool[1..] {
    usual = usual_demand(rota.plan, rival.demand.lift, rival.demand.shift)
    if rival.staff.size > usual.needed { add_line(edit lines, rival.demand.line) }
  }

  lines
}
