// Traces a gap back to the lines that cause it.
import ../calendar { Day }
import ../coverage { Cover, Presence, can_cover, demand_on, usual_demand }
import ../plan { LineNumber, PersonId, Shift }
import ../rota { Rota }
import ./absences { Absence, absences_from }
import ./lines { add_line }

// What a shift's covers would be if one line were deleted.
data Trial { line: LineNumber, covers: List<Cover> }

// One shift on one day. It's worked out once, for all of that shift's gaps.
pub type Scene {
  day: Day,
  shift: Shift,
  covers: List<Cover>,
  presences: List<Presence>,
  winners: List<(PersonId, LineNumber)>,
  absences: List<Absence>,
  trials: List<Trial> = [],
}

pub fn scene_of(rota: Rota, day: Day, shift: Shift) -> Scene {
  var scene = Scene {
    day,
    shift,
    covers: rota.covers_on(day).filter(cover => cover.demand.shift == shift),
    presences: rota.presences(day, shift),
    winners: winners_near(rota, day),
    absences: absences_from(rota, day, shift),
  }

  scene.trials =
    suspects(rota, scene).map(line => Trial { line, covers: covers_without([line], rota, scene) })
  scene
}

// A gap is caused by the exceptions that took away people who could have closed it, or drew them
// to another lift. If there would be a gap even without those, the line that asks for the people
// is a cause too.
pub fn causes_of_gap(rota: Rota, scene: Scene, gap: Cover) -> List<LineNumber> {
  claim not result.is_empty()

  if scene.absences.is_empty() and scene.trials.is_empty() { return [gap.demand.line] }

  // Someone who is tied to a lift is drawn off the others, and not off that one.
  absences = scene.absences.filter(absence => absence.tied_to != gap.demand.lift)
  disturbing = absences.map(absence => absence.line) + lines_raising(rota, scene, gap)
  var staff = staff_undoing(disturbing, rota, scene, gap, absences), lines = List<LineNumber>()
  if staff > gap.staff.size {
    lines = lines_draining(rota, pool_of(rota, scene, gap), absences)

    // An earlier lift might take those who came back, unless more lines were undone with these.
    var together = copy disturbing
    for line in disturbing.filter(it => not lines.has(it)) {
      fewer = together.filter(other => other != line)
      if staff_undoing(fewer, rota, scene, gap, absences) >= staff {
        together = fewer
      } else {
        add_line(edit lines, line)
      }
    }
  }

  // Undoing everything at once can hide a cause. It frees someone who was tied to a lift, who may
  // then leave for an earlier one, and it goes back to the usual and not to an overruled line.
  for trial in scene.trials {
    if staff_at(gap, trial.covers) > gap.staff.size { add_line(edit lines, trial.line) }
  }

  if staff < gap.demand.needed and not lines.is_empty() {
    staff = staff_at(gap, covers_without(lines, rota, scene))
  }

  if staff < gap.demand.needed or lines.is_empty() { add_line(edit lines, gap.demand.line) }
  lines
}

// The lines that have a lift ask for more than usual, if it's listed before the gap's.
fn lines_raising(rota: Rota, scene: Scene, gap: Cover) -> List<LineNumber> {
  scene.covers
    .map(rival => rival.demand)
    .filter(
      it => it.lift < gap.demand.lift
        and it.needed > usual_demand(rota.plan, it.lift, it.shift).needed
    )
    .map(it => it.line)
}

// How many the gap's lift would have if those whom `lines` keep away were back, and the other lifts
// that they name asked for no more than usual.
fn staff_undoing(
  lines: [LineNumber],
  rota: Rota,
  scene: Scene,
  gap: Cover,
  absences: [Absence],
) -> Int {
  var presences = copy scene.presences, demands = scene.covers.map(rival => rival.demand)
  for absence in absences {
    if lines.has(absence.line) { presences[absence.person] = absence.presence }
  }

  // The lifts that are listed later only get whoever is left, so they make no difference.
  demands.retain(demand => demand.lift <= gap.demand.lift)
  for edit demand in demands {
    if demand.lift == gap.demand.lift or not lines.has(demand.line) { continue }
    demand.needed = min(demand.needed, usual_demand(rota.plan, demand.lift, demand.shift).needed)
  }

  staff_at(gap, coverage.cover(demands, rota.plan.people, presences))
}

fn covers_without(deleted: [LineNumber], rota: Rota, scene: Scene) -> List<Cover> {
  var presences = copy scene.presences, demands = scene.covers.map(rival => rival.demand)
  for (id, line) in scene.winners {
    if deleted.has(line) {
      presences[id] = rota.presence_without(id, scene.day, scene.shift, deleted)
    }
  }

  for edit demand in demands {
    if not deleted.has(demand.line) { continue }
    demand = demand_on(rota.plan, scene.day, demand.lift, demand.shift, deleted: deleted)
  }

  coverage.cover(demands, rota.plan.people, presences)
}

fn staff_at(gap: Cover, covers: [Cover]) -> Int {
  covers.filter(cover => cover.demand.lift == gap.demand.lift).sum(cover => cover.staff.size)
}

// The lines that have a say in anyone's day, or in the one before, whose shifts may run into it.
fn winners_near(rota: Rota, day: Day) -> List<(PersonId, LineNumber)> {
  var winners = List<(PersonId, LineNumber)>()
  for near in max(day - 1, rota.plan.season.first)..=day {
    for id in 0..rota.plan.people.size {
      entry = rota.entry(id, near)
      for change in entry.changes {
        if not entry.is_overruled(change) { winners.push((id, change.line)) }
      }
    }
  }

  winners
}

// The exceptions that could leave one of a shift's lifts short: those that set what they need, and
// those without which someone would come onto the shift, or could run other lifts.
fn suspects(rota: Rota, scene: Scene) -> List<LineNumber> {
  var lines = List<LineNumber>()
  for cover in scene.covers {
    if cover.demand.line != rota.plan.lifts[cover.demand.lift].line {
      add_line(edit lines, cover.demand.line)
    }
  }

  for (id, line) in scene.winners {
    otherwise = rota.presence_without(id, scene.day, scene.shift, [line])
    if otherwise.shift == scene.shift and otherwise != scene.presences[id] {
      add_line(edit lines, line)
    }
  }

  lines
}

// The gap, and then each cover where one more person would set off swaps that end in closing it.
fn pool_of(rota: Rota, scene: Scene, gap: Cover) -> List<Cover> {
  var pool: List<Cover> = [gap], searched = 0
  while searched < pool.size {
    wanted = pool[searched].demand
    for rival in scene.covers {
      could_lend =
        rival.staff.any(id => can_cover(rota.plan.people[id], scene.presences[id], wanted))
      if could_lend and not pool.has(rival) { pool.push(rival) }
    }

    searched += 1
  }

  pool
}

fn lines_draining(rota: Rota, pool: [Cover], absences: [Absence]) -> List<LineNumber> {
  var lines = List<LineNumber>()
  for absence in absences {
    person = rota.plan.people[absence.person]
    if pool.any(cover => can_cover(person, absence.presence, cover.demand)) {
      add_line(edit lines, absence.line)
    }
  }

  for rival in pool[1..] {
    usual = usual_demand(rota.plan, rival.demand.lift, rival.demand.shift)
    if rival.staff.size > usual.needed { add_line(edit lines, rival.demand.line) }
  }

  lines
}
