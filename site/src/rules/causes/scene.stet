// One shift on one day, and the two ways to ask how it would be staffed without some lines.
//
// `staff_if_deleted` is what the supervisor would see if he deleted them. Any line that they
// overrule comes into force, and whoever they called in stays at home.
//
// `staff_if_put_right` only takes back the harm that they do. Whoever they keep away is back,
// whatever other lines say, and whoever they called in is still there.
import ../calendar { Day }
import ../coverage { Cover, Presence, demand_on, usual_demand }
import ../plan { LineNumber, PersonId, Shift }
import ../rota { Rota }
import ./absences { Absence, absences_from }

// What the shift's covers would be if just this line were deleted.
pub data Trial { line: LineNumber, covers: List<Cover> }

// It's worked out once, for all of the shift's gaps.
pub type Scene {
  day: Day,
  shift: Shift,
  lines_in_force: List<(PersonId, LineNumber)>,
  pub readonly covers: List<Cover>,
  pub readonly presences: List<Presence>,
  pub readonly absences: List<Absence>,
  pub readonly trials: List<Trial> = [],
}

pub fn scene_of(rota: Rota, day: Day, shift: Shift) -> Scene {
  var scene = Scene {
    day,
    shift,
    lines_in_force: lines_in_force_near(rota, day),
    covers: rota.covers_on(day).filter(cover => cover.demand.shift == shift),
    presences: rota.presences(day, shift),
    absences: absences_from(rota, day, shift),
  }

  scene.trials =
    scene.suspects(rota).map(line => Trial { line, covers: scene.covers_if_deleted([line], rota) })
  scene
}

// The lines that set anyone's day or add a shift to it, and aren't overruled. The day before counts
// too, since its shifts may run into this one.
fn lines_in_force_near(rota: Rota, day: Day) -> List<(PersonId, LineNumber)> {
  var lines = List<(PersonId, LineNumber)>()
  for near in max(day - 1, rota.plan.season.first)..=day {
    for id in 0..rota.plan.people.size {
      entry = rota.entry(id, near)
      for change in entry.changes {
        if not entry.is_overruled(change) { lines.push((id, change.line)) }
      }
    }
  }

  lines
}

// The exceptions that could leave one of the shift's lifts short: those that set what they need,
// and those without which someone would come onto the shift, or could run other lifts.
fn Scene.suspects(self, rota: Rota) -> List<LineNumber> {
  var lines = List<LineNumber>()
  for cover in @covers {
    if cover.demand.line != rota.plan.lifts[cover.demand.lift].line {
      lines.push_unique(cover.demand.line)
    }
  }

  for (id, line) in @lines_in_force {
    otherwise = rota.presence_without(id, @day, @shift, [line])
    if otherwise.shift == @shift and otherwise != @presences[id] { lines.push_unique(line) }
  }

  lines
}

// How many people the gap's lift would have if `lines` were deleted from the notation.
pub fn Scene.staff_if_deleted(self, lines: [LineNumber], rota: Rota, gap: Cover) -> Int {
  staff_at(gap, @covers_if_deleted(lines, rota))
}

fn Scene.covers_if_deleted(self, lines: [LineNumber], rota: Rota) -> List<Cover> {
  var presences = copy @presences, demands = @covers.map(rival => rival.demand)
  for (id, line) in @lines_in_force {
    if lines.has(line) {
      presences[id] = rota.presence_without(id, @day, @shift, lines)
    }
  }

  for edit demand in demands {
    if not lines.has(demand.line) { continue }
    demand = demand_on(rota.plan, @day, demand.lift, demand.shift, deleted: lines)
  }

  coverage.cover(demands, rota.plan.people, presences)
}

// How many people the gap's lift would have if those whom `lines` keep from it were back, and the
// other lifts that they name asked for no more than usual.
pub fn Scene.staff_if_put_right(self, lines: [LineNumber], rota: Rota, gap: Cover) -> Int {
  var presences = copy @presences, demands = @covers.map(rival => rival.demand)
  for absence in @absences {
    if absence.is_from(gap.demand.lift) and lines.has(absence.line) {
      presences[absence.person] = absence.presence
    }
  }

  // The lifts that are listed later only get whoever is left, so they make no difference.
  demands.retain(demand => demand.lift <= gap.demand.lift)
  for edit demand in demands {
    if demand.lift == gap.demand.lift or not lines.has(demand.line) { continue }
    demand.needed = min(demand.needed, usual_demand(rota.plan, demand.lift, demand.shift).needed)
  }

  staff_at(gap, coverage.cover(demands, rota.plan.people, presences))
}

// How many people `covers` give the gap's lift.
pub fn staff_at(gap: Cover, covers: [Cover]) -> Int {
  covers.filter(cover => cover.demand.lift == gap.demand.lift).sum(cover => cover.staff.size)
}
