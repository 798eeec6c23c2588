// Traces a gap back to the lines that cause it.
import ../coverage { Cover, can_cover, usual_demand }
import ../plan { LineNumber }
import ../rota { Rota }
import ./scene { Scene, staff_at }

// A gap is caused by the lines that took away people who could have closed it, or drew them to
// another lift. If there would be a gap even without those, the line that asks for the people is a
// cause too.
pub fn causes_of_gap(rota: Rota, scene: Scene, gap: Cover) -> List<LineNumber> {
  claim not result.is_empty()

  if scene.absences.is_empty() and scene.trials.is_empty() { return [gap.demand.line] }

  disturbing = lines_disturbing(rota, scene, gap)
  undisturbed_staff = scene.staff_if_put_right(disturbing, rota, gap)
  var causes = joint_causes(rota, scene, gap, disturbing, undisturbed_staff)
  for line in sole_causes(scene, gap) { causes.push_unique(line) }

  needed = gap.demand.needed
  is_explained = not causes.is_empty()
    and (undisturbed_staff >= needed or scene.staff_if_deleted(causes, rota, gap) >= needed)
  if not is_explained { causes.push_unique(gap.demand.line) }
  causes.sort()
  causes
}

// The lines that keep anyone from the gap's lift, and then those that have an earlier lift ask for
// more than usual.
fn lines_disturbing(rota: Rota, scene: Scene, gap: Cover) -> List<LineNumber> {
  var lines = List<LineNumber>()
  for absence in scene.absences {
    if absence.is_from(gap.demand.lift) { lines.push(absence.line) }
  }

  for rival in scene.covers {
    demand = rival.demand
    if demand.lift < gap.demand.lift
        and demand.needed > usual_demand(rota.plan, demand.lift, demand.shift).needed {
      lines.push(demand.line)
    }
  }

  lines
}

// The lines that leave the lift short between them, though no one of them may be enough.
// `undisturbed_staff` is how many it would have if all of `disturbing` were put right.
fn joint_causes(
  rota: Rota,
  scene: Scene,
  gap: Cover,
  disturbing: [LineNumber],
  undisturbed_staff: Int,
) -> List<LineNumber> {
  if undisturbed_staff <= gap.staff.size { return [] }
  var causes = lines_draining(rota, scene, gap)

  // An earlier lift might take those who came back, unless more lines were put right with these. So
  // each other line is left as it is in turn, and is a cause if the lift then gets fewer.
  var put_right = disturbing.list()
  for line in disturbing.filter(it => not causes.has(it)) {
    fewer = put_right.filter(other => other != line)
    if scene.staff_if_put_right(fewer, rota, gap) >= undisturbed_staff {
      put_right = fewer
    } else {
      causes.push_unique(line)
    }
  }

  causes
}

// The lines that keep away someone who could have closed the gap, or that have another lift hold
// more than usual of such people.
fn lines_draining(rota: Rota, scene: Scene, gap: Cover) -> List<LineNumber> {
  linked = covers_linked_to(gap, rota, scene)
  var lines = List<LineNumber>()
  for absence in scene.absences {
    person = rota.plan.people[absence.person]
    if absence.is_from(gap.demand.lift)
        and linked.any(cover => can_cover(person, absence.presence, cover.demand)) {
      lines.push_unique(absence.line)
    }
  }

  for rival in linked[1..] {
    usual = usual_demand(rota.plan, rival.demand.lift, rival.demand.shift)
    if rival.staff.size > usual.needed { lines.push_unique(rival.demand.line) }
  }

  lines
}

// The gap, and then each cover where one more person would set off swaps that end in closing it.
fn covers_linked_to(gap: Cover, rota: Rota, scene: Scene) -> List<Cover> {
  var linked: List<Cover> = [gap], searched = 0
  while searched < linked.size {
    wanted = linked[searched].demand
    for rival in scene.covers {
      could_lend =
        rival.staff.any(id => can_cover(rota.plan.people[id], scene.presences[id], wanted))
      if could_lend and not linked.has(rival) { linked.push(rival) }
    }

    searched += 1
  }

  linked
}

// The lines that would each give the lift more people, if just that one were deleted.
//
// `joint_causes` can miss these. Putting everything right at once frees someone who was tied to a
// lift, who may then leave for an earlier one, and it goes back to the usual and not to an
// overruled line.
fn sole_causes(scene: Scene, gap: Cover) -> List<LineNumber> {
  scene.trials.filter(it => staff_at(gap, it.covers) > gap.staff.size).map(it => it.line)
}
