// What each lift needs on one day, and who counts toward it.
import ./calendar { Day }
import ./matching { Job, match_people, staff_count }
import ./plan { LiftId, LineNumber, Need, NeedException, Person, PersonId, Plan, Shift }

// `line` is the one that set the number: the lift's own, or an exception's.
pub data Demand { lift: LiftId, shift: Shift, needed: Size, line: LineNumber }

// The shift that someone can be counted on.
pub data Presence { shift: Shift?, only_on: LiftId? = none }

pub data Cover { demand: Demand, staff: List<PersonId> }

pub fn Cover.missing(self) -> Int { @demand.needed - @staff.size }

fn count_for(needs: [Need], shift: Shift) -> Size? {
  needs.first_where(need => need.shift.id == shift.id)?.count
}

// What a lift needs when no exception says otherwise.
pub fn usual_demand(plan: Plan, lift: LiftId, shift: Shift) -> Demand {
  needed = count_for(plan.lifts[lift].needs, shift) else 0
  Demand { lift, shift, needed, line: plan.lifts[lift].line }
}

// The number comes from the lowest exception that names the day, the lift and the shift, or else
// from the lift's own line. A shift that neither names needs nobody.
pub spec fn is_asked_for(demand: Demand, plan: Plan, day: Day) -> Bool {
  if not 0 <= demand.lift < plan.lifts.size { return false }
  lowest = plan.need_exceptions.last_where(it => sets_need(it, day, demand.lift, demand.shift))
  match lowest {
    some(exception) => is_set_by(demand, exception.line, exception.needs)
    none => is_set_by(demand, plan.lifts[demand.lift].line, plan.lifts[demand.lift].needs)
  }
}

spec fn sets_need(exception: NeedException, day: Day, lift: LiftId, shift: Shift) -> Bool {
  exception.days.has(day) and exception.lifts.has(lift) and names_shift(exception.needs, shift)
}

spec fn names_shift(needs: [Need], shift: Shift) -> Bool {
  any need in needs { need.shift.id == shift.id }
}

spec fn is_set_by(demand: Demand, line: LineNumber, needs: [Need]) -> Bool {
  if demand.line != line { return false }
  if not names_shift(needs, demand.shift) { return demand.needed == 0 }
  any need in needs {
    need.shift.id == demand.shift.id and need.count == demand.needed
  }
}

// There's one for every lift and shift, in the plan's order, and it asks for what the plan does.
pub spec fn are_demands_on(demands: [Demand], plan: Plan, day: Day) -> Bool {
  demands.map(it => (it.lift, it.shift))
      == range_list(0, plan.lifts.size).flat_map(lift => plan.shifts.map(shift => (lift, shift)))
    and every demand in demands { is_asked_for(demand, plan, day) }
}

// What each lift needs for one shift.
pub fn demands_on(plan: Plan, day: Day, shift: Shift) -> List<Demand> {
  claim result.size == plan.lifts.size
  claim every lift, demand in result {
    demand.lift == lift and demand.shift == shift and is_asked_for(demand, plan, day)
  }

  List.filled_by(plan.lifts.size, lift => demand_on(plan, day, lift, shift))
}

// With `deleted`, it's what the lift would need without the exceptions on those lines.
pub fn demand_on(
  plan: Plan,
  day: Day,
  lift: LiftId,
  shift: Shift,
  deleted: [LineNumber] = [],
) -> Demand {
  require 0 <= lift < plan.lifts.size
  claim result.lift == lift and result.shift == shift
  claim if deleted.is_empty() { is_asked_for(result, plan, day) }

  for at, exception in reverse plan.need_exceptions {
    invariant every lower in at..plan.need_exceptions.size {
      not deleted.is_empty() or not sets_need(plan.need_exceptions[lower], day, lift, shift)
    }

    if not exception.days.has(day) or not exception.lifts.has(lift) { continue }
    if deleted.has(exception.line) { continue }
    needed = count_for(exception.needs, shift) else continue
    return Demand { lift, shift, needed, line: exception.line }
  }

  usual_demand(plan, lift, shift)
}

pub fn can_cover(person: Person, presence: Presence, demand: Demand) -> Bool {
  presence.shift == demand.shift
    and person.lifts.has(demand.lift)
    and (presence.only_on is none or presence.only_on == demand.lift)
}

// Those who were sent to the lift come first, and then those who have it earliest in their lists.
fn job_for(demand: Demand, people: [Person], presences: [Presence]) -> Job {
  require presences.size == people.size
  claim result.needed == demand.needed
  claim every id: Int {
    result.candidates.has(id)
      == (0 <= id < people.size and can_cover(people[id], presences[id], demand))
  }

  var candidates = List<PersonId>()
  for id in 0..people.size {
    if can_cover(people[id], presences[id], demand) { candidates.push(id) }
  }

  candidates.sort_by(
    id => (presences[id].only_on is none, people[id].lifts.find(demand.lift) else 0)
  )
  Job { needed: demand.needed, candidates }
}

fn staff_of(posts: [Int?], job: Int) -> List<PersonId> {
  claim result.size == staff_count(posts, job)
  claim every id: Int {
    result.has(id) == (0 <= id < posts.size and posts[id] == job)
  }

  claim every at in 1..result.size { result[at - 1] < result[at] }

  var staff = List<PersonId>()
  for id, post in posts {
    if post == job { staff.push(id) }
  }

  staff
}

// Nobody is in two of the covers, or twice in one.
pub spec fn counts_each_once(covers: [Cover]) -> Bool {
  every at in 0..covers.size {
    (every place in 1..covers[at].staff.size {
      covers[at].staff[place - 1] < covers[at].staff[place]
    })
      and every other in 0..covers.size {
        other == at or every id in covers[at].staff { not covers[other].staff.has(id) }
      }
  }
}

// `placing` has the place of each person's cover. This is whether it narrows a gap in `covers`,
// and takes nobody from a lift that's listed earlier.
pub spec fn narrows_a_gap(placing: [Int?], covers: [Cover]) -> Bool {
  any at in 0..covers.size {
    covers[at].staff.size < covers[at].demand.needed
      and staff_count(placing, at) > covers[at].staff.size
      and every earlier in 0..at { staff_count(placing, earlier) >= covers[earlier].staff.size }
  }
}

spec fn is_possible(
  placing: [Int?],
  demands: [Demand],
  people: [Person],
  presences: [Presence],
) -> Bool {
  placing.size == people.size and presences.size == people.size and every id in 0..placing.size {
    if placing[id] is some(at) {
      0 <= at < demands.size and can_cover(people[id], presences[id], demands[at])
    }
  }
}

// If there are too few people, the lifts that are listed first get them.
pub fn cover(demands: [Demand], people: [Person], presences: [Presence]) -> List<Cover> {
  require presences.size == people.size
  claim result.size == demands.size and counts_each_once(result)
  claim every at in 0..result.size {
    result[at].demand == demands[at] and result[at].staff.size <= demands[at].needed
  }

  claim every found in result {
    every id in found.staff {
      0 <= id < people.size and can_cover(people[id], presences[id], found.demand)
    }
  }

  // No lift is left short while someone who could run it stands idle.
  claim every short in result {
    every id in 0..people.size {
      if short.staff.size < short.demand.needed
          and can_cover(people[id], presences[id], short.demand) {
        any busy in result { busy.staff.has(id) }
      }
    }
  }

  claim every placing: List<Int?> {
    if is_possible(placing, demands, people, presences) { not narrows_a_gap(placing, result) }
  }

  jobs = demands.map(demand => job_for(demand, people, presences))
  posts = match_people(jobs, people.size).posts
  List.filled_by(demands.size, at => Cover { demand: demands[at], staff: staff_of(posts, at) })
}
