// A plan, unrolled over its season. The page only draws from a Rota, so the claims on that type
// hold for all that it shows.
import ./calendar { Day }
import ./coverage { Cover, Presence, are_demands_on, counts_each_once, is_asked_for }
import ./doubles { Double }
import ./duties { Entry, tie_of }
import ./matching { staff_count }
import ./plan { Duty, LiftId, LineNumber, PersonId, Plan, Shift }
import ./rests { Rest }
import ./schedule { Schedule, is_schedule_of, schedule_for }

pub type Rota {
  pub readonly plan: Plan,
  // There's a schedule for each person, and a list of covers for each day.
  pub readonly schedules: List<Schedule>,
  pub readonly covers: List<List<Cover>>,
}
  claim @schedules.size == @plan.people.size and @covers.size == @plan.season.length
  // Exceptions beat patterns without shifting them, and every rest and double is measured.
  claim every id in 0..@schedules.size { is_schedule_of(@schedules[id], @plan, id) }
  // Each day has a cover for every lift and shift, which needs what the plan asks for that day.
  claim every at in 0..@covers.size { matches_needs(@covers[at], @plan, at) }
  // Whoever is counted is qualified for the lift, works that shift on that day, and isn't still on
  // another when it starts.
  claim every at in 0..@covers.size { counts_only_the_able(@covers[at], @plan, @schedules, at) }
  // Someone who is sent to one lift counts toward no other on that shift.
  claim every at in 0..@covers.size { keeps_to_lift(@covers[at], @schedules, at) }
  // Nobody counts twice at the same minute, on one day or on different days.
  claim every covers in @covers { counts_once_at_a_time(covers) }
  claim every later in 0..@covers.size {
    every earlier in 0..later { are_apart(@covers[earlier], @covers[later], later - earlier) }
  }
  // No lift is short while someone who could run it stands idle.
  claim every at in 0..@covers.size { leaves_nobody_idle(@covers[at], @plan, @schedules, at) }
  // No other placing of a shift's people narrows a gap, except at the cost of an earlier lift.
  claim every at in 0..@covers.size { is_best_placing(@covers[at], @plan, @schedules, at) }

spec fn matches_needs(covers: [Cover], plan: Plan, at: Int) -> Bool {
  are_demands_on(covers.map(cover => cover.demand), plan, plan.season.first + at)
    and every cover in covers { cover.staff.size <= cover.demand.needed }
}

spec fn counts_only_the_able(covers: [Cover], plan: Plan, schedules: [Schedule], at: Int) -> Bool {
  every cover in covers {
    every id in cover.staff {
      0 <= id < plan.people.size
        and plan.people[id].lifts.has(cover.demand.lift)
        and id < schedules.size
        and is_free_for(schedules[id], at, cover.demand.shift, cover.demand.lift)
    }
  }
}

spec fn keeps_to_lift(covers: [Cover], schedules: [Schedule], at: Int) -> Bool {
  every cover in covers {
    every id in cover.staff {
      if schedules.get(id)?.entries.get(at) is some(entry)
          and tie_of(entry, cover.demand.shift) is some(lift) {
        lift == cover.demand.lift
      }
    }
  }
}

// Nobody is twice in one cover, or in two whose hours overlap.
spec fn counts_once_at_a_time(covers: [Cover]) -> Bool {
  every first in covers {
    (every place in 1..first.staff.size { first.staff[place - 1] < first.staff[place] })
      and every second in covers {
        (one, other) = (first.demand.shift, second.demand.shift)
        (first.demand.lift == second.demand.lift and one.id == other.id)
          or one.start + one.length <= other.start
          or other.start + other.length <= one.start
          or every id in first.staff { not second.staff.has(id) }
      }
  }
}

spec fn are_apart(earlier: [Cover], later: [Cover], days_between: Int) -> Bool {
  every first in earlier {
    every second in later {
      ends = first.demand.shift.start + first.demand.shift.length
      starts = days_between * 1440 + second.demand.shift.start
      every id in first.staff { ends <= starts or not second.staff.has(id) }
    }
  }
}

spec fn leaves_nobody_idle(covers: [Cover], plan: Plan, schedules: [Schedule], at: Int) -> Bool {
  every short in covers {
    every id in 0..min(plan.people.size, schedules.size) {
      is_wanted =
        short.staff.size < short.demand.needed and plan.people[id].lifts.has(short.demand.lift)
      if is_wanted and is_free_for(schedules[id], at, short.demand.shift, short.demand.lift) {
        any busy in covers {
          busy.demand.shift == short.demand.shift and busy.staff.has(id)
        }
      }
    }
  }
}

// A placing has the lift that each person would run on the short lift's shift.
spec fn is_best_placing(covers: [Cover], plan: Plan, schedules: [Schedule], at: Int) -> Bool {
  every short in covers {
    every placing: List<LiftId?> {
      not (is_possible(placing, short.demand.shift, plan, schedules, at)
        and narrows_gap(placing, short, covers))
    }
  }
}

spec fn is_possible(
  placing: [LiftId?],
  shift: Shift,
  plan: Plan,
  schedules: [Schedule],
  at: Int,
) -> Bool {
  placing.size == plan.people.size
    and schedules.size == plan.people.size
    and every id in 0..placing.size {
      if placing[id] is some(lift) {
        0 <= lift < plan.lifts.size
          and plan.people[id].lifts.has(lift)
          and is_free_for(schedules[id], at, shift, lift)
      }
    }
}

// It gives the short lift more people, and takes nobody from a lift that's listed earlier.
spec fn narrows_gap(placing: [LiftId?], short: Cover, covers: [Cover]) -> Bool {
  short.staff.size < short.demand.needed
    and staff_count(placing, short.demand.lift) > short.staff.size
    and every rival in covers {
      if rival.demand.shift == short.demand.shift and rival.demand.lift < short.demand.lift {
        staff_count(placing, rival.demand.lift) >= rival.staff.size
      }
    }
}

// They're on that shift, aren't still on another when it starts, and haven't been sent to another
// lift.
spec fn is_free_for(schedule: Schedule, at: Int, shift: Shift, lift: LiftId) -> Bool {
  if not 0 <= at < min(schedule.shifts.size, schedule.entries.size) { return false }
  sent_to = tie_of(schedule.entries[at], shift)
  schedule.shifts[at].has(shift)
    and (sent_to is none or sent_to == lift)
    and (at == 0 or every before in schedule.shifts[at - 1] {
      before.start + before.length <= 1440 + shift.start
    })
    and every other in schedule.shifts[at] {
      (other.start, other.id) >= (shift.start, shift.id)
        or other.start + other.length <= shift.start
    }
}

pub fn unroll(take plan: Plan) -> Rota {
  require every place, shift in plan.shifts { shift.id == place }
  claim result.plan == plan

  schedules = List.filled_by(plan.people.size, id => schedule_for(plan, id))
  covers = List.filled_by(plan.season.length, at => cover_day(plan, schedules, at))
  Rota { plan, schedules, covers }
}

// Each shift is staffed on its own.
fn cover_day(plan: Plan, schedules: [Schedule], at: Int) -> List<Cover> {
  require schedules.size == plan.people.size
  proved require every place, shift in plan.shifts { shift.id == place }
  claim matches_needs(result, plan, at) and is_best_placing(result, plan, schedules, at)
  claim counts_once_at_a_time(result) and counts_only_the_able(result, plan, schedules, at)
  claim keeps_to_lift(result, schedules, at) and leaves_nobody_idle(result, plan, schedules, at)

  by_shift = plan.shifts.map(shift => cover_shift(plan, schedules, at, shift))
  covers = by_lift(by_shift, plan)
  prove every cover in covers {
    shift = cover.demand.shift
    plan.shifts.get(shift.id) == shift and by_shift[shift.id].get(cover.demand.lift) == cover
  }

  prove counts_only_the_able(covers, plan, schedules, at)

  // Two covers of one shift share nobody.
  prove every first in covers {
    every second in covers {
      if first.demand.shift.id == second.demand.shift.id
          and first.demand.lift != second.demand.lift {
        every id in first.staff { not second.staff.has(id) }
      }
    }
  }

  covers
}

spec fn has_each_lift(covers: [Cover], plan: Plan, shift: Shift) -> Bool {
  covers.size == plan.lifts.size
    and every lift, cover in covers { cover.demand.lift == lift and cover.demand.shift == shift }
}

fn cover_shift(plan: Plan, schedules: [Schedule], at: Int, shift: Shift) -> List<Cover> {
  require schedules.size == plan.people.size
  claim has_each_lift(result, plan, shift) and counts_each_once(result)
  claim every cover in result {
    is_asked_for(cover.demand, plan, plan.season.first + at)
      and cover.staff.size <= cover.demand.needed
  }

  claim counts_only_the_able(result, plan, schedules, at)
  claim leaves_nobody_idle(result, plan, schedules, at)
  claim is_best_placing(result, plan, schedules, at)

  demands = coverage.demands_on(plan, plan.season.first + at, shift)
  coverage.cover(demands, plan.people, schedules.map(it => it.presence(at, shift)))
}

// Puts the same covers in the order of their lifts.
fn by_lift(by_shift: [List<Cover>], plan: Plan) -> List<Cover> {
  proved require by_shift.size == plan.shifts.size
  proved require every place, covers in by_shift { has_each_lift(covers, plan, plan.shifts[place]) }
  claim result.map(it => it.demand).map(it => (it.lift, it.shift))
    == range_list(0, plan.lifts.size).flat_map(lift => plan.shifts.map(shift => (lift, shift)))
  claim every cover in result {
    any covers in by_shift { covers.has(cover) }
  }

  claim every covers in by_shift {
    every cover in covers { result.has(cover) }
  }

  var covers = List<Cover>()
  for lift in 0..plan.lifts.size {
    invariant covers.map(it => it.demand).map(it => (it.lift, it.shift))
      == range_list(0, lift).flat_map(done => plan.shifts.map(shift => (done, shift)))
    invariant every cover in covers {
      any of_shift in by_shift { of_shift.has(cover) }
    }

    invariant every of_shift in by_shift {
      every done in 0..lift { covers.has(of_shift[done]) }
    }

    row = by_shift.map(of_shift => of_shift[lift])
    prove row.map(it => it.demand).map(it => (it.lift, it.shift))
      == plan.shifts.map(shift => (lift, shift))
    covers.append(row)
  }

  covers
}

pub fn Rota.entry(self, id: PersonId, day: Day) -> read Entry {
  @schedules[id].entries[day - @plan.season.first]
}

pub fn Rota.shifts(self, id: PersonId, day: Day) -> [Shift] {
  @schedules[id].shifts[day - @plan.season.first]
}

// The day's shifts, or else that it's off or leave.
pub fn Rota.duties(self, id: PersonId, day: Day) -> List<Duty> {
  match @shifts(id, day) {
    [] => [@entry(id, day).base_duty()]
    // The grid asks for each person and day at every key, and this is quicker than `map`.
    [only] => [:work(only)]
    several => several.map(it => Duty.work(it))
  }
}

pub fn Rota.rest_before(self, id: PersonId, day: Day) -> Rest? {
  @schedules[id].rests[day - @plan.season.first]
}

pub fn Rota.rest_after(self, id: PersonId, day: Day) -> Rest? {
  require 0 <= id < @schedules.size
  spec measured = @schedules[id].rests
  claim if result is some(found) {
    measured.has(found) and found.since == day
  } else {
    every rest in measured { rest?.since != day }
  }

  try @schedules[id].rests.first_where(rest => rest?.since == day)
}

pub fn Rota.short_rest(self, id: PersonId, day: Day) -> Rest? {
  rest = try @rest_before(id, day)
  if rest.is_short { rest } else { none }
}

pub fn Rota.double(self, id: PersonId, day: Day) -> Double? {
  @schedules[id].doubles[day - @plan.season.first]
}

pub fn Rota.bad_double(self, id: PersonId, day: Day) -> Double? {
  double = try @double(id, day)
  if double.is_bad() { double } else { none }
}

pub fn Rota.has_doubles(self) -> Bool {
  @schedules.any(schedule => schedule.doubles.any(double => double is not none))
}

pub fn Rota.clashes(self, id: PersonId, day: Day, shift: Shift) -> Bool {
  @schedules[id].clashes(day - @plan.season.first, shift)
}

pub fn Rota.presences(self, day: Day, shift: Shift) -> List<Presence> {
  @schedules.map(it => it.presence(day - @plan.season.first, shift))
}

pub fn Rota.presence_without(
  self,
  id: PersonId,
  day: Day,
  shift: Shift,
  deleted: [LineNumber],
) -> Presence {
  @schedules[id].presence_without(day - @plan.season.first, shift, deleted)
}

pub fn Rota.covers_on(self, day: Day) -> [Cover] { @covers[day - @plan.season.first] }

// The lift that someone counts toward on one shift.
pub fn Rota.lift_of(self, id: PersonId, day: Day, shift: Shift) -> LiftId? {
  require @plan.season.has(day)
  spec today = @covers[day - @plan.season.first]
  claim (result is none)
    == every cover in today { not (cover.demand.shift == shift and cover.staff.has(id)) }

  claim every cover in today {
    if cover.demand.shift == shift and cover.staff.has(id) { result == cover.demand.lift }
  }

  @covers_on(day).first_where(it => it.staff.has(id) and it.demand.shift == shift)?.demand.lift
}
