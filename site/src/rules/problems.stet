// The uncovered lifts, short rests and bad doubles of a rota.
import ./calendar { Day }
import ./causes/gaps { causes_of_gap }
import ./causes/rests_and_doubles { causes_of_double, causes_of_rest }
import ./causes/scene { Scene, scene_of }
import ./coverage { Cover }
import ./doubles { Double }
import ./plan { LineNumber, PersonId }
import ./rests { Rest }
import ./rota { Rota }
import ./schedule { Schedule }

pub type Trouble =
  | gap(Cover)
  | short_rest(person: PersonId, rest: Rest)
  | bad_double(person: PersonId, double: Double)

// A short rest belongs to the day of the shift that cuts it short.
pub data Problem { day: Day, trouble: Trouble, lines: List<LineNumber> }

// It's no false alarm, and it has a line to be shown beside.
spec fn is_real(problem: Problem, rota: Rota) -> Bool {
  at = problem.day - rota.plan.season.first
  if not 0 <= at < rota.plan.season.length or problem.lines.is_empty() { return false }
  match problem.trouble {
    :gap(cover) => rota.covers[at].has(cover) and cover.staff.size < cover.demand.needed
    :short_rest(id, rest) => 0 <= id < rota.schedules.size
      and rota.schedules[id].rests[at] == rest
      and rest.minutes < rota.plan.rest_limit
    :bad_double(id, double) => 0 <= id < rota.schedules.size
      and rota.schedules[id].doubles[at] == double
      and is_bad_at(rota.schedules[id], at, rota.plan.double_limit)
  }
}

// None of the day's gaps, short rests and bad doubles is missing from `problems`.
spec fn lists_all(problems: [Problem], rota: Rota, day: Day) -> Bool {
  lists_gaps(problems, rota, day)
    and lists_short_rests(problems, rota, day)
    and lists_bad_doubles(problems, rota, day)
}

spec fn lists_gaps(problems: [Problem], rota: Rota, day: Day) -> Bool {
  at = day - rota.plan.season.first
  0 <= at < rota.plan.season.length and every cover in rota.covers[at] {
    cover.staff.size >= cover.demand.needed
      or any it in problems { it.day == day and it.trouble == :gap(cover) }
  }
}

spec fn lists_short_rests(problems: [Problem], rota: Rota, day: Day) -> Bool {
  at = day - rota.plan.season.first
  0 <= at < rota.plan.season.length and every id in 0..rota.schedules.size {
    if rota.schedules[id].rests[at] is some(rest) and rest.minutes < rota.plan.rest_limit {
      any it in problems { it.day == day and it.trouble == :short_rest(id, rest) }
    }
  }
}

spec fn lists_bad_doubles(problems: [Problem], rota: Rota, day: Day) -> Bool {
  at = day - rota.plan.season.first
  0 <= at < rota.plan.season.length and every id in 0..rota.schedules.size {
    if rota.schedules[id].doubles[at] is some(double)
        and is_bad_at(rota.schedules[id], at, rota.plan.double_limit) {
      any it in problems { it.day == day and it.trouble == :bad_double(id, double) }
    }
  }
}

// How many gaps, short rests and bad doubles the season's day `at` has.
spec fn trouble_count(rota: Rota, at: Int) -> Int {
  if not 0 <= at < rota.plan.season.length { return 0 }
  rota.covers[at].count(cover => cover.staff.size < cover.demand.needed)
    + rota.schedules.count(it => is_short_at(it, at, rota.plan.rest_limit))
    + rota.schedules.count(it => is_bad_at(it, at, rota.plan.double_limit))
}

spec fn is_short_at(schedule: Schedule, at: Int, limit: Int) -> Bool {
  schedule.rests.get(at) is some(some(rest)) and rest.minutes < limit
}

spec fn is_bad_at(schedule: Schedule, at: Int, limit: Int) -> Bool {
  schedule.doubles.get(at) is some(some(double)) and (double.minutes > limit or double.overlap > 0)
}

pub fn problems_on(rota: Rota, day: Day) -> List<Problem> {
  require rota.plan.season.has(day)
  claim every problem in result { problem.day == day and is_real(problem, rota) }
  claim lists_all(result, rota, day)
  claim result.size == trouble_count(rota, day - rota.plan.season.first)

  gaps_on(rota, day) + short_rests_on(rota, day) + bad_doubles_on(rota, day)
}

fn gaps_on(rota: Rota, day: Day) -> List<Problem> {
  require rota.plan.season.has(day)
  spec at = day - rota.plan.season.first
  claim every problem in result { problem.day == day and is_real(problem, rota) }
  claim lists_gaps(result, rota, day)
  claim result.size == rota.covers[at].count(cover => cover.staff.size < cover.demand.needed)

  var found = List<Problem>(), scenes = Map<Int, Scene>()
  for cover in rota.covers_on(day) {
    if cover.missing() > 0 {
      shift = cover.demand.shift
      if not scenes.has(shift.id) { scenes[shift.id] = scene_of(rota, day, shift) }
      lines = causes_of_gap(rota, scenes[shift.id], cover)
      found.push(Problem { day, trouble: :gap(cover), lines })
    }
  }

  found
}

fn short_rests_on(rota: Rota, day: Day) -> List<Problem> {
  require rota.plan.season.has(day)
  spec at = day - rota.plan.season.first
  claim every problem in result { problem.day == day and is_real(problem, rota) }
  claim lists_short_rests(result, rota, day)
  claim result.size == rota.schedules.count(it => is_short_at(it, at, rota.plan.rest_limit))

  var found = List<Problem>()
  for id in 0..rota.plan.people.size {
    if rota.short_rest(id, day) is some(rest) {
      lines = causes_of_rest(rota, id, rest.since, day)
      found.push(Problem { day, trouble: :short_rest(id, rest), lines })
    }
  }

  found
}

fn bad_doubles_on(rota: Rota, day: Day) -> List<Problem> {
  require rota.plan.season.has(day)
  spec at = day - rota.plan.season.first
  claim every problem in result { problem.day == day and is_real(problem, rota) }
  claim lists_bad_doubles(result, rota, day)
  claim result.size == rota.schedules.count(it => is_bad_at(it, at, rota.plan.double_limit))

  var found = List<Problem>()
  for id in 0..rota.plan.people.size {
    if rota.bad_double(id, day) is some(double) {
      lines = causes_of_double(rota, id, day)
      found.push(Problem { day, trouble: :bad_double(id, double), lines })
    }
  }

  found
}

// This is what the page lists. It has every problem once, by date, and nothing else.
pub fn problems_of(rota: Rota) -> List<Problem> {
  spec season = rota.plan.season
  claim every problem in result { is_real(problem, rota) }
  claim every day in season.first..season.first + season.length { lists_all(result, rota, day) }
  claim result.size == range_list(0, season.length).sum(at => trouble_count(rota, at))
  claim every at in 1..result.size { result[at - 1].day <= result[at].day }

  var found = List<Problem>()
  for at in 0..rota.plan.season.length {
    invariant every day in season.first..season.first + at { lists_all(found, rota, day) }
    invariant every problem in found { is_real(problem, rota) and problem.day < season.first + at }

    found.append(problems_on(rota, rota.plan.season.first + at))
  }

  found
}

pub data Tally { gaps: Int = 0, short_rests: Int = 0, bad_doubles: Int = 0 }

fn Tally.add(edit self, trouble: Trouble) {
  match trouble {
    :gap(_) => @gaps += 1
    :short_rest(_, _) => @short_rests += 1
    :bad_double(_, _) => @bad_doubles += 1
  }
}

pub fn tally(problems: [Problem]) -> Tally {
  claim result.gaps == problems.count(it => it.trouble is :gap(_))
  claim result.bad_doubles == problems.count(it => it.trouble is :bad_double(_, _))
  claim result.gaps + result.short_rests + result.bad_doubles == problems.size

  var total = Tally {}
  for problem in problems { total.add(problem.trouble) }
  total
}

pub fn tally_by_line(problems: [Problem]) -> Map<LineNumber, Tally> {
  // A line has a note in the margin just if some problem is put down to it.
  claim every line: LineNumber {
    result.has(line) == any problem in problems { problem.lines.has(line) }
  }

  var tallies = Map<LineNumber, Tally>()
  for problem in problems {
    for line in problem.lines { tallies.get_or_insert(line, Tally {}).add(problem.trouble) }
  }

  tallies
}

spec fn is_tally_on(day: Day, total: Tally, problems: [Problem]) -> Bool {
  total.gaps == problems.count(it => it.day == day and it.trouble is :gap(_))
    and total.short_rests == problems.count(it => it.day == day and it.trouble is :short_rest(_, _))
    and total.bad_doubles == problems.count(it => it.day == day and it.trouble is :bad_double(_, _))
}

pub fn tally_by_day(problems: [Problem]) -> Map<Day, Tally> {
  claim every day: Day { is_tally_on(day, result.get(day) else Tally {}, problems) }

  var tallies = Map<Day, Tally>()
  for at, problem in problems {
    invariant every day: Day {
      is_tally_on(day, tallies.get(day) else Tally {}, problems[..at])
    }

    tallies.get_or_insert(problem.day, Tally {}).add(problem.trouble)
  }

  tallies
}
