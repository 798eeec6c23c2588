// The uncovered lifts and short rests of a rota.
import ./calendar { Day }
import ./causes
import ./coverage { Cover }
import ./plan { LineNumber, PersonId }
import ./rests { Rest }
import ./rota { Rota }

pub type Trouble = gap(Cover) | short_rest(person: PersonId, rest: Rest)

// A short rest belongs to the day of the shift that cuts it short.
pub data Problem { day: Day, trouble: Trouble, lines: List<LineNumber> }

pub fn problems_on(rota: Rota, day: Day) -> List<Problem> {
  require rota.plan.season.has(day)

  // Every gap and short rest is listed, and has a line to be shown beside.
  claim every problem in result { problem.day == day and not problem.lines.is_empty() }
  claim every cover in rota.covers_on(day) {
    cover.staff.size >= cover.demand.needed or result.any(it => it.trouble == :gap(cover))
  }

  claim every id in 0..rota.plan.people.size {
    if rota.rest_before(id, day) is some(rest) and rest.minutes < rota.plan.rest_limit {
      result.any(it => it.trouble == :short_rest(id, rest))
    }
  }

  var found = List<Problem>()
  for cover in rota.covers_on(day) {
    if cover.missing() > 0 {
      found.push(Problem { day, trouble: :gap(cover), lines: causes.of_gap(rota, day, cover) })
    }
  }

  for id in 0..rota.plan.people.size {
    if rota.short_rest(id, day) is some(rest) {
      lines = causes.of_rest(rota, id, rest.since, day)
      found.push(Problem { day, trouble: :short_rest(id, rest), lines })
    }
  }

  found
}

pub fn problems_of(rota: Rota) -> List<Problem> {
  rota.plan.season.days().flat_map(day => problems_on(rota, day))
}

pub data Tally { gaps: Int = 0, short_rests: Int = 0 }

fn Tally.add(edit self, trouble: Trouble) {
  match trouble {
    :gap(_) => @gaps += 1
    :short_rest(_, _) => @short_rests += 1
  }
}

pub fn tally(problems: [Problem]) -> Tally {
  var total = Tally {}
  for problem in problems { total.add(problem.trouble) }
  total
}

pub fn tally_by_line(problems: [Problem]) -> Map<LineNumber, Tally> {
  var tallies = Map<LineNumber, Tally>()
  for problem in problems {
    for line in problem.lines { tallies.get_or_insert(line, Tally {}).add(problem.trouble) }
  }

  tallies
}

pub fn tally_by_day(problems: [Problem]) -> Map<Day, Tally> {
  var tallies = Map<Day, Tally>()
  for problem in problems {
    tallies.get_or_insert(problem.day, Tally {}).add(problem.trouble)
  }

  tallies
}
