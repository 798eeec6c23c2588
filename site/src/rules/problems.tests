import ../notation/samples { plan_of, small_resort, with_lines }
import ../wording
import ./rota { unroll }

fn listed(text: Str) -> List<Text> {
  season = unroll(plan_of(text))
  problems_of(season).map(problem => {
    what = match problem.trouble {
      :gap(gap) =>
        "{season.plan.lifts[gap.demand.lift].name} {gap.demand.shift.name} -{gap.missing()}"
      :short_rest(id, rest) => "{season.plan.people[id].name} {rest.minutes}"
    }

    "{wording.day_and_month(problem.day)} {what} by {problem.lines.map(line => "{line}").join(" ")}"
  })
}

expect listed(small_resort).is_empty()

test "a gap is put down to the leave that opens it, and not to leave on a day off" {
  expect listed(with_lines(["4 Jan: Anna leave", "4 Jan: Beat leave"]))
    == ["4 Jan Gondola early -1 by 13"]
}

test "a gap that no exception opens is put down to the line that asks for people" {
  expect listed(with_lines(["4 Jan: Piz Chair needs 2 night"]))
    == ["4 Jan Piz Chair night -2 by 13"]
  expect listed(small_resort.replace("Chair: none", "Chair: late"))[0]
    == "4 Jan Piz Chair late -1 by 8"
}

test "leave that only deepens a gap shares it with the line that asks for people" {
  lines = ["4 Jan: Gondola needs 2 early", "4 Jan: Anna leave"]
  expect listed(with_lines(lines)) == ["4 Jan Gondola early -2 by 13 14"]
}

test "leave isn't blamed for a gap that would be there anyway" {
  lines = ["4 Jan: Piz Chair needs early", "4 Jan: Anna leave"]
  expect listed(with_lines(lines))
    == ["4 Jan Gondola early -1 by 14", "4 Jan Piz Chair early -1 by 13"]
}

test "leave is blamed for a lift that the person can't run, if they would have freed someone who can" {
  lines = ["4 Jan: Piz Chair needs early", "4 Jan: Beat works early", "4 Jan: Beat leave"]
  expect listed(with_lines(lines)) == ["4 Jan Piz Chair early -1 by 15"]
}

test "leave isn't blamed if the person couldn't have helped" {
  lines = ["crew Trainees: rolling", "  Zoë: none", "4 Jan: Zoë leave", "4 Jan: Anna leave"]
  expect listed(with_lines(lines)) == ["4 Jan Gondola early -1 by 16"]
}

test "a line that draws someone to one lift is blamed for the gap on another" {
  sent = ["4 Jan: Piz Chair needs early", "4 Jan: Anna works early on Piz Chair"]
  expect listed(with_lines(sent)) == ["4 Jan Gondola early -1 by 14"]
  drawn = [
    "4 Jan: Piz Chair needs early",
    "4 Jan: Beat works early",
    "4 Jan: Gondola needs 2 early",
  ]
  expect listed(with_lines(drawn)) == ["4 Jan Piz Chair early -1 by 15"]
}

test "a short rest is put down to the exceptions on either side of it" {
  expect listed(with_lines(["5 Jan: Beat works night"])) == ["6 Jan Beat 390 by 13"]
  lines = ["5 Jan: Beat works late", "4 Jan: Beat works night"]
  expect listed(with_lines(lines)) == ["5 Jan Beat 690 by 13 14"]
}

test "a short rest within the pattern is put down to the pattern" {
  strict = small_resort.replace("12h", "18h")
  expect listed(strict) == ["5 Jan Jürg 1065 by 6", "7 Jan Anna 1065 by 6", "9 Jan Beat 1065 by 6"]
}

test "a shift that runs into the next morning's is blamed for the gap there" {
  lines = ["shift watch: 22:00-08:00", "5 Jan: Beat works watch"]
  expect listed(with_lines(lines)) == ["6 Jan Gondola early -1 by 14", "6 Jan Beat -60 by 14"]
}

test "a problem with two causes is tallied beside both, and once in the total" {
  found = problems_of(unroll(plan_of(with_lines([
    "4 Jan: Gondola needs 2 early",
    "4 to 5 Jan: Anna leave",
  ]))))
  expect tally(found) == Tally { gaps: 2 }
  expect tally_by_line(found).map((line, total) => (line, total.gaps)) == [(13, 1), (14, 2)]
}
