// Tries the causes of problems on generated notation, by changing its text and unrolling it again.
import ../../notation/samples { rota_of }
import ../calendar { date_of }
import ../coverage { Cover }
import ../crowded_resort { CrowdedResort, Cycle, DayOfMonth, LiftName, SmallCrowdedResort }
import ../problems { Problem, problems_of }
import ../rota { Rota }

fn rota_after_deleting(deleted: [Int], text: Str) -> Rota {
  var lines = text.lines().map(line => Text(line))
  for line in deleted { lines[line - 1] = "" }
  rota_of(lines.join("\n"))
}

// The people that the gap's lift has for that shift and day, in another rota.
fn staff_in(other: Rota, day: Int, gap: Cover) -> Int {
  other.covers_on(day)
    .filter(it => it.demand.lift == gap.demand.lift and it.demand.shift == gap.demand.shift)
    .sum(it => it.staff.size)
}

fn staff_after_deleting(deleted: [Int], text: Str, day: Int, gap: Cover) -> Int {
  staff_in(rota_after_deleting(deleted, text), day, gap)
}

fn problems_in(text: Str) -> List<Problem> { problems_of(rota_of(text)) }

test "an exception is blamed if deleting it would give the short lift more people" (
  resort: SmallCrowdedResort,
) {
  text = resort.notation()
  for problem in problems_in(text) {
    :gap(gap) = problem.trouble else continue
    for line in 1..=resort.exception_count() {
      expect problem.lines.has(line)
        or staff_after_deleting([line], text, problem.day, gap) <= gap.staff.size
    }
  }
}

test "an exception is blamed if deleting it would give someone enough rest" (
  resort: SmallCrowdedResort,
) {
  text = resort.notation()
  for problem in problems_in(text) {
    :short_rest(id, _) = problem.trouble else continue
    for line in 1..=resort.changes.size {
      expect problem.lines.has(line)
        or rota_after_deleting([line], text).short_rest(id, problem.day) is not none
    }
  }
}

test "the line that asks for people isn't blamed if deleting the other causes closes the gap" (
  resort: CrowdedResort,
) {
  text = resort.notation()
  for problem in problems_in(text) {
    :gap(gap) = problem.trouble else continue

    // A line for all the lifts may be blamed for drawing people to another.
    is_for_all = resort.lift_changes.get(gap.demand.line - 1 - resort.changes.size) is some(change)
      and change.lift is none
    if is_for_all or not problem.lines.has(gap.demand.line) { continue }
    others =
      problem.lines.filter(line => line != gap.demand.line and line <= resort.exception_count())
    expect staff_after_deleting(others, text, problem.day, gap) < gap.demand.needed
  }
}

test "a gap that's put down to exceptions alone is closed by deleting them" (drawn: CrowdedResort) {
  resort = drawn.untangled()
  text = resort.notation()
  for problem in problems_in(text) {
    :gap(gap) = problem.trouble else continue
    if problem.lines.any(line => line == gap.demand.line or line > resort.exception_count()) {
      continue
    }

    expect staff_after_deleting(problem.lines, text, problem.day, gap) == gap.demand.needed
  }
}

test "of someone's lines for two days, one is blamed if deleting both would narrow a gap" (
  resort: SmallCrowdedResort,
  cycle: Cycle,
) {
  duties: List<Text> = ["off", "leave", "works early", "works watch"]
    + LiftName.all.map(lift => "works early on {lift.name}")
    + ["also works watch", "also works dawn", "also works early on tow"]
  head = "{resort.notation()}\npattern extra: {cycle.days}\ncrew Extras: extra\n  Extra: all"
  (before, count) = (rota_of(head), head.lines().size)
  for first in duties {
    for second in duties {
      for problem in problems_in("{head}\n1 Feb: Extra {first}\n2 Feb: Extra {second}") {
        :gap(gap) = problem.trouble else continue
        expect problem.lines.any(line => line > count)
          or staff_in(before, problem.day, gap) <= gap.staff.size
      }
    }
  }
}

test "a line is only blamed on its own shift if someone it names would be there without it" (
  resort: CrowdedResort,
) {
  for problem in problems_in(resort.notation()) {
    :gap(gap) = problem.trouble else continue
    for line in problem.lines {
      change = resort.changes.get(line - 1) else continue
      if change.day != date_of(problem.day).day or change.kind.name != gap.demand.shift.name {
        continue
      }

      var others = resort
      _ = others.changes.remove(line - 1)
      without = rota_of(others.notation())
      expect change.people().any(id => without.shifts(id, problem.day).has(gap.demand.shift))
    }
  }
}

test "a line that sends people to a lift isn't blamed for that lift's gap" (resort: CrowdedResort) {
  text = resort.notation()
  for problem in problems_in(text) {
    :gap(gap) = problem.trouble else continue
    sending = "work {gap.demand.shift.name} on {LiftName.all[gap.demand.lift].name}"
    for line in problem.lines.map(number => text.lines()[number - 1]) {
      expect not (line.starts_with("{date_of(problem.day).day} Feb") and line.ends_with(sending))
    }
  }
}

test "no line is blamed for someone whose pattern would still have them at work" (
  resort: CrowdedResort,
) {
  head = "{resort.notation()}\npattern guards: watch, early\ncrew Guards: guards\n  Guard: all"
  text = "{head}\n2 Feb: Guard {each("leave", "also works early on tow")}"
  expect not problems_in(text).any(it => it.lines.has(text.lines().size))
}

test "calling someone in to one lift leaves the blame as if they could run no other" (
  resort: CrowdedResort,
  date: DayOfMonth,
  lift: LiftName,
) {
  head = "{resort.notation()}\npattern spare: off\ncrew Pool: spare"
  verb = each("works", "also works")
  sent = "{head}\n  Spare: all\n{date} Feb: Spare {verb} early on {lift.name}"
  limited = "{head}\n  Spare: {lift.name}\n{date} Feb: Spare {verb} early"
  expect problems_in(sent).map(it => it.lines) == problems_in(limited).map(it => it.lines)
}
