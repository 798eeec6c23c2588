// Tries the causes of problems on generated notation, by changing its text and unrolling it again.
import ../../notation/samples { rota_of }
import ../../notation/writer { call_line, append_trimming_end }
import ../calendar { date_of }
import ../coverage { Cover }
import ../problems { Problem, problems_of }
import ../rota { Rota }
import ../stand_ins { Call, offers_for }

// There are only two days and four people, so that lines often meet. A watch runs into the next
// day's early, and a dawn into the same day's.
type Kind = early | watch | dawn | off | leave
type LiftName = gondola | chair | tow
type Member = Int where 0 <= it < 4
type DayOfMonth = Int where 1 <= it <= 2
type Count = Int where 0 <= it <= 3

table Cycle | days: Str {
  earlies   | "early"
  reserve   | "off"
  turning   | "watch, early"
  nights    | "watch, off"
  dawns     | "dawn"
}

data Employee { cycle: Cycle, lacks: List<LiftName> }
data Change { day: DayOfMonth, members: (Member, Member?), kind: Kind, lift: LiftName?, also: Bool }

// With no lift, it's for all of them.
data LiftChange { day: DayOfMonth, lift: LiftName?, early: Count }

data Resort {
  people: [Employee; 4],
  needs: [(Count, Count); 3],
  changes: List<Change>,
  lift_changes: List<LiftChange>,
}

// This is for tests that unroll the notation again for each of its lines.
type SmallResort = Resort where it.changes.size + it.lift_changes.size <= 12

fn Employee.lifts(self) -> Text {
  names = LiftName.all.filter(lift => not @lacks.has(lift)).map(lift => Text(lift.name))
  if names.is_empty() { "none" } else { names.join(", ") }
}

fn Change.people(self) -> List<Int> { [@members.0, @members.1 else @members.0] }

// The reader refuses a line that sends someone to a lift that they can't run, so that names none.
fn Change.text(self, people: [Employee]) -> Text {
  head = "{@day} Feb: {@people().map(id => "P{id}").join(", ")}"
  if @kind is :off | :leave { return "{head} {@kind.name}" }
  verb = if @also { "also work" } else { "work" }
  if @lift is some(lift) and not @people().any(id => people[id].lacks.has(lift)) {
    return "{head} {verb} {@kind.name} on {lift.name}"
  }

  "{head} {verb} {@kind.name}"
}

fn Resort.exception_count(self) -> Int { @changes.size + @lift_changes.size }

// The exceptions come first, so the change at place 0 is line 1.
fn Resort.notation(self) -> Text {
  var lines = @changes.map(change => change.text(@people))
  for change in @lift_changes {
    lines.push("{change.day} Feb: {change.lift?.name else "all"} needs {change.early} early")
  }

  lines.push("season: 1 Feb 2027 to 2 Feb 2027\nshift early: 07:00-13:00\nshift watch: 22:00-07:30")
  lines.push("shift dawn: 05:00-07:15")
  for place, (early, watch) in @needs {
    lines.push("lift {LiftName.all[place].name}: {early} early, {watch} watch")
  }

  for id, person in @people {
    lines.push("pattern cycle{id}: {person.cycle.days}\ncrew Crew{id}: cycle{id}")
    lines.push("  P{id}: {person.lifts()}")
  }

  lines.join("\n")
}

fn rota_after_deleting(deleted: [Int], text: Str) -> Rota {
  var lines = text.lines().map(line => Text(line))
  for line in deleted { lines[line - 1] = "" }
  rota_of(lines.join("\n"))
}

// The people that the gap's lift has for that shift and day, in another rota.
fn staff_in(other: Rota, day: Int, gap: Cover) -> Int {
  other.covers_on(day)
    .filter(it => it.demand.lift == gap.demand.lift and it.demand.shift == gap.demand.shift)
    .sum(it => it.staff.size)
}

fn staff_after_deleting(deleted: [Int], text: Str, day: Int, gap: Cover) -> Int {
  staff_in(rota_after_deleting(deleted, text), day, gap)
}

fn problems_in(text: Str) -> List<Problem> { problems_of(rota_of(text)) }

test "an exception is blamed if deleting it would give the short lift more people" (
  resort: SmallResort,
) {
  text = resort.notation()
  for problem in problems_in(text) {
    :gap(gap) = problem.trouble else continue
    for line in 1..=resort.exception_count() {
      expect problem.lines.has(line)
        or staff_after_deleting([line], text, problem.day, gap) <= gap.staff.size
    }
  }
}

test "an exception is blamed if deleting it would give someone enough rest" (resort: SmallResort) {
  text = resort.notation()
  for problem in problems_in(text) {
    :short_rest(id, _) = problem.trouble else continue
    for line in 1..=resort.changes.size {
      expect problem.lines.has(line)
        or rota_after_deleting([line], text).short_rest(id, problem.day) is not none
    }
  }
}

test "the line that asks for people isn't blamed if deleting the other causes closes the gap" (
  resort: Resort,
) {
  text = resort.notation()
  for problem in problems_in(text) {
    :gap(gap) = problem.trouble else continue

    // A line for all the lifts may be blamed for drawing people to another.
    is_for_all = resort.lift_changes.get(gap.demand.line - 1 - resort.changes.size) is some(change)
      and change.lift is none
    if is_for_all or not problem.lines.has(gap.demand.line) { continue }
    others =
      problem.lines.filter(line => line != gap.demand.line and line <= resort.exception_count())
    expect staff_after_deleting(others, text, problem.day, gap) < gap.demand.needed
  }
}

// Keeps one line for each person and each lift, so that none overrules another or does two things.
fn Resort.untangled(self) -> Resort {
  var changes = List<Change>(), lift_changes = List<LiftChange>()
  for change in @changes {
    if changes.any(it => it.members.0 == change.members.0) { continue }
    changes.push(Change { ..change, members: (change.members.0, none) })
  }

  for change in @lift_changes {
    if change.lift is none or lift_changes.any(it => it.lift == change.lift) { continue }
    lift_changes.push(change)
  }

  Resort { ..self, changes, lift_changes }
}

test "a gap that's put down to exceptions alone is closed by deleting them" (drawn: Resort) {
  resort = drawn.untangled()
  text = resort.notation()
  for problem in problems_in(text) {
    :gap(gap) = problem.trouble else continue
    if problem.lines.any(line => line == gap.demand.line or line > resort.exception_count()) {
      continue
    }

    expect staff_after_deleting(problem.lines, text, problem.day, gap) == gap.demand.needed
  }
}

test "of someone's lines for two days, one is blamed if deleting both would narrow a gap" (
  resort: SmallResort,
  cycle: Cycle,
) {
  duties: List<Text> = ["off", "leave", "works early", "works watch"]
    + LiftName.all.map(lift => "works early on {lift.name}")
    + ["also works watch", "also works dawn", "also works early on tow"]
  head = "{resort.notation()}\npattern extra: {cycle.days}\ncrew Extras: extra\n  Extra: all"
  (before, count) = (rota_of(head), head.lines().size)
  for first in duties {
    for second in duties {
      for problem in problems_in("{head}\n1 Feb: Extra {first}\n2 Feb: Extra {second}") {
        :gap(gap) = problem.trouble else continue
        expect problem.lines.any(line => line > count)
          or staff_in(before, problem.day, gap) <= gap.staff.size
      }
    }
  }
}

test "a line is only blamed on its own shift if someone it names would be there without it" (
  resort: Resort,
) {
  for problem in problems_in(resort.notation()) {
    :gap(gap) = problem.trouble else continue
    for line in problem.lines {
      change = resort.changes.get(line - 1) else continue
      if change.day != date_of(problem.day).day or change.kind.name != gap.demand.shift.name {
        continue
      }

      var others = resort
      _ = others.changes.remove(line - 1)
      without = rota_of(others.notation())
      expect change.people().any(id => without.shifts(id, problem.day).has(gap.demand.shift))
    }
  }
}

test "a line that sends people to a lift isn't blamed for that lift's gap" (resort: Resort) {
  text = resort.notation()
  for problem in problems_in(text) {
    :gap(gap) = problem.trouble else continue
    sending = "work {gap.demand.shift.name} on {LiftName.all[gap.demand.lift].name}"
    for line in problem.lines.map(number => text.lines()[number - 1]) {
      expect not (line.starts_with("{date_of(problem.day).day} Feb") and line.ends_with(sending))
    }
  }
}

test "no line is blamed for someone whose pattern would still have them at work" (resort: Resort) {
  head = "{resort.notation()}\npattern guards: watch, early\ncrew Guards: guards\n  Guard: all"
  text = "{head}\n2 Feb: Guard {each("leave", "also works early on tow")}"
  expect not problems_in(text).any(it => it.lines.has(text.lines().size))
}

test "calling someone in to one lift leaves the blame as if they could run no other" (
  resort: Resort,
  date: DayOfMonth,
  lift: LiftName,
) {
  head = "{resort.notation()}\npattern spare: off\ncrew Pool: spare"
  verb = each("works", "also works")
  sent = "{head}\n  Spare: all\n{date} Feb: Spare {verb} early on {lift.name}"
  limited = "{head}\n  Spare: {lift.name}\n{date} Feb: Spare {verb} early"
  expect problems_in(sent).map(it => it.lines) == problems_in(limited).map(it => it.lines)
}

test "the line that calls in a stand-in is never blamed" (resort: Resort) {
  text = "{resort.notation()}\nrest: {each("0h", "11h")}\nlongest double: 30h"
  before = rota_of(text)
  for problem in problems_of(before) {
    :gap(gap) = problem.trouble else continue
    for call in offers_for(before, problem.day, gap.demand) {
      after = append_trimming_end(text, call_line(call, before.plan))
      expect not problems_in(after).any(it => it.lines.has(after.lines().size))
    }
  }
}

// Anna works one day of the weekend, and the other has a gap. The clocks go forward on the first
// of these Sundays, back on the second, and don't change on the third.
test "a stand-in is offered just if they'd close the gap and cause nothing, as the clocks change" {
  (saturday, sunday) = each(("27 Mar", "28 Mar"), ("30 Oct", "31 Oct"), ("6 Feb", "7 Feb"))
  ends = each("01:45", "02:00", "02:30", "03:00", "03:15")
  starts = each("01:45", "02:00", "02:30", "03:00", "03:15")
  text = """
    season: {saturday} 2027 to {sunday} 2027
    rest: {each("0h", "0h30")}
    shift night: 20:00-{ends}
    shift grooming: {starts}-08:00
    lift Gondola: none
    pattern weekend: {each("off, grooming", "night, off")}
    crew Valley: weekend
      Anna: all
    {saturday}: Gondola needs night
    {sunday}: Gondola needs grooming
    """
  before = rota_of(text)
  [Problem { day, trouble: :gap(gap), .. }] = problems_of(before) else panic("there's one gap")
  call = Call { day, demand: gap.demand, person: 0, is_double: false }
  after = append_trimming_end(text, call_line(call, before.plan))
  expect offers_for(before, day, gap.demand).has(call) == problems_in(after).is_empty()
}

// Anna works one shift on a Sunday, and the other has a gap.
test "a double is offered just if it would close the gap and cause nothing, as the clocks change" {
  sunday = each("28 Mar", "31 Oct", "7 Feb")
  (worked, wanted) = each(("snow", "grooming"), ("grooming", "snow"))
  text = """
    season: {sunday} 2027 to {sunday} 2027
    longest double: {each("7h", "8h", "9h")}
    shift snow: 00:00-{each("01:45", "02:00", "02:30", "03:00", "03:15")}
    shift grooming: {each("01:45", "02:00", "02:30", "03:00", "03:15")}-08:00
    lift Gondola: snow, grooming
    pattern sundays: {worked}
    crew Valley: sundays
      Anna: all
    """
  before = rota_of(text)
  [Problem { day, trouble: :gap(gap), .. }] = problems_of(before) else panic("there's one gap")
  expect gap.demand.shift.name == wanted
  call = Call { day, demand: gap.demand, person: 0, is_double: true }
  after = append_trimming_end(text, call_line(call, before.plan))
  expect offers_for(before, day, gap.demand).has(call) == problems_in(after).is_empty()
}
