// A resort for tests to generate, whose exceptions get in each other's way.

// There are only two days and four people, so that lines often meet. A watch runs into the next
// day's early, and a dawn into the same day's.
pub type Kind = early | watch | dawn | off | leave
pub type LiftName = gondola | chair | tow
type Member = Int where 0 <= it < 4
pub type DayOfMonth = Int where 1 <= it <= 2
type Count = Int where 0 <= it <= 3

pub table Cycle | days: Str {
  earlies       | "early"
  reserve       | "off"
  turning       | "watch, early"
  nights        | "watch, off"
  dawns         | "dawn"
}

data Employee { cycle: Cycle, lacks: List<LiftName> }

pub data Change {
  day: DayOfMonth,
  members: (Member, Member?),
  kind: Kind,
  lift: LiftName?,
  also: Bool,
}

// With no lift, it's for all of them.
pub data LiftChange { day: DayOfMonth, lift: LiftName?, early: Count }

pub data CrowdedResort {
  people: [Employee; 4],
  needs: [(Count, Count); 3],
  changes: List<Change>,
  lift_changes: List<LiftChange>,
}

// This is for tests that unroll the notation again for each of its lines.
pub type SmallCrowdedResort = CrowdedResort where it.changes.size + it.lift_changes.size <= 12

fn Employee.lifts(self) -> Text {
  names = LiftName.all.filter(lift => not @lacks.has(lift)).map(lift => Text(lift.name))
  if names.is_empty() { "none" } else { names.join(", ") }
}

pub fn Change.people(self) -> List<Int> { [@members.0, @members.1 else @members.0] }

// The reader refuses a line that sends someone to a lift that they can't run, so that names none.
fn Change.text(self, people: [Employee]) -> Text {
  head = "{@day} Feb: {@people().map(id => "P{id}").join(", ")}"
  if @kind is :off | :leave { return "{head} {@kind.name}" }
  verb = if @also { "also work" } else { "work" }
  if @lift is some(lift) and not @people().any(id => people[id].lacks.has(lift)) {
    return "{head} {verb} {@kind.name} on {lift.name}"
  }

  "{head} {verb} {@kind.name}"
}

pub fn CrowdedResort.exception_count(self) -> Int { @changes.size + @lift_changes.size }

// The exceptions come first, so the change at place 0 is line 1.
pub fn CrowdedResort.notation(self) -> Text {
  var lines = @changes.map(change => change.text(@people))
  for change in @lift_changes {
    lines.push("{change.day} Feb: {change.lift?.name else "all"} needs {change.early} early")
  }

  lines.push("season: 1 Feb 2027 to 2 Feb 2027\nshift early: 07:00-13:00\nshift watch: 22:00-07:30")
  lines.push("shift dawn: 05:00-07:15")
  for place, (early, watch) in @needs {
    lines.push("lift {LiftName.all[place].name}: {early} early, {watch} watch")
  }

  for id, person in @people {
    lines.push("pattern cycle{id}: {person.cycle.days}\ncrew Crew{id}: cycle{id}")
    lines.push("  P{id}: {person.lifts()}")
  }

  lines.join("\n")
}

// Keeps one line for each person and each lift, so that none overrules another or does two things.
pub fn CrowdedResort.untangled(self) -> CrowdedResort {
  var changes = List<Change>(), lift_changes = List<LiftChange>()
  for change in @changes {
    if changes.any(it => it.members.0 == change.members.0) { continue }
    changes.push(Change { ..change, members: (change.members.0, none) })
  }

  for change in @lift_changes {
    if change.lift is none or lift_changes.any(it => it.lift == change.lift) { continue }
    lift_changes.push(change)
  }

  CrowdedResort { ..self, changes, lift_changes }
}
