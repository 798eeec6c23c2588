// Compares the whole way from notation to rota with a model that walks through the season by hand.
import ../notation/samples { mistakes_in, rota_of }
import ../wording
import ./model_calendar { Dates, Period, Place, Spelling, first_place, season_length }
import ./problems { problems_of }

// A night ends, and grooming starts, in the hour that the clocks skip or repeat. A lunch starts
// with the late, and ends within it.
table Kind | start: Int | end: Int {
  early    | 420        | 780
  late     | 720        | 1095
  watch    | 1320       | 1890
  night    | 1200       | 1605
  grooming | 135        | 480
  lunch    | 720        | 840
  off      | 0          | 0
  leave    | 0          | 0
}

// The first three are the Valley's crew, and the last is the Summit's.
const crew_size = 4
type Member = Int where 0 <= it < crew_size
pub type DayOfSeason = Int where 0 <= it < season_length
type Delay = Int where -8 <= it <= 8
type Who = one(Member) | two(Member, Member) | valley | all

type LiftName = gondola | chair | tow
type Count = Int where 0 <= it <= 3

data Crew { first: Kind, more_days: List<Kind>, stagger: Delay, offset: Delay, anchor: Place? }
data Employee { offset: Delay, lacks: List<LiftName> }
data Change { dates: Dates, spelling: Spelling, who: Who, kind: Kind, lift: LiftName?, also: Bool }

// With no lift it's for all of them, and with no needs they're closed.
data LiftChange { dates: Dates, lift: LiftName?, needs: Needs }
data Needs { counts: List<(Kind, Count)> }

pub data ModelResort {
  period: Period,
  lifts: [Needs; 3],
  crews: [Crew; 2],
  people: [Employee; 4],
  changes: List<Change>,
  lift_changes: List<LiftChange>,
}

const shifts: List<Kind> = [:early, :late, :watch, :night, :grooming, :lunch]

fn Needs.count_for(self, shift: Kind) -> Int? { @counts.first_where(it => it.0 == shift)?.1 }

fn Needs.text(self) -> Text? {
  items = shifts.filter_map(shift => @count_for(shift).map(count => "{count} {shift.name}"))
  if items.is_empty() { none } else { items.join(", ") }
}

fn Employee.text(self) -> Text {
  names = LiftName.all.filter(lift => not @lacks.has(lift)).map(lift => Text(lift.name))
  lifts = if @lacks.is_empty() {
    "all"
  } else if names.is_empty() {
    "none"
  } else {
    names.join(", ")
  }

  "{lifts}, offset {@offset}"
}

fn Who.has(self, member: Int) -> Bool {
  match self {
    :one(only) => member == only
    :two(one, other) => member == one or member == other
    :valley => member < 3
    :all => true
  }
}

fn Who.text(self) -> Text {
  match self {
    :one(only) => "P{only}"
    :two(one, other) => "P{one} and P{other}"
    :valley => "Valley"
    :all => "all"
  }
}

fn Crew.pattern(self) -> List<Kind> {
  ([@first] + @more_days).map(kind => if kind == :leave { Kind.off } else { kind })
}

fn Crew.text(self, name: Str, period: Period) -> Text {
  anchor = @anchor.map(place => ", anchor {period.date(place, :short)}") else ""
  """
    pattern {name}: {@pattern().map(kind => Text(kind.name)).join(", ")}
    crew {name}: {name}, stagger {@stagger}, offset {@offset}{anchor}
    """
}

// The reader refuses "also off" and "also leave".
fn Change.adds(self) -> Bool { @also and shifts.has(@kind) }

// The reader refuses a line that sends someone to a lift that they can't run, so that names none.
fn ModelResort.lift_of(self, change: Change) -> LiftName? {
  lift = try change.lift
  for member, person in @people {
    if change.who.has(member) and person.lacks.has(lift) { return none }
  }

  if shifts.has(change.kind) { lift } else { none }
}

pub fn ModelResort.notation(self) -> Text {
  var text: Text = """
    {@period.season_line()}
    rest: 12h45
    longest double: 14h45
    shift early: 07:00-13:00
    shift late: 12:00-18:15
    shift watch: 22:00-07:30
    shift night: 20:00-02:45
    shift grooming: 02:15-08:00
    shift lunch: 12:00-14:00
    lift Gondola: {@lifts[0].text() else "none"}
    lift Chair: {@lifts[1].text() else "none"}
    lift Tow: {@lifts[2].text() else "none"}
    {@crews[0].text("Valley", @period)}
      P0: {@people[0].text()}
      P1: {@people[1].text()}
      P2: {@people[2].text()}
    {@crews[1].text("Summit", @period)}
      P3: {@people[3].text()}
    """
  for change in @changes.filter(it => it.dates.is_accepted(@period)) {
    verb = if change.adds() { "also works" } else if shifts.has(change.kind) { "works" } else { "" }
    dates = change.dates.text(@period, change.spelling)
    text.add("\n{dates}: {change.who.text()} {verb} {change.kind.name}")
    if @lift_of(change) is some(lift) { text.add(" on {lift.name}") }
  }

  for change in @lift_changes.filter(it => it.dates.is_accepted(@period)) {
    what = change.needs.text().map(needs => "needs {needs}") else "closed"
    text.add("\n{change.dates.text(@period, :short)}: {change.lift?.name else "all"} {what}")
  }

  text
}

data Posting { kind: Kind, sent_to: LiftName? = none }

// Turns the pattern like a wheel, and then writes the exceptions over what that gave. Each day has
// its shifts in order, or else just off or leave.
fn ModelResort.days_of(self, member: Int) -> List<List<Posting>> {
  crew = @crews[member / 3]
  crew_behind = (crew.anchor else first_place) - first_place + crew.offset
  behind = crew_behind + member % 3 * crew.stagger + @people[member].offset
  var wheel = crew.pattern().map(kind => [Posting { kind }].list()), days = List<List<Posting>>()
  for _ in 0..behind { wheel = [wheel[wheel.size - 1]] + wheel[..wheel.size - 1] }
  for _ in 0..-behind { wheel = wheel[1..] + [wheel[0]] }
  while days.size < season_length { days.extend(wheel) }
  days.truncate(season_length)
  for change in @changes.filter(it => it.who.has(member) and it.dates.is_accepted(@period)) {
    for at in 0..season_length {
      if not change.dates.has(@period, first_place + at) or days[at][0].kind == :leave { continue }
      days[at].retain(it => change.adds() and it.kind != :off and it.kind != change.kind)
      days[at].push(Posting { kind: change.kind, sent_to: @lift_of(change) })
      days[at].sort_by(it => (it.kind.start, Int(it.kind)))
    }
  }

  days
}

fn ModelResort.needed(self, at: Int, lift: LiftName, shift: Kind) -> Int {
  var needed = @lifts[Int(lift)].count_for(shift) else 0
  for change in @lift_changes.filter(it => it.dates.is_accepted(@period)) {
    if (change.lift else lift) != lift or not change.dates.has(@period, first_place + at) {
      continue
    }

    needed = if change.needs.text() is none { 0 } else { change.needs.count_for(shift) else needed }
  }

  needed
}

// The lifts that someone who works `days` could count toward, on one shift.
fn Employee.choices(self, days: [List<Posting>], at: Int, shift: Kind) -> List<LiftName> {
  place = days[at].find_where(it => it.kind == shift) else return []
  if at > 0 and days[at - 1].any(it => it.kind.end > 1440 + shift.start) { return [] }
  if days[at][..place].any(it => it.kind.end > shift.start) { return [] }
  LiftName.all.filter(lift => not @lacks.has(lift) and (days[at][place].sent_to else lift) == lift)
}

// Tries every placing of the people, and gives the fewest missing from each lift, earlier ones
// first.
fn fewest_missing(missing: List<Int>, choices: [List<LiftName>]) -> List<Int> {
  if choices.is_empty() { return missing }
  var best = fewest_missing(missing, choices[1..])
  for lift in choices[0].filter(it => missing[Int(it)] > 0) {
    var fewer = copy missing
    fewer[Int(lift)] -= 1
    found = fewest_missing(fewer, choices[1..])
    if found < best { best = found }
  }

  best
}

// Each lift's shifts on a day, as the people that they have and the people that they need.
fn ModelResort.counts_at(
  self,
  at: Int,
  days: [List<List<Posting>>],
) -> List<(LiftName, Kind, Int, Int)> {
  var counts = List<(LiftName, Kind, Int, Int)>()
  for shift in shifts {
    needs = LiftName.all.map(lift => @needed(at, lift, shift))
    choices = List.filled_by(crew_size, id => @people[id].choices(days[id], at, shift))
    for place, missing in fewest_missing(needs, choices) {
      counts.push((LiftName.all[place], shift, needs[place] - missing, needs[place]))
    }
  }

  counts.sorted_by(count => Int(count.0))
}

// The minutes of rest before each day's first shift.
fn ModelResort.rests_of(self, member: Int) -> List<Int?> {
  var rests = List<Int?>.filled(season_length, none), last_end: Int? = none
  for at, day in @days_of(member) {
    if day[0].kind is :off | :leave { continue }
    rests[at] = last_end.map(end => @period.moment(first_place + at, day[0].kind.start) - end)
    last_end = day.map(it => @period.moment(first_place + at, it.kind.end)).max()
  }

  rests
}

// How many of a day's shifts are going on in each real minute, from the first start to the last
// end.
fn ModelResort.load_of(self, day: [Posting], at: Int) -> List<Int> {
  starts = day.map(it => @period.moment(first_place + at, it.kind.start))
  ends = day.map(it => @period.moment(first_place + at, it.kind.end))
  var load = List.filled((ends.max() else 0) - starts[0], 0)
  for place, start in starts {
    for minute in start..ends[place] { load[minute - starts[0]] += 1 }
  }

  load
}

// A late and a night make a double of exactly the limit.
test "doubles agree with the model" (resort: ModelResort) {
  season = rota_of(resort.notation())
  var bad = List<(Int, Int)>()
  for member in 0..crew_size {
    for at, day in resort.days_of(member) {
      found = season.double(member, season.plan.season.first + at)
      expect (found is none) == (day.size < 2)
      double = found else continue
      load = resort.load_of(day, at)
      expect (double.minutes, double.is_too_long, double.overlap)
        == (Int(load.size), load.size > 885, Int(load.count(going_on => going_on > 1)))
      if load.size > 885 or load.any(going_on => going_on > 1) { bad.push((at, member)) }
    }
  }

  shown = problems_of(season).filter_map(problem => match problem.trouble {
    :bad_double(id, _) => some((problem.day - season.plan.season.first, id))
    else => none
  })

  expect shown == bad.sorted()
}

test "duties and rests agree with the model" (resort: ModelResort) {
  season = rota_of(resort.notation())
  days = season.plan.season.days()
  for member in 0..crew_size {
    expect days.map(day => season.duties(member, day).map(wording.duty))
      == resort.days_of(member).map(day => day.map(posting => Text(posting.kind.name)))
    rests = resort.rests_of(member)
    expect days.map(day => season.rest_before(member, day)?.minutes) == rests
    expect days.map(day => season.short_rest(member, day) is not none)
      == rests.map(rest => rest is some(minutes) and minutes < 765)
  }
}

test "each lift's people and needs agree with the model" (resort: ModelResort) {
  season = rota_of(resort.notation())
  days = List.filled_by(crew_size, member => resort.days_of(member))
  for at, day in season.plan.season.days() {
    counts = season.covers_on(day).map(cover => {
      demand = cover.demand
      (
        LiftName.all[demand.lift],
        shifts[demand.shift.id],
        Int(cover.staff.size),
        Int(demand.needed),
      )
    })

    expect counts == resort.counts_at(at, days)
  }
}

test "dates are refused just if they miss the season, or are a range cut in two" (
  period: Period,
  dates: Dates,
  spelling: Spelling,
) {
  text = "{period.season_line()}\n{dates.text(period, spelling)}: all off"
  expect mistakes_in(text).is_empty() == dates.is_accepted(period)
}
