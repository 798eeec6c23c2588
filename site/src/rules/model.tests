// Compares the whole way from notation to rota with a model that walks through the season by hand.
import ../notation/samples { mistakes_in, plan_of }
import ../notation/writer { stand_in_line, with_line_added }
import ../wording
import ./model_calendar { Dates, Period, Place, Spelling, first_place, season_length }
import ./problems { problems_of, tally }
import ./rota { Rota, unroll }
import ./stand_ins { stand_ins_for }

// A night ends, and grooming starts, in the hour that the clocks skip or repeat.
table Kind | start: Int | end: Int {
  early    | 420        | 780
  late     | 720        | 1095
  watch    | 1320       | 1890
  night    | 1200       | 1605
  grooming | 135        | 480
  off      | 0          | 0
  leave    | 0          | 0
}

// The first three are the Valley's crew, and the last is the Summit's.
const crew_size = 4
type Member = Int where 0 <= it < crew_size
type DayOfSeason = Int where 0 <= it < season_length
type Delay = Int where -8 <= it <= 8
type Who = one(Member) | two(Member, Member) | valley | all

data Crew { first: Kind, more_days: List<Kind>, stagger: Delay, offset: Delay, anchor: Place? }
data Change { dates: Dates, spelling: Spelling, who: Who, kind: Kind }
data Resort { period: Period, crews: [Crew; 2], offsets: [Delay; 4], changes: List<Change> }

fn Who.has(self, member: Int) -> Bool {
  match self {
    :one(only) => member == only
    :two(one, other) => member == one or member == other
    :valley => member < 3
    :all => true
  }
}

fn Who.text(self) -> Text {
  match self {
    :one(only) => "P{only}"
    :two(one, other) => "P{one} and P{other}"
    :valley => "Valley"
    :all => "all"
  }
}

fn Crew.pattern(self) -> List<Kind> {
  ([@first] + @more_days).map(kind => if kind == :leave { Kind.off } else { kind })
}

fn Crew.text(self, name: Str, period: Period) -> Text {
  anchor = @anchor.map(place => ", anchor {period.date(place, :short)}") else ""
  """
    pattern {name}: {@pattern().map(kind => Text(kind.name)).join(", ")}
    crew {name}: {name}, stagger {@stagger}, offset {@offset}{anchor}
    """
}

fn Resort.written_changes(self) -> List<Change> {
  @changes.filter(change => change.dates.is_in_season(@period))
}

fn Resort.notation(self) -> Text {
  var text: Text = """
    {@period.season_line()}
    rest: 12h45
    shift early: 07:00-13:00
    shift late: 12:00-18:15
    shift watch: 22:00-07:30
    shift night: 20:00-02:45
    shift grooming: 02:15-08:00
    lift Gondola: early, watch
    lift Chair: early, 2 late
    {@crews[0].text("Valley", @period)}
      P0: all, offset {@offsets[0]}
      P1: Gondola, offset {@offsets[1]}
      P2: Chair, offset {@offsets[2]}
    {@crews[1].text("Summit", @period)}
      P3: all, offset {@offsets[3]}
    """
  for change in @written_changes() {
    verb = if change.kind is :off | :leave { "" } else { "works" }
    dates = change.dates.text(@period, change.spelling)
    text.add("\n{dates}: {change.who.text()} {verb} {change.kind.name}")
  }

  text
}

// Turns the pattern like a wheel, and then writes the exceptions over what that gave.
fn Resort.days_of(self, member: Int) -> List<Kind> {
  crew = @crews[member / 3]
  behind = (crew.anchor else first_place)
    - first_place
    + crew.offset
    + member % 3 * crew.stagger
    + @offsets[member]
  var wheel = crew.pattern(), days = List<Kind>()
  for _ in 0..behind { wheel = [wheel[wheel.size - 1]] + wheel[..wheel.size - 1] }
  for _ in 0..-behind { wheel = wheel[1..] + [wheel[0]] }
  while days.size < season_length { days.extend(wheel) }
  days.truncate(season_length)
  for change in @written_changes() {
    for at in 0..season_length {
      if change.who.has(member)
          and change.dates.has(@period, first_place + at)
          and days[at] != :leave {
        days[at] = change.kind
      }
    }
  }

  days
}

// The minutes of rest before each day's shift.
fn Resort.rests_of(self, member: Int) -> List<Int?> {
  var rests = List<Int?>.filled(season_length, none), last_end: Int? = none
  for at, kind in @days_of(member) {
    if kind is :off | :leave { continue }
    rests[at] = last_end.map(end => @period.moment(first_place + at, kind.start) - end)
    last_end = @period.moment(first_place + at, kind.end)
  }

  rests
}

test "duties and rests agree with the model" (resort: Resort) {
  season = unroll(plan_of(resort.notation()))
  days = season.plan.season.days()
  for member in 0..crew_size {
    expect days.map(day => wording.duty(season.entry(member, day).duty()))
      == resort.days_of(member).map(kind => Text(kind.name))
    rests = resort.rests_of(member)
    expect days.map(day => season.rest_before(member, day)?.minutes) == rests
    expect days.map(day => season.short_rest(member, day) is not none)
      == rests.map(rest => rest is some(minutes) and minutes < 765)
  }
}

test "dates are refused just if they miss the season" (
  period: Period,
  dates: Dates,
  spelling: Spelling,
) {
  text = "{period.season_line()}\n{dates.text(period, spelling)}: all off"
  expect mistakes_in(text).is_empty() == dates.is_in_season(period)
}

test "calling in a stand-in narrows that gap, and causes no other problem" (
  resort: Resort,
  at: DayOfSeason,
) {
  before = unroll(plan_of(resort.notation()))
  day = before.plan.season.first + at
  for place, gap in before.covers_on(day) {
    if gap.missing() == 0 { continue }
    for id in stand_ins_for(before, day, gap.demand) {
      line = stand_in_line(day, "P{id}", gap.demand.shift, before.plan.lifts[gap.demand.lift].name)
      after = unroll(plan_of(with_line_added(resort.notation(), line)))
      var expected = shortfalls(before)
      expected[at][place] -= 1
      expect shortfalls(after) == expected
      expect tally(problems_of(after)).short_rests == tally(problems_of(before)).short_rests
    }
  }
}

fn shortfalls(season: Rota) -> List<List<Int>> {
  season.covers.map(covers => covers.map(cover => cover.missing()))
}
