// Compares the whole way from notation to rota with a model that walks through the season by hand.
import ../notation/samples { plan_of }
import ../notation/writer { stand_in_line, with_line_added }
import ../wording
import ./problems { problems_of, tally }
import ./rota { Rota, unroll }
import ./stand_ins { stand_ins_for }

table Kind | start: Int | end: Int {
  early    | 420        | 780
  late     | 720        | 1095
  watch    | 1320       | 1890
  off      | 0          | 0
  leave    | 0          | 0
}

type Member = Int where 0 <= it < 3
type DayOfMonth = Int where 1 <= it <= 9
type Delay = Int where 0 <= it <= 8
data Change { member: Member, day: DayOfMonth, kind: Kind }
data Resort { more_days: List<Kind>, stagger: Delay, offset: Delay, changes: List<Change> }

fn Resort.pattern(self) -> List<Kind> { [Kind.early] + @more_days.filter(kind => kind != :leave) }

fn Resort.notation(self) -> Text {
  var text: Text = """
    season: 1 Feb 2027 to 9 Feb 2027
    rest: 12h45
    shift early: 07:00-13:00
    shift late: 12:00-18:15
    shift watch: 22:00-07:30
    lift Gondola: early, watch
    lift Chair: early, 2 late
    pattern usual: {@pattern().map(kind => Text(kind.name)).join(", ")}
    crew Valley: usual, stagger {@stagger}, offset {@offset}
      P0: all
      P1: Gondola
      P2: Chair
    """
  for change in @changes {
    verb = if change.kind is :off | :leave { "" } else { "works" }
    text.add("\n{change.day} Feb: P{change.member} {verb} {change.kind.name}")
  }

  text
}

// Turns the pattern like a wheel, and then writes the exceptions over what that gave.
fn Resort.days_of(self, member: Int) -> List<Kind> {
  var wheel = @pattern(), days = List<Kind>()
  for _ in 0..@offset + member * @stagger {
    last = wheel.remove(wheel.size - 1)
    wheel.insert(0, last)
  }

  while days.size < 9 { days.extend(wheel) }
  days.truncate(9)
  for change in @changes {
    if change.member == member and days[change.day - 1] != :leave {
      days[change.day - 1] = change.kind
    }
  }

  days
}

test "duties and rests agree with the model" (resort: Resort, member: Member) {
  season = unroll(plan_of(resort.notation()))
  var last_end: Int? = none
  for at, kind in resort.days_of(member) {
    day = season.plan.season.first + at
    expect wording.duty(season.entry(member, day).duty()) == kind.name
    if kind is :off | :leave { continue }
    rest = last_end.map(end => at * 1440 + kind.start - end)
    expect season.rest_before(member, day)?.minutes == rest
    expect (season.short_rest(member, day) is not none) == (rest is some(minutes) and minutes < 765)
    last_end = at * 1440 + kind.end
  }
}

test "calling in a stand-in narrows that gap, and causes no other problem" (
  resort: Resort,
  date: DayOfMonth,
) {
  before = unroll(plan_of(resort.notation()))
  day = before.plan.season.first + date - 1
  for place, gap in before.covers_on(day) {
    if gap.missing() == 0 { continue }
    for id in stand_ins_for(before, day, gap.demand) {
      line = stand_in_line(day, "P{id}", gap.demand.shift, before.plan.lifts[gap.demand.lift].name)
      after = unroll(plan_of(with_line_added(resort.notation(), line)))
      var expected = shortfalls(before)
      expected[date - 1][place] -= 1
      expect shortfalls(after) == expected
      expect tally(problems_of(after)).short_rests == tally(problems_of(before)).short_rests
    }
  }
}

fn shortfalls(season: Rota) -> List<List<Int>> {
  season.covers.map(covers => covers.map(cover => cover.missing()))
}
