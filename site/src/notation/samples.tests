// The resorts that several files of tests share, and the ways to read them. A resort is for the
// week from Monday 4 January, and has no problems until `lines` are added to its end.
import ../rules/plan { Plan }
import ../rules/problems { Trouble, problems_of }
import ../rules/rota { Rota, unroll }
import ../wording
import ./reader { read_notation }

// One crew rolls through earlies, lates and days off. `lines` start at line 13.
//
//           Mo Tu We Th Fr Sa Su
//   Anna    E  E  L  L  .  .  E
//   Beat    .  .  E  E  L  L  .
//   Jürg    L  L  .  .  E  E  L
pub fn rolling_resort(lines: [Str]) -> Text {
  """
    season: 4 Jan 2027 to 10 Jan 2027
    rest: 12h
    shift early: 07:00-13:00
    shift late: 12:00-18:15
    shift night: 18:00-00:30
    pattern rolling: 2 early, 2 late, 2 off
    lift Gondola: 1 early, 1 late
    lift Piz Chair: none
    crew Valley: rolling, stagger 2
      Anna: Gondola, Piz Chair
      Beat: Gondola
      Jürg: all
    {lines.join("\n")}
    """
}

// Anna and Beat are both on the early every day, so the two lifts compete for them. Curdin and
// Daniela are off unless they're called in. `lines` start at line 15.
pub fn two_earlies_resort(lines: [Str]) -> Text {
  """
    season: 4 Jan 2027 to 10 Jan 2027
    shift early: 07:00-13:00
    shift late: 12:00-18:00
    shift night: 18:00-22:00
    lift Gondola: 1 early
    lift Chair: 1 early
    pattern days: early
    pattern reserve: off
    crew Main: days
      Anna: all
      Beat: all
    crew Pool: reserve
      Curdin: all
      Daniela: all
    {lines.join("\n")}
    """
}

// Every day, Anna is on the early and Beat on the late. Curdin and Daniela are off unless they're
// called in. `lines` start at line 17.
pub fn early_late_resort(lines: [Str]) -> Text {
  """
    season: 4 Jan 2027 to 10 Jan 2027
    shift early: 07:00-13:00
    shift late: 12:00-18:00
    shift night: 18:00-22:00
    lift Gondola: 1 early
    lift Chair: 1 late
    pattern mornings: early
    pattern afternoons: late
    pattern reserve: off
    crew First: mornings
      Anna: all
    crew Second: afternoons
      Beat: all
    crew Pool: reserve
      Curdin: all
      Daniela: all
    {lines.join("\n")}
    """
}

// The same without Daniela, so `lines` start at line 16.
pub fn early_late_trio(lines: [Str]) -> Text {
  early_late_resort(lines).replace("  Daniela: all\n", "")
}

// That trio, in the week whose last night has the clocks go forward. Line 18 gives Beat a double.
pub fn march_trio_with_snow_on(date: Str) -> Text {
  early_late_trio([
    "shift snow: 22:00-04:00",
    "longest double: 15h",
    "{date}: Beat also works snow",
  ]).replace("4 Jan 2027 to 10 Jan", "22 Mar 2027 to 28 Mar")
}

pub fn plan_of(text: Str) -> Plan {
  match read_notation(text) {
    :plan(found) => found
    :mistakes(mistakes) => panic("line {mistakes[0].line}: {mistakes[0].message}")
  }
}

pub fn rota_of(text: Str) -> Rota { unroll(plan_of(text)) }

// Each problem as its day, what's wrong and the lines that cause it. A gap has how many people it's
// short of, and a rest has its minutes.
pub fn listed(text: Str) -> List<Text> {
  season = rota_of(text)
  problems_of(season).map(problem => {
    what = match problem.trouble {
      :gap(gap) =>
        "{season.plan.lifts[gap.demand.lift].name} {gap.demand.shift.name} -{gap.missing()}"
      :short_rest(id, rest) => "{season.plan.people[id].name} {rest.minutes}"
      :bad_double(id, double) => "{season.plan.people[id].name}'s {wording.fault(double)}"
    }

    "{wording.day_and_month(problem.day)} {what} by {problem.lines.map(line => "{line}").join(" ")}"
  })
}

// The short rests and bad doubles, each with its day.
pub fn personal_troubles(season: Rota) -> List<(Int, Trouble)> {
  problems_of(season).filter(it => it.trouble is not :gap(_)).map(it => (it.day, it.trouble))
}

// Each mistake as its line, the text that it marks, and its message.
pub fn mistakes_in(text: Str) -> List<Text> {
  :mistakes(mistakes) = read_notation(text) else return []
  mistakes.map(
    it => "{it.line} [{(text.lines().get(it.line - 1) else "")[it.start..it.end]}] {it.message}"
  )
}
