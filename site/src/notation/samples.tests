// Notation that several files of tests share.
import ../rules/plan { Plan }
import ../rules/rota { Rota, unroll }
import ./reader { read_notation }

// This is 12 lines, for the week from Monday 4 January. It has no gaps or short rests.
//
//           Mo Tu We Th Fr Sa Su
//   Anna    E  E  L  L  .  .  E
//   Beat    .  .  E  E  L  L  .
//   Jürg    L  L  .  .  E  E  L
pub const small_resort = """
  season: 4 Jan 2027 to 10 Jan 2027
  rest: 12h
  shift early: 07:00-13:00
  shift late: 12:00-18:15
  shift night: 18:00-00:30
  pattern rolling: 2 early, 2 late, 2 off
  lift Gondola: 1 early, 1 late
  lift Piz Chair: none
  crew Valley: rolling, stagger 2
    Anna: Gondola, Piz Chair
    Beat: Gondola
    Jürg: all
  """

// The first of the lines is line 13.
pub fn with_lines(lines: [Str]) -> Text { "{small_resort}\n{lines.join("\n")}" }

// This is 14 lines, for the same week. Anna and Beat are on the early every day, and the other two
// are off unless they're called in. It has no gaps or short rests.
const resort_with_reserve = """
  season: 4 Jan 2027 to 10 Jan 2027
  shift early: 07:00-13:00
  shift late: 12:00-18:00
  shift night: 18:00-22:00
  lift Gondola: 1 early
  lift Chair: 1 early
  pattern days: early
  pattern reserve: off
  crew Main: days
    Anna: all
    Beat: all
  crew Pool: reserve
    Curdin: all
    Daniela: all
  """

// The first of the lines is line 15.
pub fn with_reserve(lines: [Str]) -> Text { "{resort_with_reserve}\n{lines.join("\n")}" }

// This is 15 lines, for the same week. Every day, Anna is on the early and Beat on the late, and
// Curdin is off. It has no problems.
const resort_for_doubles = """
  season: 4 Jan 2027 to 10 Jan 2027
  shift early: 07:00-13:00
  shift late: 12:00-18:00
  shift night: 18:00-22:00
  lift Gondola: 1 early
  lift Chair: 1 late
  pattern mornings: early
  pattern afternoons: late
  pattern reserve: off
  crew First: mornings
    Anna: all
  crew Second: afternoons
    Beat: all
  crew Pool: reserve
    Curdin: all
  """

// The first of the lines is line 16.
pub fn with_doubles(lines: [Str]) -> Text { "{resort_for_doubles}\n{lines.join("\n")}" }

// Daniela joins Curdin in the pool, so the first of the lines is line 17.
pub fn with_pool(lines: [Str]) -> Text { "{with_doubles(["  Daniela: all"])}\n{lines.join("\n")}" }

// The resort for doubles, in the week whose last night has the clocks go forward. Line 18 gives
// Beat a double.
pub fn with_snow_on(date: Str) -> Text {
  with_doubles(["shift snow: 22:00-04:00", "longest double: 15h", "{date}: Beat also works snow"])
    .replace("4 Jan 2027 to 10 Jan", "22 Mar 2027 to 28 Mar")
}

pub fn plan_of(text: Str) -> Plan {
  match read_notation(text) {
    :plan(found) => found
    :mistakes(mistakes) => panic("line {mistakes[0].line}: {mistakes[0].message}")
  }
}

pub fn rota_of(text: Str) -> Rota { unroll(plan_of(text)) }

// Each mistake as its line, the text that it marks, and its message.
pub fn mistakes_in(text: Str) -> List<Text> {
  :mistakes(mistakes) = read_notation(text) else return []
  mistakes.map(
    it => "{it.line} [{(text.lines().get(it.line - 1) else "")[it.start..it.end]}] {it.message}"
  )
}
