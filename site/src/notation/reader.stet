// Reads the notation into a plan, or finds all the lines that can't be read.
import ../rules/plan { Plan }
import ./dates { read_season }
import ./draft { Draft }
import ./exceptions { add_exception, starts_with_date }
import ./times { read_duration }
import ./words { Line, key_of, split_lines, unreadable }

// The span is in the line's bytes.
pub data Mistake { line: Int, start: Size, end: Size, message: Text }

// A rota drawn from just some of the lines could hide a gap, so one mistake means no plan.
pub type Reading = plan(Plan) | mistakes(List<Mistake>)

// A line only uses names from an earlier pass, so the lines can be written in any order.
table Kind       | pass: Int | keywords: Str?   | example: Str {
  season         | 0         | "season"         | "season: 12 Dec 2026 to 11 Apr 2027"
  rest           | 0         | "rest"           | "rest: 11h"
  longest_double | 0         | "longest double" | "longest double: 13h"
  shift          | 0         | "shift"          | "shift early: 07:30-13:00"
  pattern        | 1         | "pattern"        | "pattern rolling: 2 early, 2 late, 2 off"
  lift           | 1         | "lift"           | "lift Gondola: 2 early, 2 late"
  crew           | 2         | "crew"           | "crew Valley: rolling, stagger 2"
  person         | 2         | none             | "Anna: Gondola, Chair"
  exception      | 3         | none             | "24 Dec: Anna leave"
}

fn Kind.keyword_count(self) -> Size { (@keywords else return 0).split(' ').list().size }

// These have no name, and are given once.
fn Kind.is_setting(self) -> Bool { self is :season | :rest | :longest_double }

pub fn read_notation(text: Str) -> Reading {
  var draft = Draft {}, mistakes = List<Mistake>()
  statements = classify(split_lines(text), edit mistakes)
  for (kind, line) in statements.sorted_by(statement => statement.0.pass) {
    read_statement(edit draft, kind, line) catch problem {
      mistakes.push(mistake_in(line, problem))
    }
  }

  if mistakes.is_empty() and not draft.plan.has_season() {
    message = "Say when the season is, like {Kind.season.example}"
    mistakes.push(Mistake { line: 1, start: 0, end: 0, message })
  }

  if mistakes.is_empty() { :plan(draft.plan) } else { :mistakes(mistakes.sorted_by(it => it.line)) }
}

fn classify(take lines: List<Line>, edit mistakes: List<Mistake>) -> List<(Kind, Line)> {
  var statements = List<(Kind, Line)>()
  for line in take lines {
    kind = kind_of(line, statements) catch problem {
      mistakes.push(mistake_in(line, problem))
      continue
    }

    statements.push((kind, line))
  }

  statements
}

fn kind_of(line: Line, above: [(Kind, Line)]) -> Kind {
  for kind in Kind.all {
    keywords = kind.keywords else continue
    if key_of(line.head.first_items(kind.keyword_count())) != keywords { continue }
    if kind.is_setting() and above.first_where(it => it.0 == kind) is some((_, earlier)) {
      fail unreadable(line.head, "The {keywords} is already given on line {earlier.number}.")
    }

    return kind
  }

  if starts_with_date(line.head) { return :exception }
  if line.is_indented and above.any(it => it.0 == :crew) { return :person }
  fail unreadable(
    line.head,
    "Start with season, rest, longest double, shift, pattern, lift, crew or a date. Indent people under their crew.",
  )
}

fn read_statement(edit draft: Draft, kind: Kind, line: Line) {
  name = line.head[kind.keyword_count()..]
  body = line.body else fail unreadable([], "This line needs a colon, like {kind.example}")
  if kind.is_setting() and not name.is_empty() {
    fail unreadable(name, "Write this line like {kind.example}")
  }

  match kind {
    :season => draft.plan.season = read_season(body)
    :rest => draft.plan.rest_limit = read_duration(body, "the shortest rest like 11h or 11h30")
    :longest_double =>
      draft.plan.double_limit = read_duration(body, "the longest double like 13h or 13h30")
    :shift => draft.add_shift(line.number, name, body)
    :pattern => draft.add_pattern(line.number, name, body)
    :lift => draft.add_lift(line.number, name, body)
    :crew => draft.add_crew(line.number, name, body)
    :person => draft.add_person(line.number, name, body)
    :exception => add_exception(edit draft, line.number, name, body)
  }
}

// If the trouble is something that's missing, the line's head is marked.
fn mistake_in(line: Line, problem: words.Unreadable) -> Mistake {
  (start, end) = problem.span else unreadable(line.head, "").span else (0, 0)
  Mistake { line: line.number, start, end, message: problem.message }
}
