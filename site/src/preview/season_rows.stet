// What the season's grid shows, row by row.
import unicode
import ../rules/calendar { Day, date_of }
import ../rules/coverage { Cover }
import ../rules/doubles { Double }
import ../rules/plan { Duty, LineNumber, PersonId, Plan, Season, Shift }
import ../rules/rests { Rest }
import ../rules/rota { Rota }
import ../rules/schedule { Schedule }

// The part of a month that's in the season.
pub data Month { key first: Day, length: Int }

pub fn months_of(season: Season) -> List<Month> {
  var months = List<Month>()
  for day in season.days() {
    if day == season.first or date_of(day).day == 1 { months.push(Month { first: day, length: 0 }) }
    months[months.size - 1].length += 1
  }

  months
}

pub data CoverCell { key day: Day, present: Int, needed: Int, changed_by: LineNumber? }
pub data CoverRow { lift: Text, line: LineNumber, shift: Shift, cells: List<CoverCell> }

// The row is headed by the cover's lift and shift, and has its counts on the season's day `at`.
spec fn shows_cover(row: CoverRow, at: Int, cover: Cover, plan: Plan) -> Bool {
  cell = row.cells.get(at) else return false
  row.lift == plan.lifts.get(cover.demand.lift)?.name
    and row.shift == cover.demand.shift
    and cell.day == plan.season.first + at
    and cell.present == cover.staff.size
    and cell.needed == cover.demand.needed
}

// The row has the cover at `place` for each day of the season.
spec fn shows_place(row: CoverRow, place: Int, rota: Rota) -> Bool {
  row.cells.size == rota.covers.size and every at in 0..rota.covers.size {
    rota.covers[at].get(place) is some(cover) and shows_cover(row, at, cover, rota.plan)
  }
}

// There's a row for each lift and shift that needs anyone at some time in the season.
pub fn cover_rows(rota: Rota) -> List<CoverRow> {
  claim every row in result {
    any place: Size { shows_place(row, place, rota) }
  }

  claim every covers in rota.covers {
    every place, cover in covers {
      cover.demand.needed == 0 or any row in result { shows_place(row, place, rota) }
    }
  }

  var rows = List<CoverRow>()
  for place in 0..(rota.covers.first()?.size else 0) {
    invariant every covers in rota.covers {
      every done in 0..min(place, covers.size) {
        covers[done].demand.needed == 0 or any row in rows { shows_place(row, done, rota) }
      }
    }

    if rota.covers.any(covers => covers[place].demand.needed > 0) {
      rows.push(cover_row(rota, place))
    }
  }

  rows
}

fn cover_row(rota: Rota, place: Int) -> CoverRow {
  claim shows_place(result, place, rota)

  sample = rota.covers[0][place].demand
  lift = rota.plan.lifts[sample.lift]
  cells = rota.plan.season.days().map(day => {
    cover = rota.covers_on(day)[place]
    changed_by = if cover.demand.line == lift.line { none } else { some(cover.demand.line) }
    CoverCell { day, present: cover.staff.size, needed: cover.demand.needed, changed_by }
  })

  CoverRow { lift: lift.name, line: lift.line, shift: sample.shift, cells }
}

// The people who are there for a shift on a day, but whom no lift takes for it.
pub fn spare_people(rota: Rota, day: Day) -> List<PersonId> {
  rota.plan.person_ids().filter(
    id => rota.shifts(id, day)
      .any(shift => not rota.clashes(id, day, shift) and rota.lift_of(id, day, shift) is none)
  )
}

pub data DutyMark { duty: Duty, letters: Text }

// What a double has besides its first shift.
pub data DoubleCell { later: List<DutyMark>, fault: Double? }

// Few days are doubles. A list of shifts in every cell made each key much slower on a large rota.
pub data DutyCell {
  key day: Day,
  duty: Duty,
  letters: Text,
  changed_by: List<LineNumber>,
  short_rest: Rest?,
  double: DoubleCell?,
}

pub data PersonRow { key name: Text, crew: Text, line: LineNumber, cells: List<DutyCell> }

// Each of the person's days has their shifts in order, or else that it's off or leave. It's
// underlined just if the rest before it is short, and framed just if it's a bad double.
spec fn shows_schedule(cells: [DutyCell], schedule: Schedule, plan: Plan) -> Bool {
  cells.size == plan.season.length and every at in 0..cells.size {
    rest = schedule.rests.get(at) else none
    is_short = rest is some(found) and found.minutes < plan.rest_limit
    double = schedule.doubles.get(at) else none
    is_bad = double is some(found) and (found.minutes > plan.double_limit or found.overlap > 0)
    cells[at].day == plan.season.first + at
      and shows_duties(cells[at], schedule, at)
      and cells[at].double?.fault == (if is_bad { double } else { none })
      and cells[at].short_rest == (if is_short { rest } else { none })
  }
}

spec fn shows_duties(cell: DutyCell, schedule: Schedule, at: Int) -> Bool {
  shifts = schedule.shifts.get(at) else return false
  if shifts.is_empty() {
    return cell.duty == schedule.entries.get(at)?.base_duty() and cell.double is none
  }

  later = cell.double?.later else []
  cell.duty == :work(shifts[0])
    and later.size == shifts.size - 1
    and every place, mark in later { mark.duty == :work(shifts[place + 1]) }
}

pub fn person_rows(rota: Rota) -> List<PersonRow> {
  claim result.size == rota.plan.people.size
  claim every id in 0..result.size {
    result[id].name == rota.plan.people[id].name
      and shows_schedule(result[id].cells, rota.schedules[id], rota.plan)
  }

  letters = letters_for(rota.plan.shifts.map(shift => shift.name))
  List.filled_by(rota.plan.people.size, id => {
    person = rota.plan.people[id]
    cells = rota.plan.season.days().map(day => duty_cell(rota, id, day, letters))
    PersonRow { name: person.name, crew: person.crew, line: person.line, cells }
  })
}

fn duty_cell(rota: Rota, id: PersonId, day: Day, shift_letters: [Text]) -> DutyCell {
  (entry, shifts) = (rota.entry(id, day), rota.shifts(id, day))
  duty: Duty = if shifts.is_empty() { entry.base_duty() } else { :work(shifts[0]) }
  letters = match duty {
    :off => "·"
    :leave => "✕"
    :work(shift) => shift_letters[shift.id]
  }

  var double: DoubleCell? = none
  if shifts.size >= 2 {
    later = shifts[1..].map(it => DutyMark { duty: :work(it), letters: shift_letters[it.id] })
    double = DoubleCell { later, fault: rota.bad_double(id, day) }
  }

  changed_by = entry.changes.map(change => change.line)
  DutyCell { day, duty, letters, changed_by, short_rest: rota.short_rest(id, day), double }
}

// Whether a name has one or two characters, as a reader would count them.
fn is_short(name: Str) -> Bool { unicode.grapheme_count(name) <= 2 }

// Labels are in capitals, so this also pairs the dotless ı with I, which `name_key` alone doesn't.
fn caseless(text: Str) -> Text { unicode.name_key(unicode.upper(text)) }

// A shift with a short name goes by that. Any other goes by its initial, with a number if others
// share that, or if it's taken.
pub fn letters_for(names: [Text]) -> List<Text> {
  claim result.size == names.size
  claim every at, name in names {
    if is_short(name) { result[at] == name }
  }

  // No label that's made up for a shift could be taken for another shift's name or label.
  claim every at, name in names {
    every other in 0..names.size {
      is_short(name)
        or other == at
        or (caseless(result[at]) != caseless(names[other])
          and caseless(result[at]) != caseless(result[other]))
    }
  }

  initials = names.map(name => if is_short(name) { "" } else { unicode.upper(name.first_chars(1)) })
  name_keys = names.map(name => caseless(name))
  var labels = List<Text>(), label_keys = List<Text>()
  for at, name in names {
    invariant label_keys == labels.map(label => caseless(label))
    invariant every done in 0..at {
      if is_short(names[done]) {
        labels[done] == names[done]
      } else {
        every other in 0..names.size { other == done or label_keys[done] != name_keys[other] }
          and every other in 0..done { label_keys[done] != label_keys[other] }
      }
    }

    label = if is_short(name) {
      name
    } else {
      free_label(
        initials,
        at,
        key => label_keys.has(key) or name_keys[..at].has(key) or name_keys[at + 1..].has(key),
      )
    }

    label_keys.push(caseless(label))
    labels.push(label)
  }

  labels
}

// The initial at `at`, numbered by its place among those that share it, or else by the next number
// that isn't taken.
fn free_label(initials: [Text], at: Int, is_taken: fn(Text) -> Bool) -> Text {
  initial = initials[at]
  is_shared = initials.count(other => other == initial) > 1
  if not is_shared and not is_taken(caseless(initial)) { return initial }
  var number = initials[..at].count(other => other == initial) + 1
  while is_taken(caseless("{initial}{number}")) { number += 1 }
  "{initial}{number}"
}

expect letters_for(["spät", "früh", "Spätabend", "übung"]) == ["S1", "F", "S2", "Ü"]
