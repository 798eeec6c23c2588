// What the season's grid shows, row by row.
import ../rules/calendar { Day }
import ../rules/coverage { Cover }
import ../rules/doubles { Double }
import ../rules/plan { Duty, LineNumber, PersonId, Plan, Shift }
import ../rules/rests { Rest }
import ../rules/rota { Rota }
import ../rules/schedule { Schedule }
import ./labels { Labels }

pub data CoverCell { key day: Day, present: Int, needed: Int, changed_by: LineNumber? }
pub data CoverRow { lift: Text, line: LineNumber, shift: Shift, cells: List<CoverCell> }

// The row is headed by the cover's lift and shift, and has its counts on the season's day `at`.
spec fn shows_cover(row: CoverRow, at: Int, cover: Cover, plan: Plan) -> Bool {
  cell = row.cells.get(at) else return false
  row.lift == plan.lifts.get(cover.demand.lift)?.name
    and row.shift == cover.demand.shift
    and cell.day == plan.season.first + at
    and cell.present == cover.staff.size
    and cell.needed == cover.demand.needed
}

// The row has the cover at `place` for each day of the season.
spec fn shows_place(row: CoverRow, place: Int, rota: Rota) -> Bool {
  row.cells.size == rota.covers.size and every at in 0..rota.covers.size {
    rota.covers[at].get(place) is some(cover) and shows_cover(row, at, cover, rota.plan)
  }
}

// There's a row for each lift and shift that needs anyone at some time in the season.
pub fn cover_rows(rota: Rota) -> List<CoverRow> {
  claim every row in result {
    any place: Size { shows_place(row, place, rota) }
  }

  claim every covers in rota.covers {
    every place, cover in covers {
      cover.demand.needed == 0 or any row in result { shows_place(row, place, rota) }
    }
  }

  var rows = List<CoverRow>()
  for place in 0..(rota.covers.first()?.size else 0) {
    invariant every covers in rota.covers {
      every done in 0..min(place, covers.size) {
        covers[done].demand.needed == 0 or any row in rows { shows_place(row, done, rota) }
      }
    }

    if rota.covers.any(covers => covers[place].demand.needed > 0) {
      rows.push(cover_row(rota, place))
    }
  }

  rows
}

fn cover_row(rota: Rota, place: Int) -> CoverRow {
  claim shows_place(result, place, rota)

  sample = rota.covers[0][place].demand
  lift = rota.plan.lifts[sample.lift]
  cells = rota.plan.season.days().map(day => {
    cover = rota.covers_on(day)[place]
    changed_by = if cover.demand.line == lift.line { none } else { some(cover.demand.line) }
    CoverCell { day, present: cover.staff.size, needed: cover.demand.needed, changed_by }
  })

  CoverRow { lift: lift.name, line: lift.line, shift: sample.shift, cells }
}

// The people who are there for a shift on a day, but whom no lift takes for it.
pub fn spare_people(rota: Rota, day: Day) -> List<PersonId> {
  rota.plan.person_ids().filter(
    id => rota.shifts(id, day)
      .any(shift => not rota.clashes(id, day, shift) and rota.lift_of(id, day, shift) is none)
  )
}

pub data DutyMark { duty: Duty, label: Text }

// What a double has besides its first shift.
pub data DoubleCell { later: List<DutyMark>, fault: Double? }

// Few days are doubles. A list of shifts in every cell made each key much slower on a large rota.
pub data DutyCell {
  key day: Day,
  duty: Duty,
  label: Text,
  changed_by: List<LineNumber>,
  short_rest: Rest?,
  double: DoubleCell?,
}

pub data PersonRow { key name: Text, crew: Text, line: LineNumber, cells: List<DutyCell> }

// Each of the person's days has their shifts in order, or else that it's off or leave. It's
// underlined just if the rest before it is short, and framed just if it's a bad double.
spec fn shows_schedule(cells: [DutyCell], schedule: Schedule, plan: Plan) -> Bool {
  cells.size == plan.season.length and every at in 0..cells.size {
    rest = schedule.rests.get(at) else none
    is_short = rest is some(found) and found.minutes < plan.rest_limit
    double = schedule.doubles.get(at) else none
    is_bad = double is some(found) and (found.minutes > plan.double_limit or found.overlap > 0)
    cells[at].day == plan.season.first + at
      and shows_duties(cells[at], schedule, at)
      and cells[at].double?.fault == (if is_bad { double } else { none })
      and cells[at].short_rest == (if is_short { rest } else { none })
  }
}

spec fn shows_duties(cell: DutyCell, schedule: Schedule, at: Int) -> Bool {
  shifts = schedule.shifts.get(at) else return false
  if shifts.is_empty() {
    return cell.duty == schedule.entries.get(at)?.base_duty() and cell.double is none
  }

  later = cell.double?.later else []
  cell.duty == :work(shifts[0])
    and later.size == shifts.size - 1
    and every place, mark in later { mark.duty == :work(shifts[place + 1]) }
}

pub fn person_rows(rota: Rota) -> List<PersonRow> {
  claim result.size == rota.plan.people.size
  claim every id in 0..result.size {
    result[id].name == rota.plan.people[id].name
      and shows_schedule(result[id].cells, rota.schedules[id], rota.plan)
  }

  labels = Labels(rota.plan)
  List.filled_by(rota.plan.people.size, id => {
    person = rota.plan.people[id]
    cells = rota.plan.season.days().map(day => duty_cell(rota, id, day, labels))
    PersonRow { name: person.name, crew: person.crew, line: person.line, cells }
  })
}

fn duty_cell(rota: Rota, id: PersonId, day: Day, labels: Labels) -> DutyCell {
  duties = rota.duties(id, day)
  var double: DoubleCell? = none
  if duties.size >= 2 {
    later = duties[1..].map(duty => DutyMark { duty, label: labels.for_duty(duty) })
    double = DoubleCell { later, fault: rota.bad_double(id, day) }
  }

  DutyCell {
    day,
    duty: duties[0],
    label: labels.for_duty(duties[0]),
    changed_by: rota.entry(id, day).changes.map(change => change.line),
    short_rest: rota.short_rest(id, day),
    double,
  }
}
