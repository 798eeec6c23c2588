// What the season's grid shows, row by row.
import unicode
import ../rules/calendar { Day, date_of }
import ../rules/plan { Duty, LineNumber, PersonId, Season, Shift }
import ../rules/rests { Rest }
import ../rules/rota { Rota }

// The part of a month that's in the season.
pub data Month { key first: Day, length: Int }

pub fn months_of(season: Season) -> List<Month> {
  var months = List<Month>()
  for day in season.days() {
    if day == season.first or date_of(day).day == 1 { months.push(Month { first: day, length: 0 }) }
    months[months.size - 1].length += 1
  }

  months
}

pub data CoverCell { key day: Day, present: Int, needed: Int, changed_by: LineNumber? }
pub data CoverRow { lift: Text, line: LineNumber, shift: Shift, cells: List<CoverCell> }

// There's a row for each lift and shift that needs anyone at some time in the season.
pub fn cover_rows(rota: Rota) -> List<CoverRow> {
  var rows = List<CoverRow>()
  for place, sample in (rota.covers.first() else []) {
    if rota.covers.all(covers => covers[place].demand.needed == 0) { continue }
    lift = rota.plan.lifts[sample.demand.lift]
    cells = rota.plan.season.days().map(day => {
      cover = rota.covers_on(day)[place]
      changed_by = if cover.demand.line == lift.line { none } else { some(cover.demand.line) }
      CoverCell { day, present: cover.staff.size, needed: cover.demand.needed, changed_by }
    })

    rows.push(CoverRow { lift: lift.name, line: lift.line, shift: sample.demand.shift, cells })
  }

  rows
}

// The people who are at work on a day, but whom no lift takes.
pub fn spare_people(rota: Rota, day: Day) -> List<PersonId> {
  var spare = List<PersonId>()
  for id, presence in rota.presences(day) {
    if presence.shift is not none and rota.lift_of(id, day) is none { spare.push(id) }
  }

  spare
}

pub data DutyCell {
  key day: Day,
  duty: Duty,
  letters: Text,
  changed_by: List<LineNumber>,
  short_rest: Rest?,
}

pub data PersonRow { key name: Text, crew: Text, line: LineNumber, cells: List<DutyCell> }

pub fn person_rows(rota: Rota) -> List<PersonRow> {
  letters = letters_for(rota.plan.shifts.map(shift => shift.name))
  List.filled_by(rota.plan.people.size, id => {
    person = rota.plan.people[id]
    cells = rota.plan.season.days().map(day => duty_cell(rota, id, day, letters))
    PersonRow { name: person.name, crew: person.crew, line: person.line, cells }
  })
}

fn duty_cell(rota: Rota, id: PersonId, day: Day, shift_letters: [Text]) -> DutyCell {
  entry = rota.entry(id, day)
  letters = match entry.duty() {
    :off => "·"
    :leave => "✕"
    :work(shift) => shift_letters[shift.id]
  }

  changed_by = entry.changes.map(change => change.line)
  DutyCell { day, duty: entry.duty(), letters, changed_by, short_rest: rota.short_rest(id, day) }
}

// A shift goes by its initial, with a number if other shifts share that.
pub fn letters_for(names: [Text]) -> List<Text> {
  initials = names.map(name => unicode.upper(name.first_chars(1)))
  List.filled_by(names.size, at => {
    initial = initials[at]
    if initials.count(other => other == initial) == 1 { return initial }
    "{initial}{initials[..at].count(other => other == initial) + 1}"
  })
}

expect letters_for(["spät", "früh", "Spätabend", "übung"]) == ["S1", "F", "S2", "Ü"]
