// The rota as CSV, with a row for each shift, and for each day that someone doesn't work.
import csv
import ../rules/calendar { Day, date_of }
import ../rules/plan { Duty, PersonId }
import ../rules/rests { Rest }
import ../rules/rota { Rota }
import ../wording

pub fn spreadsheet_of(rota: Rota) -> Text {
  // Excel expects semicolons when it's set up for Switzerland, and needs the mark to read UTF-8.
  var writer = csv.Writer.for_people(';')
  writer.write_row(["Date", "Name", "Crew", "Duty", "From", "To", "Lift", "Minutes of rest before"])
  for day in rota.plan.season.days() {
    for id in rota.plan.person_ids() {
      for place, duty in rota.duties(id, day) {
        rest = if place == 0 { rota.rest_before(id, day) } else { none }
        writer.write_row(row_for(rota, id, day, duty, rest))
      }
    }
  }

  "\u{feff}{writer.take_text()}"
}

fn row_for(rota: Rota, id: PersonId, day: Day, duty: Duty, rest: Rest?) -> List<Text> {
  person = rota.plan.people[id]
  [
    "{date_of(day)}",
    person.name,
    person.crew,
    wording.duty(duty),
    duty.shift().map(shift => wording.clock(shift.starts(day))) else "",
    duty.shift().map(shift => wording.clock(shift.ends(day))) else "",
    duty.shift().map(shift => wording.post(rota, id, day, shift)) else "",
    rest.map(it => "{it.minutes}") else "",
  ]
}
