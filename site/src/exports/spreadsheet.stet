// The rota as CSV, with a row for each person and day.
import csv
import ../rules/calendar { Day, date_of }
import ../rules/plan { PersonId }
import ../rules/rota { Rota }
import ../wording

pub fn spreadsheet_of(rota: Rota) -> Text {
  // Excel expects semicolons when it's set up for Switzerland, and needs the mark to read UTF-8.
  var writer = csv.Writer.for_people(';')
  writer.write_row(["Date", "Name", "Crew", "Duty", "From", "To", "Lift", "Minutes of rest before"])
  for day in rota.plan.season.days() {
    for id in rota.plan.person_ids() { writer.write_row(row_for(rota, id, day)) }
  }

  "\u{feff}{writer.take_text()}"
}

fn row_for(rota: Rota, id: PersonId, day: Day) -> List<Text> {
  (person, duty) = (rota.plan.people[id], rota.entry(id, day).base_duty())
  [
    "{date_of(day)}",
    person.name,
    person.crew,
    wording.duty(duty),
    duty.shift().map(shift => wording.clock(shift.starts(day))) else "",
    duty.shift().map(shift => wording.clock(shift.ends(day))) else "",
    wording.post(rota, id, day),
    rota.rest_before(id, day).map(rest => "{rest.minutes}") else "",
  ]
}
