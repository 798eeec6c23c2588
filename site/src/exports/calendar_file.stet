// One person's shifts as an iCalendar file (RFC 5545), for the calendar on their phone.
import codec
import zone
import ../rules/calendar { WallTime, date_of, utc_minute }
import ../rules/plan { PersonId }
import ../rules/rota { Rota }
import ../wording

const max_line_bytes = 75

pub fn calendar_file_of(rota: Rota, id: PersonId, now: Moment) -> Text {
  var lines: List<Text> = ["BEGIN:VCALENDAR", "VERSION:2.0", "PRODID:-//Lift Crew Rota//EN"]
  for day in rota.plan.season.days() {
    for place, shift in rota.shifts(id, day) {
      summary = "{shift.name}: {wording.post(rota, id, day, shift)}"

      // A day's first shift has the same id in a double as alone, so a new file updates that event.
      suffix = if place == 0 { "" } else { "-{place + 1}" }
      lines.append([
        "BEGIN:VEVENT",
        "UID:{date_of(day)}-{codec.hex(rota.plan.people[id].name)}{suffix}@lift-crew-rota",
        "DTSTAMP:{stamp(now)}",
        "DTSTART:{stamp(moment_of(shift.starts(day)))}",
        "DTEND:{stamp(moment_of(shift.ends(day)))}",
        "SUMMARY:{escaped(summary)}",
        "END:VEVENT",
      ])
    }
  }

  lines.push("END:VCALENDAR")
  lines.map(line => "{folded(line)}\r\n").join("")
}

fn moment_of(wall: WallTime) -> Moment { Moment.epoch() + 1m * utc_minute(wall) }

fn stamp(moment: Moment) -> Text { zone.format("%Y%m%dT%H%M%SZ", moment) }

fn escaped(text: Str) -> Text {
  text.replace(`\`, `\\`).replace(";", `\;`).replace(",", `\,`)
}

// A long line goes on in the next, which starts with a space.
fn folded(line: Str) -> Text {
  start = line.first_bytes(max_line_bytes)
  if start.size == line.size { return line }
  "{start}\r\n{folded(" {line[start.size..]}")}"
}
