// How days, times and duties are put into words.
import time
import ./rules/calendar { Day, date_of, minutes_per_day, weekday_of }
import ./rules/doubles { Double }
import ./rules/plan { Duty, PersonId, Shift }
import ./rules/problems { Tally }
import ./rules/rota { Rota }

pub const weekday_names: [Str; 7] = [
  "Monday", "Tuesday", "Wednesday", "Thursday", "Friday", "Saturday", "Sunday",
]

pub const nobody_to_call_in =
  "Nobody who is qualified and rested has an ordinary day off, or room for a double."

pub fn weekday(day: Day) -> Text { weekday_names[weekday_of(day)] }

pub fn month(day: Day) -> Text { time.month_names[date_of(day).month - 1] }

pub fn day_and_month(day: Day) -> Text { "{date_of(day).day} {month(day).first_bytes(3)}" }

pub fn short_date(day: Day) -> Text { "{weekday(day).first_bytes(3)} {day_and_month(day)}" }

pub fn long_date(day: Day) -> Text { "{weekday(day)} {date_of(day).day} {month(day)}" }

pub fn date_with_year(day: Day) -> Text { "{day_and_month(day)} {date_of(day).year}" }

pub fn clock(minute: Int) -> Text {
  of_day = minute.floor_mod(minutes_per_day)
  "{(of_day / 60).zero_pad(2)}:{(of_day % 60).zero_pad(2)}"
}

pub fn hours(shift: Shift) -> Text { "{clock(shift.start)}–{clock(shift.start + shift.length)}" }

// This is how the notation writes a length of time too.
pub fn duration(minutes: Size) -> Text {
  if minutes % 60 == 0 { "{minutes / 60}h" } else { "{minutes / 60}h{(minutes % 60).zero_pad(2)}" }
}

pub fn rest(minutes: Int) -> Text {
  if minutes < 0 { "{duration(-minutes)} overlap" } else { "{duration(minutes)} rest" }
}

// What's wrong with a bad double.
pub fn fault(double: Double) -> Text {
  var parts = List<Text>()
  if double.is_too_long { parts.push("is too long at {duration(double.minutes)}") }
  if double.overlap > 0 { parts.push("overlaps by {duration(double.overlap)}") }
  "double {parts.join(" and ")}"
}

pub fn tally(total: Tally) -> Text {
  var parts = List<Text>()
  if total.gaps > 0 { parts.push(total.gaps.with_noun("gap", "gaps")) }
  if total.short_rests > 0 {
    parts.push(total.short_rests.with_noun("short rest", "short rests"))
  }

  if total.bad_doubles > 0 {
    parts.push(total.bad_doubles.with_noun("bad double", "bad doubles"))
  }

  last = parts.pop() else return "no problems"
  if parts.is_empty() { last } else { "{parts.join(", ")} and {last}" }
}

pub fn duty(of: Duty) -> Text {
  match of {
    :off => "off"
    :leave => "leave"
    :work(shift) => shift.name
  }
}

// Where someone works one of their shifts.
pub fn post(rota: Rota, id: PersonId, day: Day, shift: Shift) -> Text {
  if rota.lift_of(id, day, shift) is some(lift) { return rota.plan.lifts[lift].name }
  if rota.clashes(id, day, shift) { "not counted" } else { "spare" }
}

expect short_date(20_826) == "Fri 8 Jan" and long_date(20_826) == "Friday 8 January"
expect hours(Shift { id: 0, name: "night", start: 1080, length: 390 }) == "18:00–00:30"
expect duration(660) == "11h" and duration(605) == "10h05"
expect rest(390) == "6h30 rest" and rest(-60) == "1h overlap"

expect fault(Double { minutes: 845, is_too_long: true, overlap: 30 })
  == "double is too long at 14h05 and overlaps by 0h30"
