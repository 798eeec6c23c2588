// Reads a shift's hours, and a length of time.
import ../rules/plan { MinuteOfDay, ShiftLength }
import ../rules/calendar { minutes_per_day }
import ./words { Word, key_of, unreadable }

// Minutes from the midnight that starts a day, up to 24:00, which is the one that ends it.
type ClockTime = Int where 0 <= it <= minutes_per_day

// Reads "07:30-13:00". An end that's earlier than the start is on the next day.
pub fn read_hours(words: [Word]) -> (MinuteOfDay, ShiftLength) {
  text = key_of(words).replace("–", "-").replace(" to ", "-")
  (from, to) = text.cut('-')
  (some(start), some(end)) = (parse_clock(from.trim()), parse_clock((to else "").trim()))
    else fail unreadable(words, "Write the hours like 07:30-13:00.")
  if start == minutes_per_day {
    fail unreadable(
      words,
      "A shift belongs to the day that it starts on. Write 00:00, and put it on the next day.",
    )
  }

  length = (end - start).floor_mod(minutes_per_day)
  if length == 0 {
    fail unreadable(words, "A shift can't start and end at the same time.")
  }

  (start, length)
}

// The Swiss write 7.30 as often as 7:30.
fn parse_clock(text: Str) -> ClockTime? {
  (hour_text, some(minute_text)) = text.cut(if text.has('.') { '.' } else { ':' }) else return none
  if hour_text.size > 2 or minute_text.size != 2 { return none }
  (hour, minute) = (try hour_text.parse_digits(10), try minute_text.parse_digits(10))
  if minute >= 60 { return none }
  ClockTime.of(hour * 60 + minute)
}

// Reads "11h", "11h30", "11 h 30 min" or "690 min" as minutes. `hint` says what to write.
pub fn read_duration(words: [Word], hint: Str) -> Size {
  parse_duration(words.map(word => word.key).join(" ")) else fail unreadable(words, "Write {hint}.")
}

fn parse_duration(text: Str) -> Size? {
  (hours, some(rest)) = text.cut('h') else return parse_amount(try text.strip_suffix("min"))
  minutes = if rest is "" | "ours" {
    0
  } else {
    try parse_amount(rest.strip_suffix("min") else rest)
  }

  if minutes >= 60 { return none }
  (try parse_amount(hours)) * 60 + minutes
}

fn parse_amount(text: Str) -> Size? { Int(try u16.of(try text.trim().parse_digits(10))) }
