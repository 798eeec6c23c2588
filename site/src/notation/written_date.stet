// The ways to spell one date: "Thu 24 Dec", "24 December 2026", "24.12.", "24.12.2026" and
// "2026-12-24".
import time
import ../rules/calendar { Day }
import ../wording { weekday_names }
import ./words { Word }

pub data WrittenDate { day: Int, month: Int, year: Int? = none, weekday: Int? = none }

pub fn WrittenDate.in_year(self, year: Int) -> Day? {
  (try time.Date.of(year, @month, @day)).day_number()
}

// A number by itself is a day in the month of `near`.
pub fn parse_date(words: [Word], near: time.Date?) -> WrittenDate? {
  weekday = parse_weekday((try words.first()).key)
  date = match words[(if weekday is none { 0 } else { 1 })..] {
    [only] => try parse_numbers(only.key, near)
    [day, month] => try parse_named(day.key, month.key, none)
    [day, month, year] => try parse_named(day.key, month.key, try parse_number(year.key))
    else => return none
  }

  WrittenDate { ..date, weekday }
}

fn parse_named(day: Str, month: Str, year: Int?) -> WrittenDate? {
  number = try parse_number(day.strip_suffix(".") else day)
  WrittenDate { day: number, month: (try find_name(time.month_names, month)) + 1, year }
}

fn parse_numbers(text: Str, near: time.Date?) -> WrittenDate? {
  if time.Date.parse(text) is some(date) {
    return WrittenDate { day: date.day, month: date.month, year: date.year }
  }

  var numbers = List<Int>()
  for part in (text.strip_suffix(".") else text).split('.') { numbers.push(try parse_number(part)) }
  match numbers {
    [day] => WrittenDate { day, month: (try near).month, year: (try near).year }
    [day, month] => WrittenDate { day, month }
    [day, month, year] => WrittenDate { day, month, year }
    else => none
  }
}

fn parse_number(text: Str) -> Int? { Int(try u16.of(try text.parse_digits(10))) }

pub fn parse_weekday(key: Str) -> Int? { find_name(weekday_names, key) }

// A name is written in full or by its first three letters.
fn find_name(names: [Str], key: Str) -> Int? {
  names.find_where(name => key.equals_no_case_ascii(name) or key.equals_no_case_ascii(name[..3]))
}
