// Reads the season, and the days that an exception is for.
import ../rules/calendar { Day, date_of, weekday_of }
import ../rules/plan { Season }
import ../wording
import ./words { Word, find_key, split_items, text_of, unreadable }
import ./written_date { WrittenDate, parse_date, parse_weekday }

// Swiss clocks have changed by today's rule since 1996.
const first_year = 1996
const last_year = 2198

const range_words: [Str] = ["to", "until", "-", "–"]

pub fn read_season(words: [Word]) -> Season {
  at = find_key(words, range_words)
    else fail unreadable(words, "Write the season like 12 Dec 2026 to 11 Apr 2027.")
  (first, last) = (read_date(words[..at], none), read_date(words[at + 1..], none))
  if last < first { fail unreadable(words, "The season ends before it starts.") }

  // This lets an exception leave out its year.
  if is_longer_than_a_year(first, last) {
    fail unreadable(words, "A season can't be longer than a year.")
  }

  Season { first, length: last - first + 1 }
}

fn is_longer_than_a_year(first: Day, last: Day) -> Bool {
  (opens, closes) = (date_of(first), date_of(last))
  (closes.year - 1, closes.month, closes.day) >= (Int(opens.year), opens.month, opens.day)
}

// Reads "24 Dec", "1 to 7 Feb, 3 Mar", "from 1 Mar" or "every Fri from 8 Jan to 12 Mar".
pub fn read_days(words: [Word], season: Season) -> Set<Day> {
  if words.first()?.key == "every" { return Set.of(read_weekly(words, season)) }
  var days = Set<Day>()
  for item in split_items(words) {
    range = read_range(item, season)

    // In "from 8 Jan, until 12 Jan", the second item is really the end of the first.
    if range_words.has(item[0].key) and range.any(day => days.has(day)) {
      fail unreadable(
        item,
        "“{text_of(item)}” would run from the season's start. Write a range like 8 Jan to 12 Jan.",
      )
    }

    for day in range { _ = days.add(day) }
  }

  days
}

fn read_weekly(words: [Word], season: Season) -> List<Day> {
  at = find_key(words, ["from", "until"]) else words.size
  weekdays = read_weekdays(words[1..at])
  days = read_range(words[at..], season).filter(day => weekdays.has(weekday_of(day)))
  if days.is_empty() {
    fail unreadable(words, "No day of the season fits these dates.")
  }

  days
}

fn read_weekdays(words: [Word]) -> List<Int> {
  var weekdays = List<Int>()
  for item in split_items(words) {
    (first, last) = parse_weekday_range(item)
      else fail unreadable(item, "Write weekdays like Fri, or Sat and Sun, or Mon to Fri.")
    for step in 0..=(last - first).floor_mod(7) { weekdays.push((first + step) % 7) }
  }

  weekdays
}

fn parse_weekday_range(words: [Word]) -> (Int, Int)? {
  match words {
    [only] if only.key == "day" => (0, 6)
    [only] => (try parse_weekday(only.key), try parse_weekday(only.key))
    [first, to, last] if range_words.has(to.key) =>
      (try parse_weekday(first.key), try parse_weekday(last.key))
    else => none
  }
}

// Gives the days of a range that are in the season.
fn read_range(words: [Word], season: Season) -> List<Day> {
  (from, to) = read_ends(words, season)
  if from is some(start) and to is some(end) and end < start {
    fail unreadable(words, "These dates run backwards.")
  }

  first = max(from else season.first, season.first)
  last = min(to else season.last(), season.last())
  if last < first {
    fail unreadable(words, "“{text_of(words)}” is outside the season.")
  }

  List.filled_by(last - first + 1, step => first + step)
}

// An end is none if it's left open.
fn read_ends(words: [Word], season: Season) -> (Day?, Day?) {
  if words.is_empty() { return (none, none) }
  start = if words[0].key == "from" { 1 } else { 0 }
  at = find_key(words, range_words) else {
    day = read_date(words[start..], season)
    return (day, if start == 1 { none } else { day })
  }

  (from, to) = (words[start..at], words[at + 1..])
  last = read_date(to, season)
  if at == 0 { return (none, last) }
  first = read_date(from, season, month_of: last)

  // An end with no year gets the season's, though its writer meant it to go with the other end's.
  if not (has_year(from) and has_year(to)) {
    span = "{wording.date_with_year(first)} to {wording.date_with_year(last)}"
    if is_longer_than_a_year(first, last) {
      fail unreadable(words, "This would run from {span}. Check the year, or write both.")
    }

    if date_of(last).year < date_of(first).year {
      fail unreadable(words, "These dates were read as {span}. Write the years on both ends.")
    }
  }

  (first, last)
}

fn has_year(date: [Word]) -> Bool { parse_date(date, none)?.year is not none }

// Without a season, the date needs its year. With `month_of`, it may leave out its month too, as
// the first one does in "1 to 7 Feb".
pub fn read_date(words: [Word], season: Season?, month_of: Day? = none) -> Day {
  written = parse_date(words, month_of.map(day => date_of(day)))
    else fail unreadable(words, "Write a date like 24 Dec, 24 Dec 2026 or 24.12.2026.")
  day = nearest_day(words, written, season)
    else fail unreadable(words, "There's no such date as {text_of(words)}.")
  if written.weekday is some(weekday) and weekday != weekday_of(day) {
    fail unreadable(words, "{wording.date_with_year(day)} is a {wording.weekday(day)}.")
  }

  day
}

// A date with no year gets the one that puts it nearest to the middle of the season. That's within
// half a year, so 29 February isn't taken from another winter.
fn nearest_day(words: [Word], written: WrittenDate, season: Season?) -> Day? {
  if written.year is some(year) {
    if not first_year <= year <= last_year {
      fail unreadable(words, "The year has to be from {first_year} to {last_year}.")
    }

    return written.in_year(year)
  }

  around = season else fail unreadable(words, "This date needs its year.")
  middle = date_of(around.first + around.length / 2).year
  [middle - 1, middle, middle + 1]
    .filter_map(year => written.in_year(year))
    .filter(day => half_days_from_middle(day, around) <= 366)
    .min_by(day => half_days_from_middle(day, around))
}

fn half_days_from_middle(day: Day, season: Season) -> Int {
  (2 * day - season.first - season.last()).abs()
}
