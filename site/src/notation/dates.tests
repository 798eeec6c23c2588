import ../rules/fixtures { day_of }
import ./words { split_words }

const winter = Season { first: day_of("2026-12-12"), length: 121 }

// Gives the days, or else why they can't be read.
fn days(text: Str) -> Text {
  found = read_days(split_words(text), winter) catch problem { return problem.message }
  var names = List<Text>()
  for day in found { names.push(wording.day_and_month(day)) }
  names.join(", ")
}

fn season_length(text: Str) -> Text {
  season = read_season(split_words(text)) catch problem { return problem.message }
  "{season.length}"
}

test "one date can be spelled in several ways" {
  spelling = each("24 Dec", "thu 24. DECEMBER", "24 Dec 2026", "24.12.", "24.12.2026", "2026-12-24")
  expect read_date(split_words(spelling), winter) == day_of("2026-12-24")
}

test "every day of a season of a whole year reads back without its year" {
  (first, length) = each(("2027-03-01", 366), ("2027-01-01", 365), ("2026-11-15", 365))
  year = Season { first: day_of(first), length }
  for day in year.first..=year.last() {
    expect read_date(split_words(wording.short_date(day)), year) == day
  }
}

test "ranges include both ends, and stop at the season's" {
  expect days("30 Dec to 1 Jan") == "30 Dec, 31 Dec, 1 Jan"
  expect days("1 to 2 Feb and 3 Mar") == "1 Feb, 2 Feb, 3 Mar"
  expect days("1 Dec to 13 Dec") == "12 Dec, 13 Dec"
  expect days("until 13 Dec") == "12 Dec, 13 Dec"
  expect days("from 10 Apr") == "10 Apr, 11 Apr"
}

test "weekdays repeat within their range" {
  expect days("every Fri from 8 Jan to 22 Jan") == "8 Jan, 15 Jan, 22 Jan"
  expect days("every Sat and Sun from 5 Apr") == "10 Apr, 11 Apr"
  expect days("every Sun to Tue until 19 Dec") == "13 Dec, 14 Dec, 15 Dec"
  expect read_days(split_words("every day"), winter).size == 121
}

test "dates that can't be meant are refused" {
  expect days("Fri 24 Dec") == "24 Dec 2026 is a Thursday."
  expect days("30 Feb") == "There's no such date as 30 Feb."
  expect days("7 to 1 Feb") == "These dates run backwards."
  expect days("24 Dec, 1 Aug") == "“1 Aug” is outside the season."
  expect days("5 Jan 2026") == "“5 Jan 2026” is outside the season."
  expect days("every Mon from 8 Jan to 9 Jan") == "No day of the season fits these dates."
  expect days(each("24", "from", "24 Dec to", "from to 3 Jan")).starts_with("Write a date like")
}

test "29 February is refused in a winter without one, and isn't looked for in the next" {
  expect days(each("29 Feb", "20 Feb to 29 Feb", "until 29 Feb"))
    == "There's no such date as 29 Feb."
}

test "a range with one wrong year is refused, and doesn't run to an end of the season" {
  expect days("20 Dec to 22 Dec 2027")
    == "This would run from 20 Dec 2026 to 22 Dec 2027. Check the year, or write both."
  expect days("10 Jan 2026 to 20 Jan")
    == "This would run from 10 Jan 2026 to 20 Jan 2027. Check the year, or write both."
  expect days("1 Dec 2025 to 13 Dec 2026") == "12 Dec, 13 Dec"
}

test "a range whose ends were read into different years says so, and asks for the years" {
  expect days("1 Apr to 30 Sep")
    == "These dates were read as 1 Apr 2027 to 30 Sep 2026. Write the years on both ends."
  expect days("1 Aug to 20 Dec")
    == "These dates were read as 1 Aug 2027 to 20 Dec 2026. Write the years on both ends."
  expect days(each("1 Apr 2027 to 30 Sep 2027", "1 Apr to 1 Jun")) == days("1 to 11 Apr")
  expect days("20 Jan to 10 Jan") == "These dates run backwards."
}

// The ranges start from a year before the season to a year after it.
test "a range that has a year on either end gives just the days that were meant, or is refused" {
  first = winter.first + each(-24..=32) * 15
  last = first + each(0, 2, 20, 120, 364)
  (from, to) = each(
    (wording.date_with_year(first), wording.day_and_month(last)),
    (wording.day_and_month(first), wording.date_with_year(last)),
    (wording.date_with_year(first), wording.date_with_year(last)),
  )
  found = read_days(split_words("{each("", "every day from ")}{from} to {to}"), winter) catch _ {
    expect not (winter.has(first) and winter.has(last))
    return
  }

  expect found == Set.of(winter.days().filter(day => first <= day <= last))
}

fn spelled(day: Day, with_year: Bool) -> Text {
  if with_year { wording.date_with_year(day) } else { wording.day_and_month(day) }
}

// The ends are up to a year from the season, in either order.
test "a range only runs backwards as it was written, and otherwise its dates are given as read" {
  ends = List.filled_by(14, at => winter.first - 330 + at * 59)
  (first_has_year, last_has_year) = (each(false, true), each(false, true))
  start = each("", "every day from ")
  for first in ends {
    for last in ends {
      (from, to) = (spelled(first, first_has_year), spelled(last, last_has_year))
      (opens, closes) = (read_date(split_words(from), winter), read_date(split_words(to), winter))
      answer = days("{start}{from} to {to}")
      is_plain = (first_has_year and last_has_year) or date_of(opens).year == date_of(closes).year
      expect (answer == "These dates run backwards.") == (closes < opens and is_plain)
      if closes < opens and not is_plain {
        expect answer.contains("{spelled(opens, true)} to {spelled(closes, true)}")
        expect answer.contains("Write the years")
      }
    }
  }
}

test "a range that a comma has cut in two is refused, and isn't read as a list" {
  expect days(
    each("from 8 Jan, until 12 Jan", "from 8 Jan and until 12 Jan", "8 Jan, until 12 Jan")
  ) == "“until 12 Jan” would run from the season's start. Write a range like 8 Jan to 12 Jan."
  expect days("from 11 Apr, until 13 Dec") == "11 Apr, 12 Dec, 13 Dec"
}

test "a stray comma or and, anywhere in a range, never changes its days" {
  start = each("", "from ", "every Fri from ", "every Mon to Wed from ")
  first = each("1 Dec", "Fri 8 Jan", "8 Jan 2027", "8", "12 Jan")
  last = each("12 Jan", "Tue 12 Jan 2027", "30 Apr")
  range = "{start}{first} {each("to", "until", "-", "–")} {last}"
  meant = read_days(split_words(range), winter) catch _ { return }
  parts = range.split(' ').list()
  for at in 1..parts.size {
    for stray in [",", "and"] {
      text = "{parts[..at].join(" ")} {stray} {parts[at..].join(" ")}"
      found = read_days(split_words(text), winter) catch _ { continue }
      expect found == meant
    }
  }
}

test "every other date is read without its year, wherever the season lies" {
  season = Season {
    first: day_of(each("2026-12-12", "2027-08-20", "2027-12-01")),
    length: each(1, 2, 121, 365),
  }

  for day in day_of("2027-01-01")..day_of("2028-01-01") {
    written = wording.day_and_month(day)
    expect wording.day_and_month(read_date(split_words(written), season)) == written
  }
}

test "a season runs forwards, for a year at most" {
  expect season_length("12 Dec 2026 to 11 Apr 2027") == "121"
  expect season_length("1 Jan 2027 to 31 Dec 2027") == "365"
  expect season_length("1 Jan 2027 to 1 Jan 2028") == "A season can't be longer than a year."
  expect season_length("12 Dec 2027 to 11 Apr 2027") == "The season ends before it starts."
  expect season_length("12 Dec to 11 Apr") == "This date needs its year."
  expect season_length("12 Dec 26 to 11 Apr 27") == "The year has to be from 1996 to 2198."
}
