// The model's calendar, which is written out by hand, and the ways to write an exception's dates.

// A season is ten days, from place 2 to place 11 of these, so a range can stick out at either end.
pub const first_place = 2
pub const season_length = 10

// The dates run from `day` of `month`, which has `month_length` days, into the next month. Monday
// is 0. The clocks go forward by `change` minutes on the day at `change_place`.
pub table Period | year: Int | month: Int | day: Int | month_length: Int | weekday: Int
    | change_place: Int | change: Int {
  spring      | 2027 | 3  | 21 | 31 | 6 | 7 | 60
  autumn      | 2027 | 10 | 24 | 31 | 6 | 7 | -60
  spring_25th | 2029 | 3  | 22 | 31 | 3 | 3 | 60
  new_year    | 2026 | 12 | 25 | 31 | 4 | 0 | 0
  leap_day    | 2028 | 2  | 22 | 29 | 1 | 0 | 0
  february    | 2027 | 1  | 30 | 31 | 5 | 0 | 0
}

pub type Place = Int where 0 <= it < 14
pub type Weekday = Int where 0 <= it < 7
pub type Spelling = short | with_weekday | with_year | dotted | iso

const months: [Str] = "Jan Feb Mar Apr May Jun Jul Aug Sep Oct Nov Dec".split(' ').list()
const weekdays: [Str] = ["Mon", "Tue", "Wed", "Thu", "Fri", "Sat", "Sun"]

pub fn Period.weekday_at(self, place: Int) -> Int { (@weekday + place) % 7 }

pub fn Period.date(self, place: Int, spelling: Spelling) -> Text {
  var year = @year, month = @month, day = @day + place
  if day > @month_length { (day, month) = (day - @month_length, month + 1) }
  if month > 12 { (month, year) = (1, year + 1) }
  match spelling {
    :short => "{day} {months[month - 1]}"
    :with_weekday => "{weekdays[@weekday_at(place)]} {day} {months[month - 1]}"
    :with_year => "{day} {months[month - 1]} {year}"
    :dotted => "{day}.{month}."
    :iso => "{year}-{month.zero_pad(2)}-{day.zero_pad(2)}"
  }
}

// The real minutes from the midnight that starts place 0 until the clock first shows `minute` on
// the day at `place`, or skips past it.
pub fn Period.moment(self, place: Int, minute: Int) -> Int {
  (wall, two_o_clock) = (place * 1440 + minute, @change_place * 1440 + 120)
  if wall >= two_o_clock + 60 { return wall - @change }
  if @change > 0 { min(wall, two_o_clock) } else { wall }
}

pub type Span = between(Place, Place) | from(Place) | until(Place)
pub type Dates = on(Place) | both(Place, Span) | during(Span) | weekly(Weekday, Weekday, Span?)

fn Span.has(self, place: Int) -> Bool {
  match self {
    :between(one, other) => min(one, other) <= place <= max(one, other)
    :from(first) => first <= place
    :until(last) => place <= last
  }
}

fn Span.text(self, period: Period, spelling: Spelling) -> Text {
  match self {
    :between(one, other) =>
      "{period.date(min(one, other), spelling)} to {period.date(max(one, other), spelling)}"
    :from(first) => "from {period.date(first, spelling)}"
    :until(last) => "until {period.date(last, spelling)}"
  }
}

pub fn Dates.has(self, period: Period, place: Int) -> Bool {
  match self {
    :on(only) => place == only
    :both(one, span) => place == one or span.has(place)
    :during(span) => span.has(place)
    :weekly(first, last, span) => {
      weekday = period.weekday_at(place)
      is_named = if first <= last { first <= weekday <= last } else { not last < weekday < first }
      is_named and span?.has(place) != false
    }
  }
}

pub fn Dates.text(self, period: Period, spelling: Spelling) -> Text {
  match self {
    :on(only) => period.date(only, spelling)
    :both(one, span) => "{period.date(one, spelling)}, {span.text(period, spelling)}"
    :during(span) => span.text(period, spelling)
    :weekly(first, last, span) => {
      names = if first == last {
        Text(weekdays[first])
      } else {
        "{weekdays[first]} to {weekdays[last]}"
      }

      limit = span else return "every {names}"
      "every {names} {if limit is :between(_, _) { "from " } else { "" }}{limit.text(period, spelling)}"
    }
  }
}

// The reader refuses dates, or a part of a list of them, that have no day in the season. It also
// refuses a list such as "8 Jan, until 12 Jan", which is a range that has been cut in two.
pub fn Dates.is_accepted(self, period: Period) -> Bool {
  if self is :both(one, :until(last)) and one <= last { return false }
  if self is :both(one, span) {
    return Dates.on(one).is_accepted(period) and Dates.during(span).is_accepted(period)
  }

  for place in first_place..first_place + season_length {
    if @has(period, place) { return true }
  }

  false
}

pub fn Period.season_line(self) -> Text {
  "season: {@date(first_place, :with_year)} to {@date(first_place + season_length - 1, :with_year)}"
}
