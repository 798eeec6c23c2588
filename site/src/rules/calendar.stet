// Days, and the time that really passes between two readings of a Swiss clock.
import time
import ./real_time { is_last_sunday_of, minutes_passed, summer_lead }

pub const minutes_per_day = 1440

// Days are counted from 1 January 1970, so that cycles and ranges are plain arithmetic.
pub type Day = Int

// A season has to end before this day, which is 1 January 2200.
pub const day_limit = 84_006

// What the clock on the wall reads, as minutes from the start of day 0.
pub type WallTime = Int

// Whether a reading is one that a season can have, whose last shift may end on the day after it.
pub fn is_in_range(wall: WallTime) -> Bool { 0 <= wall < (day_limit + 1) * minutes_per_day }

pub fn date_of(day: Day) -> time.Date { time.Date.from_day_number(day) }

// Monday is 0 and Sunday is 6.
pub fn weekday_of(day: Day) -> Int { (day + 3).floor_mod(7) }

pub fn is_weekend(day: Day) -> Bool { weekday_of(day) >= 5 }

// This is only for months of 31 days, as March and October are.
fn last_sunday(year: Int, month: Int) -> Day {
  last = time.Date.of(year, month, 31) else panic("the month has 31 days")
  last.day_number() - last.weekday() % 7
}

// Clocks go from 02:00 to 03:00 on the last Sunday of March, and from 03:00 back to 02:00 on the
// last Sunday of October. A time that's skipped counts as 03:00, and one that comes twice counts
// as the first, so a later reading is never an earlier moment.
fn summer_time_lead(wall: WallTime) -> Int {
  require is_in_range(wall)
  claim never panics
  claim result == summer_lead(wall)

  proof time.date_round_trip_from_day(wall.floor_div(minutes_per_day))
  year = date_of(wall.floor_div(minutes_per_day)).year
  spring = last_sunday(year, 3) * minutes_per_day + 120
  autumn = last_sunday(year, 10) * minutes_per_day + 180
  if wall >= autumn { 0 } else { (wall - spring).clamp(0, 60) }
}

// The moment of a reading, in minutes from the start of 1970 in UTC.
pub fn utc_minute(wall: WallTime) -> Int {
  require is_in_range(wall)
  claim never panics
  claim result == wall - 60 - summer_lead(wall)

  wall - 60 - summer_time_lead(wall)
}

pub fn minutes_between(from: WallTime, to: WallTime) -> Int {
  require is_in_range(from) and is_in_range(to)
  claim never panics
  claim result == minutes_passed(from, to)

  utc_minute(to) - utc_minute(from)
}

// How far the clocks go forward on this day: 60 minutes, -60 or 0.
pub fn clock_change(day: Day) -> Int {
  require 0 <= day < day_limit
  claim (result == 60) == is_last_sunday_of(day, 3)
  claim (result == -60) == is_last_sunday_of(day, 10)
  claim result is 60 | -60 | 0

  minutes_per_day - minutes_between(day * minutes_per_day, (day + 1) * minutes_per_day)
}
