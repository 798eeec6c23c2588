// What the claims mean by the time that really passes between two readings of a Swiss clock. It
// goes by a day's month and weekday, and shares no code with the clock in calendar.stet.
//
// Days count from Thursday 1 January 1970, and readings are minutes from the start of that day.
import time

// This is for months of 31 days.
pub spec fn is_last_sunday_of(day: Int, month: Int) -> Bool {
  date = time.date_of_epoch_day(day)
  date.month == month and date.day >= 25 and day.floor_mod(7) == 3
}

// How far the clock is ahead of winter time. A time that's skipped counts as 03:00, and one that
// comes twice counts as the first.
pub spec fn summer_lead(wall: Int) -> Int {
  claim 0 <= result <= 60

  (day, minute) = (wall.floor_div(1440), wall.floor_mod(1440))
  if is_last_sunday_of(day, 3) { return min(max(minute - 120, 0), 60) }
  if is_last_sunday_of(day, 10) {
    return if minute < 180 { 60 } else { 0 }
  }

  date = time.date_of_epoch_day(day)
  is_past_last_sunday = date.day - (day - 3).floor_mod(7) >= 25
  is_summer = match date.month {
    3 => is_past_last_sunday
    10 => not is_past_last_sunday
    else => 3 < date.month < 10
  }

  if is_summer { 60 } else { 0 }
}

pub spec fn minutes_passed(from: Int, to: Int) -> Int {
  (to - summer_lead(to)) - (from - summer_lead(from))
}

// Each minute on the clock is one real minute. The only exceptions are on the last Sundays of
// March, when 02:00 is already 03:00, and of October, when an hour is repeated before 03:00.
pub proof fn each_minute_counts(day: Int, minute: Int) {
  require 0 <= day < 1_000_000 and 0 <= minute < 1440

  spec is_skipped = is_last_sunday_of(day, 3) and 120 <= minute < 180
  spec is_repeated = is_last_sunday_of(day, 10) and minute == 179
  claim minutes_passed(day * 1440 + minute, day * 1440 + minute + 1)
    == (if is_skipped { 0 } else if is_repeated { 61 } else { 1 })
}

// So on any other days, the time that passes is just what the clock on the wall shows.
pub proof fn wall_is_exact(from: Int, to: Int) {
  require 0 <= from <= to < 1_000_000 * 1440
  require every day in from / 1440..=to / 1440 {
    not is_last_sunday_of(day, 3) and not is_last_sunday_of(day, 10)
  }

  claim minutes_passed(from, to) == to - from
  decreases to - from

  if from < to {
    wall_is_exact(from, to - 1)
    each_minute_counts((to - 1) / 1440, (to - 1) % 1440)
  }
}
