import tzdata
import zone
import ./fixtures { day_of }

expect day_of("2200-01-01") == day_limit
expect weekday_of(day_of("2027-01-08")) == 4
expect clock_change(day_of("2027-03-27")) == 0
expect clock_change(day_of("2027-03-28")) == 60
expect clock_change(day_of("2027-10-31")) == -60

test "every reading agrees with the time zone database for Zurich" {
  zurich = tzdata.load("Europe/Zurich") else panic("the database has Zurich")
  for day in day_of("2023-01-01")..day_of("2035-01-01") {
    for minute in [0, 119, 120, 150, 179, 180, 1439] {
      reading = time.TimeOfDay.of(minute / 60, minute % 60, 0) else panic("that's a time")
      expected = match zurich.to_moment(zone.LocalTime { date: date_of(day), time: reading }) {
        :unique(moment) | :ambiguous(moment, _) => moment
        :skipped(_, _) => date_of(day).start_of_day() + 1h
      }

      expect utc_minute(day * 1440 + minute) * 60_000 == expected.ms()
    }
  }
}
