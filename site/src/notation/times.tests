import ./words { Unreadable, split_words }

test "hours are read as a start and a length" {
  expect read_hours(split_words(each("07:30-13:00", "7.30 – 13.00", "7:30 to 13:00"))) == (450, 330)
  expect read_hours(split_words("18:00-00:30")) == (1080, 390)
  expect read_hours(split_words("18:00-24:00")) == (1080, 360)
}

// Minutes count from the midnight that starts the shift's day, so 24:00 is 1440.
test "a shift starts when it's written to, and ends the next time that the clock shows its end" {
  start = each(0..=25) * 60 + each(0, 1, 59)
  end = each(0..=25) * 60 + each(0, 1, 59)
  text = "{start / 60}:{(start % 60).zero_pad(2)}-{end / 60}:{(end % 60).zero_pad(2)}"
  (starts, length) = read_hours(split_words(text)) catch _ {
    expect start >= 1440 or end > 1440 or start == end % 1440
    return
  }

  expect starts == start and starts + length == (if end > start { end } else { end + 1440 })
}

test "hours that aren't on a clock are refused" {
  text = each(
    "",
    "07:30",
    "7-13",
    "07:60-13:00",
    "07:3-13:00",
    "18:00-24:01",
    "08:00-08:00",
    "-1:00-2:00",
  )
  expect read_hours(split_words(text)) fails Unreadable { .. }
}

test "a rest is read as minutes" {
  expect read_duration(split_words(each("11h", "11 hours", "660 min")), "") == 660
  expect read_duration(split_words(each("11h30", "11 h 30 min")), "") == 690
}

test "a rest without a clear unit is refused" {
  text = each("", "11", "11.5h", "11h60", "h", "1 1h", "99999999999999999999h")
  expect read_duration(split_words(text), "") fails Unreadable { .. }
}
