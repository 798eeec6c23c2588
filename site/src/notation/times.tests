import ./words { Unreadable, split_words }

test "hours are read as a start and a length" {
  expect read_hours(split_words(each("07:30-13:00", "7.30 – 13.00", "7:30 to 13:00"))) == (450, 330)
  expect read_hours(split_words("18:00-00:30")) == (1080, 390)
  expect read_hours(split_words("18:00-24:00")) == (1080, 360)
}

test "hours that aren't on a clock are refused" {
  text = each(
    "",
    "07:30",
    "7-13",
    "07:60-13:00",
    "07:3-13:00",
    "18:00-24:01",
    "08:00-08:00",
    "-1:00-2:00",
  )
  expect read_hours(split_words(text)) fails Unreadable { .. }
}

test "a rest is read as minutes" {
  expect read_duration(split_words(each("11h", "11 hours", "660 min"))) == 660
  expect read_duration(split_words(each("11h30", "11 h 30 min"))) == 690
}

test "a rest without a clear unit is refused" {
  text = each("", "11", "11.5h", "11h60", "h", "1 1h", "99999999999999999999h")
  expect read_duration(split_words(text)) fails Unreadable { .. }
}
