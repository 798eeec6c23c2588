import ./fixtures { day_of, early, late, night }

fn minutes_of(shifts: List<Shift?>, first: Str = "2027-01-08") -> List<Int?> {
  days = shifts.map(it => [it].filter_map(shift => shift))
  rests_before(days, day_of(first), 660).map(rest => rest?.minutes)
}

test "a rest runs from the end of one shift to the start of the next" {
  expect minutes_of([late, early, early]) == [none, 13 * 60, 18 * 60]
  expect minutes_of([]).is_empty()
}

test "a shift that ends after midnight eats into the next day" {
  expect minutes_of([night, early]) == [none, 390]
  expect minutes_of([none, night, none, early]) == [none, none, none, 1440 + 390]
}

test "the night on which the clocks change is an hour shorter or longer" {
  expect minutes_of([night, late], first: "2027-03-20") == [none, 690]
  expect minutes_of([night, late], first: "2027-03-27") == [none, 630]
  expect minutes_of([night, late], first: "2027-10-30") == [none, 750]
}

test "a rest of exactly the limit is enough, and a minute less is short" {
  expect rests_before([[night], [early]], 0, 390)[1]?.is_short == false
  expect rests_before([[night], [early]], 0, 391)[1]?.is_short == true
}

test "shifts that overlap are short of rest even with no limit" {
  watch = Shift { id: 3, name: "watch", start: 22 * 60, length: 10 * 60 }
  expect rests_before([[watch], [early]], 0, 0)[1]
    == Rest { since: 0, minutes: -60, is_short: true }
}

test "a rest runs from a double's last end to the next one's first start, and a break isn't one" {
  lunch = Shift { id: 3, name: "lunch", start: 13 * 60, length: 60 }
  expect rests_before([[late, lunch], [early, night]], 0, 660).map(rest => rest?.minutes)
    == [none, 13 * 60]
}
