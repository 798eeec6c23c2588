import ./fixtures { day_of, early, late, night }

fn measured(shifts: [Shift], date: Str = "2027-01-08") -> (Int, Int)? {
  double_of(shifts, day_of(date), 780).map(double => (double.minutes, double.overlap))
}

fn shift_from(start: Int, end: Int) -> Shift {
  Shift { id: 3, name: "extra", start, length: end - start }
}

test "a day off or a single shift is no double, however long" {
  expect measured([]) is none and measured([shift_from(0, 1439)]) is none
}

test "a double runs from its first start to its last end, over any break" {
  expect measured([late, night]) == (750, 0)
  expect measured([early, night]) == (1050, 0)
  expect measured([late, shift_from(780, 840)]) == (360, 60)
}

test "a minute in which three shifts overlap counts once" {
  expect measured([early, late, shift_from(750, 810)]) == (660, 90)
}

test "a double of exactly the limit is allowed, and a minute more isn't" {
  expect double_of([late, night], 0, 750)?.is_bad() == false
  expect double_of([late, night], 0, 749)?.is_bad() == true
}

test "a double and its overlap allow for the clocks" {
  shifts = [shift_from(1200, 1680), shift_from(1320, 1740)]
  expect measured(shifts, date: "2027-03-26") == (540, 360)
  expect measured(shifts, date: "2027-03-27") == (480, 300)
  expect measured(shifts, date: "2027-10-30") == (600, 420)
  expect measured([shift_from(0, 165), shift_from(135, 480)], date: "2027-03-28") == (420, 0)
}
