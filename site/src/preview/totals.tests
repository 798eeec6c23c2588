import ../notation/samples { early_late_trio, march_trio_with_snow_on, rota_of }

// Someone's shifts, hours and doubles.
fn summed(text: Str, id: PersonId) -> (Int, Int, Int) {
  totals = totals_for(rota_of(text), id)
  expect totals.minutes % 60 == 0
  (totals.shifts, totals.minutes / 60, totals.doubles)
}

test "every shift of a double counts, and the break between them doesn't" {
  expect summed(early_late_trio(["8 Jan: Beat also works night"]), 1) == (8, 46, 1)
  expect summed(early_late_trio(["8 Jan: Anna also works night"]), 0) == (8, 46, 1)
  expect totals_for(rota_of(early_late_trio(["9 Jan: Beat also works night"])), 1).weekend_shifts
    == 3
}

test "a shift that's added to a day off makes no double" {
  expect summed(early_late_trio(["8 Jan: Curdin also works night"]), 2) == (1, 4, 0)
}

test "a minute counts once where shifts overlap, on one day or across midnight" {
  expect summed(early_late_trio(["6 Jan: Beat also works early"]), 1) == (8, 47, 1)
  expect summed(early_late_trio(["shift snow: 22:00-08:00", "8 Jan: Anna also works snow"]), 0)
    == (8, 51, 1)

  // This shift has all of the next day's early within it.
  expect summed(early_late_trio(["shift storm: 22:00-14:00", "8 Jan: Anna works storm"]), 0)
    == (7, 46, 0)
}

test "a double's hours allow for the clocks" {
  expect summed(march_trio_with_snow_on("27 Mar"), 1) == (8, 47, 1)
  expect summed(march_trio_with_snow_on("26 Mar"), 1) == (8, 48, 1)
}
