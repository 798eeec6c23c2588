import ../notation/samples {
  early_late_trio, listed, march_trio_with_snow_on, rolling_resort, rota_of,
}
import ../wording

expect listed(rolling_resort([])).is_empty()

test "a problem with two causes is tallied beside both, and once in the total" {
  found =
    problems_of(rota_of(rolling_resort(["4 Jan: Gondola needs 2 early", "4 to 5 Jan: Anna leave"])))
  expect tally(found) == Tally { gaps: 2 }
  expect tally_by_line(found).map((line, total) => (line, total.gaps)) == [(13, 1), (14, 2)]
}

test "an added shift closes a gap without opening one" {
  expect listed(early_late_trio(["8 Jan: Gondola needs 1 night", "8 Jan: Beat also works night"]))
    .is_empty()
}

test "a double that's over the limit is a problem, beside the line that adds to the day" {
  lines: List<Str> = ["8 Jan: Gondola needs 1 night", "8 Jan: Anna also works night"]
  both: List<Text> = ["8 Jan Anna's double is too long at 15h by 17", "9 Jan Anna 540 by 17"]
  expect listed(early_late_trio(lines)) == both
  expect listed(early_late_trio(lines + ["longest double: 15h"])) == both[1..]
  expect listed(early_late_trio(lines + ["longest double: 14h59"])) == both
}

test "a double whose shifts overlap is a problem, and no short rest" {
  expect listed(early_late_trio(["6 Jan: Beat also works early"]))
    == ["6 Jan Chair late -1 by 16", "6 Jan Beat's double overlaps by 1h by 16"]
}

test "a shift is added to the day that the lines above it set" {
  (lines, duties, doubles) = each<(List<Str>, Str, List<Text>)>(
    (["also works night", "works early"], "early", []),
    (
      ["works early", "also works night"],
      "early night",
      ["8 Jan Beat's double is too long at 15h by 16 17"],
    ),
    (["off", "also works night"], "night", []),
    (["leave", "also works night"], "leave", []),
    (["also works night", "leave"], "leave", []),
  )
  text = early_late_trio(["8 Jan: Beat {lines[0]}", "8 Jan: Beat {lines[1]}"])
  season = rota_of(text)
  friday = season.plan.season.first + 4
  expect season.duties(1, friday).map(wording.duty).join(" ") == duties
  expect season.entry(1, friday).changes.map(change => change.line) == [16, 17]
  expect season.shifts(1, friday + 1).map(shift => shift.name) == ["late"]
  expect listed(text).filter(it => it.contains("double")) == doubles
}

test "a double is an hour shorter on the night when the clocks go forward" {
  expect listed(march_trio_with_snow_on("27 Mar")) == ["28 Mar Beat 480 by 18"]
  expect listed(march_trio_with_snow_on("26 Mar"))
    == ["26 Mar Beat's double is too long at 16h by 18", "27 Mar Beat 480 by 18"]
}
