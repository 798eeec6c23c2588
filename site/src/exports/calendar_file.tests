import ../notation/samples { early_late_trio, rolling_resort, rota_of }

test "each shift is an event, in UTC" {
  season = rota_of(rolling_resort(["5 Jan: Beat works night", "from 7 Jan: Beat leave"]))
  file = calendar_file_of(season, 1, Moment.epoch())
  expect file.lines().filter(line => line.cut(':').0 is "DTSTART" | "DTEND" | "SUMMARY") == [
    "DTSTART:20270105T170000Z",
    "DTEND:20270105T233000Z",
    "SUMMARY:night: spare",
    "DTSTART:20270106T060000Z",
    "DTEND:20270106T120000Z",
    "SUMMARY:early: Gondola",
  ]
}

test "a shift through a change of the clocks starts and ends at the right moments" {
  (date, starts, ends) = each(
    ("27 Mar 2027", "DTSTART:20270327T210000Z", "DTEND:20270328T040000Z"),
    ("30 Oct 2027", "DTSTART:20271030T200000Z", "DTEND:20271031T050000Z"),
  )
  season = rota_of("""
    season: {date} to {date}
    shift watch: 22:00-06:00
    pattern always: watch
    crew Guards: always
      Zoë: none
    """)
  lines = calendar_file_of(season, 0, Moment.epoch()).lines()
  expect lines.filter(line => line.cut(':').0 is "DTSTART" | "DTEND") == [starts, ends]
}

fn values_of(field: Str, lines: [Str]) -> List<Text> {
  file = calendar_file_of(rota_of(early_late_trio(lines)), 1, Moment.epoch())
  file.lines().filter_map(line => line.strip_prefix("{field}:").map(value => Text(value)))
}

test "each shift of a double is an event with an id of its own, and no other id changes" {
  lines = ["8 Jan: Gondola needs 1 night", "8 Jan: Beat also works night on Gondola"]
  expect values_of("SUMMARY", lines)[4..6] == ["late: Chair", "night: Gondola"]
  expect values_of("DTSTART", lines)[4..6] == ["20270108T110000Z", "20270108T170000Z"]
  ids = values_of("UID", lines)
  expect ids.size == 8 and Set.of(ids).size == 8
  expect ids[4] == "2027-01-08-42656174@lift-crew-rota"
  expect ids[..5] + ids[6..] == values_of("UID", [])
}

expect escaped(`a;b\`) == `a\;b\\`
expect folded("ü".repeat(40)) == "{"ü".repeat(37)}\r\n üüü"
