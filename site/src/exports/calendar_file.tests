import ../notation/samples { plan_of, with_lines }
import ../rules/rota { unroll }

test "each shift is an event, in UTC" {
  season = unroll(plan_of(with_lines(["5 Jan: Beat works night", "from 7 Jan: Beat leave"])))
  file = calendar_file_of(season, 1, Moment.epoch())
  expect file.lines().filter(line => line.cut(':').0 is "DTSTART" | "DTEND" | "SUMMARY") == [
    "DTSTART:20270105T170000Z",
    "DTEND:20270105T233000Z",
    "SUMMARY:night: spare",
    "DTSTART:20270106T060000Z",
    "DTEND:20270106T120000Z",
    "SUMMARY:early: Gondola",
  ]
}

test "a shift through a change of the clocks starts and ends at the right moments" {
  (date, starts, ends) = each(
    ("27 Mar 2027", "DTSTART:20270327T210000Z", "DTEND:20270328T040000Z"),
    ("30 Oct 2027", "DTSTART:20271030T200000Z", "DTEND:20271031T050000Z"),
  )
  season = unroll(plan_of("""
    season: {date} to {date}
    shift watch: 22:00-06:00
    pattern always: watch
    crew Guards: always
      Zoë: none
    """))
  lines = calendar_file_of(season, 0, Moment.epoch()).lines()
  expect lines.filter(line => line.cut(':').0 is "DTSTART" | "DTEND") == [starts, ends]
}

expect escaped(`a;b\`) == `a\;b\\`
expect folded("ü".repeat(40)) == "{"ü".repeat(37)}\r\n üüü"
