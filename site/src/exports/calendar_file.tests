import ../notation/samples { plan_of, with_lines }
import ../rules/rota { unroll }

test "each shift is an event, in UTC" {
  season = unroll(plan_of(with_lines(["5 Jan: Beat works night", "from 7 Jan: Beat leave"])))
  file = calendar_file_of(season, 1, Moment.epoch())
  expect file.lines().filter(line => line.cut(':').0 is "DTSTART" | "DTEND" | "SUMMARY") == [
    "DTSTART:20270105T170000Z",
    "DTEND:20270105T233000Z",
    "SUMMARY:night: spare",
    "DTSTART:20270106T060000Z",
    "DTEND:20270106T120000Z",
    "SUMMARY:early: Gondola",
  ]
}

expect escaped(`a;b\`) == `a\;b\\`
expect folded("ü".repeat(40)) == "{"ü".repeat(37)}\r\n üüü"
