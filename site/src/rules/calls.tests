import ../notation/samples { early_late_resort, rota_of }
import ../wording
import ./problems { problems_of }

// The calls for all of the season's gaps. The minutes are Anna's, Beat's, Curdin's and Daniela's.
fn chosen(lines: [Str], minutes: [Int] = [0, 0, 0, 0]) -> List<Text> {
  season = rota_of(early_late_resort(lines))
  calls_for(season, gaps_among(problems_of(season)), minutes, []).map(call => {
    name = season.plan.people[call.person].name
    how = if call.is_double { " also" } else { "" }
    "{wording.day_and_month(call.day)} {name}{how} {call.demand.shift.name}"
  })
}

expect chosen([]).is_empty()

test "the fewest minutes come first, and then the first listed, however many calls they've had" {
  leave = ["5 to 6 Jan: Anna leave"]
  expect chosen(leave) == ["5 Jan Curdin early", "6 Jan Curdin early"]
  expect chosen(leave, minutes: [0, 0, 1, 0]) == ["5 Jan Daniela early", "6 Jan Daniela early"]
}

test "a day off comes before a double, whatever their hours" {
  expect chosen(["8 Jan: Gondola needs 2 night"], minutes: [0, 0, 9, 5])
    == ["8 Jan Daniela night", "8 Jan Curdin night"]
}

test "doubles go by their hours too" {
  lines = ["8 Jan: Gondola needs night", "8 Jan: Pool works late"]
  expect chosen(lines) == ["8 Jan Beat also night"]
  expect chosen(lines, minutes: [0, 9, 7, 5]) == ["8 Jan Daniela also night"]
}

test "a gap gets as many as it's short of, and not as many as it needs" {
  expect chosen(["8 Jan: Gondola needs 2 early"]) == ["8 Jan Curdin early"]
}

test "nobody is called in for two lifts at once, or for shifts that overlap" {
  expect chosen(["8 Jan: all need 1 night"]) == ["8 Jan Curdin night", "8 Jan Daniela night"]
  expect chosen(["8 Jan: Anna and Beat and Daniela leave"]) == ["8 Jan Curdin early"]
}

test "someone who has been called in is a double for that day's later gaps" {
  lines: List<Str> = ["8 Jan: Beat leave", "8 Jan: Chair needs night"]
  expect chosen(lines) == ["8 Jan Curdin late", "8 Jan Daniela night"]
  expect chosen(lines + ["8 Jan: Daniela off"]) == ["8 Jan Curdin late", "8 Jan Curdin also night"]
}

test "two calls never make a double that's too long" {
  lines: List<Str> = ["8 Jan: Anna and Daniela leave", "8 Jan: Gondola needs night"]
  expect chosen(lines) == ["8 Jan Curdin early", "8 Jan Beat also night"]
  expect chosen(lines + ["longest double: 15h"], minutes: [0, 9, 0, 0])
    == ["8 Jan Curdin early", "8 Jan Curdin also night"]
}

test "a call rules its person out for a shift that would leave too little rest after it" {
  expect chosen(["8 Jan: Gondola needs night", "9 Jan: Anna leave"])
    == ["8 Jan Curdin night", "9 Jan Daniela early"]
}
