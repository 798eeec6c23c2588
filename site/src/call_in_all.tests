import ./notation/samples { early_late_resort, rota_of }
import ./rules/calls { gaps_among }
import ./rules/problems { problems_of }

// The lines for all of the season's gaps.
fn written(lines: [Str]) -> List<Text> {
  text = early_late_resort(lines)
  season = rota_of(text)
  lines_for(text, season, gaps_among(problems_of(season)))
}

test "it goes by hours to the minute, and not by the number of shifts" {
  expect written([
    "shift long: 07:00-15:01",
    "4 Jan: Curdin works long",
    "4 to 5 Jan: Daniela works night",
    "8 Jan: Anna leave",
  ]) == ["8 Jan: Daniela works early on Gondola"]
}

test "nobody is given a double whose line would be read as someone else's" {
  night: List<Str> = ["8 Jan: Gondola needs night", "8 Jan: Pool leave"]
  expect written(night) == ["8 Jan: Beat also works night on Gondola"]
  namesake = each("  Beat Also: all", "  BEAT  also: none", "crew Beat Also: reserve")
  expect written(night + [namesake]).is_empty()
}

test "such a person is still called in on a day off" {
  expect written(["  Curdin Also: none", "5 Jan: Anna leave"])
    == ["5 Jan: Curdin works early on Gondola"]
}
