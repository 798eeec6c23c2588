import ./notation/samples { early_late_resort, personal_troubles, rota_of }
import ./rules/calls { gaps_among }
import ./rules/model { ModelResort }
import ./rules/problems { problems_of, tally_by_line }
import ./rules/stand_ins { offers_for }
import ./wording

// The lines for all of the season's gaps.
fn written(lines: [Str]) -> List<Text> {
  text = early_late_resort(lines)
  season = rota_of(text)
  lines_for(text, season, gaps_among(problems_of(season)))
}

test "it goes by hours to the minute, and not by the number of shifts" {
  expect written([
    "shift long: 07:00-15:01",
    "4 Jan: Curdin works long",
    "4 to 5 Jan: Daniela works night",
    "8 Jan: Anna leave",
  ]) == ["8 Jan: Daniela works early on Gondola"]
}

test "nobody is given a double whose line would be read as someone else's" {
  night: List<Str> = ["8 Jan: Gondola needs night", "8 Jan: Pool leave"]
  expect written(night) == ["8 Jan: Beat also works night on Gondola"]
  namesake = each("  Beat Also: all", "  BEAT  also: none", "crew Beat Also: reserve")
  expect written(night + [namesake]).is_empty()
}

test "such a person is still called in on a day off" {
  expect written(["  Curdin Also: none", "5 Jan: Anna leave"])
    == ["5 Jan: Curdin works early on Gondola"]
}

// Types one line after another, and reads the whole notation again after each. It's a model, so it
// words the lines for itself.
fn lines_by_hand(text: Str, gaps: [Gap]) -> List<Text> {
  var season = rota_of(text), lines = List<Text>()
  hours = season.plan.person_ids().map(id => totals_for(season, id).minutes)
  for gap in gaps {
    (day, demand) = (gap.day, gap.cover.demand)
    lift = Text(season.plan.lifts[demand.lift].name)
    while season.covers_on(day).any(cover => cover.demand == demand and cover.missing() > 0) {
      offered = offers_for(season, day, demand).map(call => call.person)
      id = offered.min_by(it => (not season.shifts(it, day).is_empty(), hours[it], it)) else break
      verb = if season.shifts(id, day).is_empty() { "works" } else { "also works" }
      lines.push("{wording.day_and_month(day)}: P{id} {verb} {demand.shift.name} on {lift}")
      season = rota_of("{text}\n{lines.join("\n")}")
    }
  }

  lines
}

test "calling in for all of a line's gaps is as if by hand, and causes no other problem" (
  resort: ModelResort,
  choice: u8,
) {
  text = resort.notation().replace("rest: 12h45", each("rest: 12h45", "rest: 0h"))
  before = rota_of(text)
  found = problems_of(before)
  noted = tally_by_line(found).filter((_, total) => total.gaps > 0).keys()
  if noted.is_empty() { return }
  gaps = gaps_among(found.filter(it => it.lines.has(noted[Int(choice) % noted.size])))
  lines = lines_for(text, before, gaps)
  expect lines == lines_by_hand(text, gaps)

  outcome = outcome_of(text, lines, gaps)
  expect outcome.text.lines().map(line => Text(line)) == text.lines().map(it => Text(it)) + lines
  after = rota_of(outcome.text)
  expect personal_troubles(after) == personal_troubles(before)

  // Each line gives a listed gap one more person, and no other count changes.
  var gained = 0, open = 0
  for at, covers in before.covers {
    for place, cover in covers {
      now = after.covers[at][place]
      if gaps.has(Gap { day: before.plan.season.first + at, cover }) {
        expect now.staff.size >= cover.staff.size
        gained += now.staff.size - cover.staff.size
        if now.missing() > 0 { open += 1 }
      } else {
        expect now.staff.size == cover.staff.size
      }
    }
  }

  expect (outcome.lines_added, outcome.gaps_open) == (gained, open)
}
