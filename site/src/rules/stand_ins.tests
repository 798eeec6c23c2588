import ../notation/samples { early_late_trio, personal_troubles, rolling_resort, rota_of }
import ../notation/writer { append_trimming_end, call_line }
import ./crowded_resort { CrowdedResort }
import ./fixtures { day_of }
import ./model { DayOfSeason, ModelResort }
import ./problems { Problem, problems_of }

// Those who could give up a day off for the one gap on 5 January, when Beat is off before an early.
fn offered(lines: [Str]) -> List<Text> {
  season = rota_of(rolling_resort(lines))
  day = season.plan.season.first + 1
  gap = season.covers_on(day).first_where(cover => cover.missing() > 0) else panic("there's a gap")
  offers_for(season, day, gap.demand)
    .filter(call => not call.is_double)
    .map(call => season.plan.people[call.person].name)
}

test "someone who is off and qualified is offered" {
  expect offered(["5 Jan: Anna leave"]) == ["Beat"]
}

test "a short rest elsewhere in the season doesn't rule anyone out" {
  expect offered(["5 Jan: Anna leave", "7 Jan: Beat works night"]) == ["Beat"]
}

test "nobody is offered who is unqualified, away, or would lose rest on either side" {
  expect offered(["5 Jan: Piz Chair needs early"]).is_empty()
  expect offered(["5 Jan: Anna and Beat leave"]).is_empty()
  expect offered(["5 Jan: Anna and Beat off"]).is_empty()
  expect offered(["5 Jan: Gondola needs night"]).is_empty()
  expect offered(["5 Jan: Anna leave", "4 Jan: Beat works night"]).is_empty()
}

test "nobody is offered whose shifts would overlap in the hour that the clocks skip" {
  season = rota_of("""
    season: 27 Mar 2027 to 28 Mar 2027
    rest: 0h
    shift night: 20:00-02:45
    shift grooming: 02:15-08:00
    lift Gondola: none
    pattern sundays: off, grooming
    crew Valley: sundays
      Anna: all
    27 Mar: Gondola needs night
    28 Mar: Gondola needs grooming
    """)
  day = day_of("2027-03-27")
  gap = season.covers_on(day).first_where(cover => cover.missing() > 0) else panic("there's a gap")
  expect offers_for(season, day, gap.demand).is_empty()
}

// Those who could work a double for a night on the Gondola, on 8 January.
fn doubling(lines: [Str]) -> List<Text> {
  season = rota_of(early_late_trio(lines))
  demand = Demand { lift: 0, shift: season.plan.shifts[2], needed: 1, line: 5 }
  offers_for(season, day_of("2027-01-08"), demand)
    .filter(call => call.is_double)
    .map(call => season.plan.people[call.person].name)
}

test "a double is offered to someone at work, if it's within the limit and leaves enough rest" {
  expect doubling([]) == ["Beat"]
  expect doubling(["longest double: 15h"]) == ["Beat"]
  expect doubling(["rest: 9h"]) == ["Beat"]
  expect doubling(["longest double: 15h", "rest: 9h"]) == ["Anna", "Beat"]
  expect doubling(["8 Jan: Curdin also works late"]) == ["Beat", "Curdin"]
}

test "no double is offered to someone unqualified, away, on that shift or short of rest before" {
  expect doubling(["crew Third: afternoons", "  Dario: Chair"]) == ["Beat"]
  expect doubling(["8 Jan: Beat {each("leave", "off", "works night", "also works night")}"])
    .is_empty()
  expect doubling(["shift snow: 20:00-01:01", "7 Jan: Beat works snow"]).is_empty()
}

test "no double is offered that would have an overlap, even an old one" {
  expect doubling(["shift long: 12:00-18:01", "8 Jan: Beat works long"]).is_empty()
  expect doubling(["shift lunch: 13:00-14:00", "8 Jan: Beat also works lunch"]).is_empty()
  expect doubling(["shift noon: 11:00-12:00", "8 Jan: Beat also works noon"]) == ["Beat"]
}

fn shortfalls(season: Rota) -> List<List<Int>> {
  season.covers.map(covers => covers.map(cover => cover.missing()))
}

test "calling in a stand-in narrows that gap, and causes no other problem" (
  resort: ModelResort,
  at: DayOfSeason,
) {
  // With no limit on rest, many more people are offered a double.
  text = resort.notation().replace("rest: 12h45", each("rest: 12h45", "rest: 0h"))
  before = rota_of(text)
  day = before.plan.season.first + at
  for place, gap in before.covers_on(day) {
    if gap.missing() == 0 { continue }
    for call in offers_for(before, day, gap.demand) {
      after = rota_of(append_trimming_end(text, call_line(call, before.plan)))
      var expected = shortfalls(before)
      expected[at][place] -= 1
      expect shortfalls(after) == expected
      expect personal_troubles(after) == personal_troubles(before)
    }
  }
}

test "the line that calls in a stand-in is never blamed" (resort: CrowdedResort) {
  text = "{resort.notation()}\nrest: {each("0h", "11h")}\nlongest double: 30h"
  before = rota_of(text)
  for problem in problems_of(before) {
    :gap(gap) = problem.trouble else continue
    for call in offers_for(before, problem.day, gap.demand) {
      after = append_trimming_end(text, call_line(call, before.plan))
      expect not problems_of(rota_of(after)).any(it => it.lines.has(after.lines().size))
    }
  }
}

// Anna works one day of the weekend, and the other has a gap. The clocks go forward on the first
// of these Sundays, back on the second, and don't change on the third.
test "a stand-in is offered just if they'd close the gap and cause nothing, as the clocks change" {
  (saturday, sunday) = each(("27 Mar", "28 Mar"), ("30 Oct", "31 Oct"), ("6 Feb", "7 Feb"))
  ends = each("01:45", "02:00", "02:30", "03:00", "03:15")
  starts = each("01:45", "02:00", "02:30", "03:00", "03:15")
  text = """
    season: {saturday} 2027 to {sunday} 2027
    rest: {each("0h", "0h30")}
    shift night: 20:00-{ends}
    shift grooming: {starts}-08:00
    lift Gondola: none
    pattern weekend: {each("off, grooming", "night, off")}
    crew Valley: weekend
      Anna: all
    {saturday}: Gondola needs night
    {sunday}: Gondola needs grooming
    """
  before = rota_of(text)
  [Problem { day, trouble: :gap(gap), .. }] = problems_of(before) else panic("there's one gap")
  call = Call { day, demand: gap.demand, person: 0, is_double: false }
  after = append_trimming_end(text, call_line(call, before.plan))
  expect offers_for(before, day, gap.demand).has(call) == problems_of(rota_of(after)).is_empty()
}

// Anna works one shift on a Sunday, and the other has a gap.
test "a double is offered just if it would close the gap and cause nothing, as the clocks change" {
  sunday = each("28 Mar", "31 Oct", "7 Feb")
  (worked, wanted) = each(("snow", "grooming"), ("grooming", "snow"))
  text = """
    season: {sunday} 2027 to {sunday} 2027
    longest double: {each("7h", "8h", "9h")}
    shift snow: 00:00-{each("01:45", "02:00", "02:30", "03:00", "03:15")}
    shift grooming: {each("01:45", "02:00", "02:30", "03:00", "03:15")}-08:00
    lift Gondola: snow, grooming
    pattern sundays: {worked}
    crew Valley: sundays
      Anna: all
    """
  before = rota_of(text)
  [Problem { day, trouble: :gap(gap), .. }] = problems_of(before) else panic("there's one gap")
  expect gap.demand.shift.name == wanted
  call = Call { day, demand: gap.demand, person: 0, is_double: true }
  after = append_trimming_end(text, call_line(call, before.plan))
  expect offers_for(before, day, gap.demand).has(call) == problems_of(rota_of(after)).is_empty()
}
