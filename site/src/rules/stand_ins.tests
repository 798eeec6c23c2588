import ../notation/samples { early_late_trio, rolling_resort, rota_of }
import ./fixtures { day_of }

// Those who could give up a day off for the one gap on 5 January, when Beat is off before an early.
fn offered(lines: [Str]) -> List<Text> {
  season = rota_of(rolling_resort(lines))
  day = season.plan.season.first + 1
  gap = season.covers_on(day).first_where(cover => cover.missing() > 0) else panic("there's a gap")
  offers_for(season, day, gap.demand)
    .filter(call => not call.is_double)
    .map(call => season.plan.people[call.person].name)
}

test "someone who is off and qualified is offered" {
  expect offered(["5 Jan: Anna leave"]) == ["Beat"]
}

test "a short rest elsewhere in the season doesn't rule anyone out" {
  expect offered(["5 Jan: Anna leave", "7 Jan: Beat works night"]) == ["Beat"]
}

test "nobody is offered who is unqualified, away, or would lose rest on either side" {
  expect offered(["5 Jan: Piz Chair needs early"]).is_empty()
  expect offered(["5 Jan: Anna and Beat leave"]).is_empty()
  expect offered(["5 Jan: Anna and Beat off"]).is_empty()
  expect offered(["5 Jan: Gondola needs night"]).is_empty()
  expect offered(["5 Jan: Anna leave", "4 Jan: Beat works night"]).is_empty()
}

test "nobody is offered whose shifts would overlap in the hour that the clocks skip" {
  season = rota_of("""
    season: 27 Mar 2027 to 28 Mar 2027
    rest: 0h
    shift night: 20:00-02:45
    shift grooming: 02:15-08:00
    lift Gondola: none
    pattern sundays: off, grooming
    crew Valley: sundays
      Anna: all
    27 Mar: Gondola needs night
    28 Mar: Gondola needs grooming
    """)
  day = day_of("2027-03-27")
  gap = season.covers_on(day).first_where(cover => cover.missing() > 0) else panic("there's a gap")
  expect offers_for(season, day, gap.demand).is_empty()
}

// Those who could work a double for a night on the Gondola, on 8 January.
fn doubling(lines: [Str]) -> List<Text> {
  season = rota_of(early_late_trio(lines))
  demand = Demand { lift: 0, shift: season.plan.shifts[2], needed: 1, line: 5 }
  offers_for(season, day_of("2027-01-08"), demand)
    .filter(call => call.is_double)
    .map(call => season.plan.people[call.person].name)
}

test "a double is offered to someone at work, if it's within the limit and leaves enough rest" {
  expect doubling([]) == ["Beat"]
  expect doubling(["longest double: 15h"]) == ["Beat"]
  expect doubling(["rest: 9h"]) == ["Beat"]
  expect doubling(["longest double: 15h", "rest: 9h"]) == ["Anna", "Beat"]
  expect doubling(["8 Jan: Curdin also works late"]) == ["Beat", "Curdin"]
}

test "no double is offered to someone unqualified, away, on that shift or short of rest before" {
  expect doubling(["crew Third: afternoons", "  Dario: Chair"]) == ["Beat"]
  expect doubling(["8 Jan: Beat {each("leave", "off", "works night", "also works night")}"])
    .is_empty()
  expect doubling(["shift snow: 20:00-01:01", "7 Jan: Beat works snow"]).is_empty()
}

test "no double is offered that would have an overlap, even an old one" {
  expect doubling(["shift long: 12:00-18:01", "8 Jan: Beat works long"]).is_empty()
  expect doubling(["shift lunch: 13:00-14:00", "8 Jan: Beat also works lunch"]).is_empty()
  expect doubling(["shift noon: 11:00-12:00", "8 Jan: Beat also works noon"]) == ["Beat"]
}
