import ../notation/samples { plan_of, with_lines }
import ./fixtures { day_of }
import ./rota { unroll }

// The stand-ins for the one gap on 5 January, when Beat is off before an early.
fn offered(lines: [Str]) -> List<Text> {
  season = unroll(plan_of(with_lines(lines)))
  day = season.plan.season.first + 1
  gap = season.covers_on(day).first_where(cover => cover.missing() > 0) else panic("there's a gap")
  stand_ins_for(season, day, gap.demand).map(id => season.plan.people[id].name)
}

test "someone who is off and qualified is offered" {
  expect offered(["5 Jan: Anna leave"]) == ["Beat"]
}

test "a short rest elsewhere in the season doesn't rule anyone out" {
  expect offered(["5 Jan: Anna leave", "7 Jan: Beat works night"]) == ["Beat"]
}

test "nobody is offered who is unqualified, away, or would lose rest on either side" {
  expect offered(["5 Jan: Piz Chair needs early"]).is_empty()
  expect offered(["5 Jan: Anna and Beat leave"]).is_empty()
  expect offered(["5 Jan: Anna and Beat off"]).is_empty()
  expect offered(["5 Jan: Gondola needs night"]).is_empty()
  expect offered(["5 Jan: Anna leave", "4 Jan: Beat works night"]).is_empty()
}

test "nobody is offered whose shifts would overlap in the hour that the clocks skip" {
  season = unroll(plan_of("""
    season: 27 Mar 2027 to 28 Mar 2027
    rest: 0h
    shift night: 20:00-02:45
    shift grooming: 02:15-08:00
    lift Gondola: none
    pattern sundays: off, grooming
    crew Valley: sundays
      Anna: all
    27 Mar: Gondola needs night
    28 Mar: Gondola needs grooming
    """))
  day = day_of("2027-03-27")
  gap = season.covers_on(day).first_where(cover => cover.missing() > 0) else panic("there's a gap")
  expect stand_ins_for(season, day, gap.demand).is_empty()
}
