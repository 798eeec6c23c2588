import ../notation/samples { plan_of, with_lines }
import ./rota { unroll }

// The stand-ins for the one gap on 5 January, when Beat is off before an early.
fn offered(lines: [Str]) -> List<Text> {
  season = unroll(plan_of(with_lines(lines)))
  day = season.plan.season.first + 1
  gap = season.covers_on(day).first_where(cover => cover.missing() > 0) else panic("there's a gap")
  stand_ins_for(season, day, gap.demand).map(id => season.plan.people[id].name)
}

test "someone who is off and qualified is offered" {
  expect offered(["5 Jan: Anna leave"]) == ["Beat"]
}

test "a short rest elsewhere in the season doesn't rule anyone out" {
  expect offered(["5 Jan: Anna leave", "7 Jan: Beat works night"]) == ["Beat"]
}

test "nobody is offered who is unqualified, away, or would lose rest on either side" {
  expect offered(["5 Jan: Piz Chair needs early"]).is_empty()
  expect offered(["5 Jan: Anna and Beat leave"]).is_empty()
  expect offered(["5 Jan: Anna and Beat off"]).is_empty()
  expect offered(["5 Jan: Gondola needs night"]).is_empty()
  expect offered(["5 Jan: Anna leave", "4 Jan: Beat works night"]).is_empty()
}
