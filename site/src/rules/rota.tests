import ./fixtures { early, exception_on, late, person_with, plan_for }
import ./plan { Lift, Need }

// One person works a watch that starts at 22:00, and then an early on another lift.
fn watch_then_early(watch_minutes: Int) -> Plan {
  watch = Shift { id: 1, name: "watch", start: 22 * 60, length: watch_minutes }
  var resort = plan_for([person_with([:work(watch), :work(early)], [0, 1])], days: 2)
  resort.shifts = [early, watch]
  resort.lifts = [
    Lift { line: 3, name: "Gondola", needs: [Need { shift: watch, count: 1 }] },
    Lift { line: 4, name: "Chair", needs: [Need { shift: early, count: 1 }] },
  ]
  resort
}

test "someone who is still on last night's shift doesn't count toward the morning's" {
  season = unroll(watch_then_early(9 * 60 + 1))
  expect season.lift_of(0, 0, season.plan.shifts[1]) == 0
  expect season.lift_of(0, 1, early) is none and season.clashes(0, 1, early)
}

test "a shift that ends as the next begins counts, with no rest" {
  season = unroll(watch_then_early(9 * 60))
  expect season.lift_of(0, 1, early) == 1
  expect season.rest_before(0, 1) == Rest { since: 0, minutes: 0, is_short: true }
}

test "someone on leave counts toward nothing" {
  var resort = watch_then_early(60)
  resort.duty_exceptions = [exception_on(5, [0], 0, :leave)]
  season = unroll(resort)
  expect season.lift_of(0, 0, resort.shifts[1]) is none and season.lift_of(0, 1, early) == 1
}

// One person works a late, and adds a shift that another lift needs.
fn late_and(start: Int, length: Int) -> Rota {
  extra = Shift { id: 2, name: "extra", start, length }
  var resort = plan_for([person_with([:work(late)], [0, 1])], days: 1)
  resort.shifts = [early, late, extra]
  resort.lifts = [
    Lift { line: 3, name: "Gondola", needs: [Need { shift: extra, count: 1 }] },
    Lift { line: 4, name: "Chair", needs: [Need { shift: late, count: 1 }] },
  ]
  resort.duty_exceptions = [exception_on(5, [0], 0, :work(extra))]
  resort.duty_exceptions[0].change.is_added = true
  unroll(resort)
}

test "someone runs a lift on each shift of a double, unless it starts while they're on another" {
  (start, length, lifts) = each<(Int, Int, List<Int?>)>(
    (18 * 60, 240, [1, 0]),
    (18 * 60 - 1, 240, [1, none]),
    (11 * 60, 61, [0, none]),
    (12 * 60, 30, [1, none]),
  )
  season = late_and(start, length)
  expect season.shifts(0, 0).map(shift => season.lift_of(0, 0, shift)) == lifts
}
