import ../rules/coverage { Demand }
import ./samples { plan_of, rota_of }

// The season is a whole year, so that a date with no year has the most room to be misread.
const long_season = """
  season: 1 Mar 2027 to 29 Feb 2028
  shift early: 07:00-13:00
  shift half day: 09:00-12:00
  lift Gondola: none
  lift Piz 3: none
  pattern days: early
  crew Valley: days
    Gian: all
    Gian Luca: all
  every day: Valley works early on Gondola  # The text ends in a comment.
  """

// Calls Gian Luca in for a half day on Piz 3.
fn half_day_call(plan: Plan, day: Day, is_double: Bool) -> Call {
  demand = Demand { lift: 1, shift: plan.shifts[1], needed: 1, line: 5 }
  Call { day, demand, person: 1, is_double }
}

test "a button's line changes just that person's day, to what it says" {
  before = plan_of(long_season)
  day = before.season.first + each(0, 183, 365)
  half_day = before.shifts[1]
  (line, duty, lift) = each<(Text, Duty, Int?)>(
    (exception_line(day, "Gian Luca", :off), :off, none),
    (exception_line(day, "Gian Luca", :leave), :leave, none),
    (exception_line(day, "Gian Luca", :work(half_day)), :work(half_day), none),
    (call_line(half_day_call(before, day, is_double: false), before), :work(half_day), 1),
  )
  after = rota_of(append_trimming_end(long_season, line))
  expect after.plan.duty_exceptions.map(it => (it.days.size, it.people))
    == [(366, [0, 1]), (1, [1])]
  expect after.entry(1, day).base_duty() == duty and after.entry(1, day).only_on(half_day) == lift
}

test "a button's “also” line adds just that shift to that person's day" {
  before = plan_of(long_season)
  day = before.season.first + each(0, 183, 365)
  (early, half_day) = (before.shifts[0], before.shifts[1])
  (line, lift) = each<(Text, Int?)>(
    (added_shift_line(day, "Gian Luca", half_day), none),
    (call_line(half_day_call(before, day, is_double: true), before), 1),
  )
  after = rota_of(append_trimming_end(long_season, line))
  expect after.plan.duty_exceptions.map(it => (it.days.size, it.people))
    == [(366, [0, 1]), (1, [1])]
  expect after.shifts(1, day) == [early, half_day]
  expect after.entry(1, day).only_on(early) == 0 and after.entry(1, day).only_on(half_day) == lift
}
