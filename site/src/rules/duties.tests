import ./fixtures { early, exception_on, late, night, person_with, plan_for }

fn rolling(cycle_start: Int) -> Plan {
  days: List<Duty> = [:work(early), :work(early), :work(late), :work(late), :off, :off]
  plan_for([person_with(days, cycle_start: cycle_start), person_with(days)])
}

fn week_of(plan: Plan, id: Int) -> Text {
  List
    .filled_by(8, day => match entry_for(plan, id, day).duty() {
      :work(shift) => Text(shift.name.first_bytes(1))
      :off => "."
      :leave => "x"
    })
    .join("")
}

test "a pattern repeats, before its first day as well as after" {
  expect week_of(rolling(0), 0) == "eell..ee"
  expect week_of(rolling(3), 0) == "l..eell."
  expect week_of(rolling(-1), 0) == "ell..eel"
}

test "an exception changes its own days and person, and no others" {
  var plan = rolling(0)
  plan.duty_exceptions = [exception_on(5, [1, 2], 0, :leave), exception_on(6, [4], 0, :work(night))]
  expect week_of(plan, 0) == "exxln.ee"
  expect week_of(plan, 1) == "eell..ee"
}

test "the lower line wins, but never over leave" {
  var plan = rolling(0)
  plan.duty_exceptions = [
    exception_on(5, [0], 0, :leave),
    exception_on(6, [1], 0, :off),
    exception_on(7, [0, 1], 0, :work(night)),
  ]
  expect week_of(plan, 0) == "xnll..ee"
  expect entry_for(plan, 0, 0).changes.map(change => change.line) == [5, 7]
}
