import ./fixtures { early, exception_on, late, night, person_with, plan_for }
import ./plan { DutyException }

fn rolling(cycle_start: Int) -> Plan {
  days: List<Duty> = [:work(early), :work(early), :work(late), :work(late), :off, :off]
  plan_for([person_with(days, cycle_start: cycle_start), person_with(days)])
}

fn week_of(plan: Plan, id: Int) -> Text {
  List
    .filled_by(8, day => match entry_for(plan, id, day).base_duty() {
      :work(shift) => Text(shift.name.first_bytes(1))
      :off => "."
      :leave => "x"
    })
    .join("")
}

test "a pattern repeats, before its first day as well as after" {
  expect week_of(rolling(0), 0) == "eell..ee"
  expect week_of(rolling(3), 0) == "l..eell."
  expect week_of(rolling(-1), 0) == "ell..eel"
}

test "an exception changes its own days and person, and no others" {
  var plan = rolling(0)
  plan.duty_exceptions = [exception_on(5, [1, 2], 0, :leave), exception_on(6, [4], 0, :work(night))]
  expect week_of(plan, 0) == "exxln.ee"
  expect week_of(plan, 1) == "eell..ee"
}

test "the lower line wins, but never over leave" {
  var plan = rolling(0)
  plan.duty_exceptions = [
    exception_on(5, [0], 0, :leave),
    exception_on(6, [1], 0, :off),
    exception_on(7, [0, 1], 0, :work(night)),
  ]
  expect week_of(plan, 0) == "xnll..ee"
  expect entry_for(plan, 0, 0).changes.map(change => change.line) == [5, 7]
}

fn also_on(line: Int, shift: Shift, only_on: LiftId? = none) -> DutyException {
  change = DutyChange { line, duty: :work(shift), only_on, is_added: true }
  DutyException { days: Set.of([2]), people: [0], change }
}

// The pattern has a late on this day.
fn entry_with(exceptions: List<DutyException>) -> Entry {
  entry_for(Plan { ..rolling(0), duty_exceptions: exceptions }, 0, 2)
}

test "added shifts join the pattern's, each once and in order of start" {
  expect entry_with([also_on(5, night), also_on(6, early), also_on(7, late)]).shifts()
    == [early, late, night]
}

test "a line that sets the day overrules the added shifts above it, and leave overrules all" {
  expect entry_with([also_on(5, night), exception_on(6, [2], 0, :off), also_on(7, early)]).shifts()
    == [early]
  expect entry_with([exception_on(5, [2], 0, :leave), also_on(6, night)]).shifts().is_empty()
}

test "the lowest line that names a shift ties that shift alone, or frees it" {
  tied = entry_with([also_on(5, night, only_on: 0), also_on(6, night, only_on: 1)])
  expect tied.only_on(night) == 1 and tied.only_on(late) is none
  expect tied.changes.map(change => tied.is_overruled(change)) == [true, false]
  expect entry_with([also_on(5, night, only_on: 0), also_on(6, night)]).only_on(night) is none
}
