// Values that the tests of the rules share.
import time
import ./plan { Duty, DutyChange, DutyException, Pattern, Person, Plan, Season, Shift }

pub const early = Shift { id: 0, name: "early", start: 7 * 60, length: 6 * 60 }
pub const late = Shift { id: 1, name: "late", start: 12 * 60, length: 6 * 60 }

// This one ends at 00:30 on the next day.
pub const night = Shift { id: 2, name: "night", start: 18 * 60, length: 390 }

pub fn day_of(text: Str) -> Int {
  (time.Date.parse(text) else panic("a test has a bad date")).day_number()
}

// The pattern is on line 1, and the person on line 2.
pub fn person_with(days: List<Duty>, lifts: List<Int> = [], cycle_start: Int = 0) -> Person {
  pattern = Pattern { line: 1, name: "usual", days }
  Person { line: 2, name: "Anna", crew: "Valley", pattern, cycle_start, lifts }
}

// The season is the first days of 1970.
pub fn plan_for(people: List<Person>, days: Size = 7) -> Plan {
  season = Season { first: 0, length: days }
  Plan { season, rest_limit: 11 * 60, shifts: [early, late, night], people }
}

pub fn exception_on(line: Int, days: [Int], person: Int, duty: Duty) -> DutyException {
  DutyException { days: Set.of(days), people: [person], change: DutyChange { line, duty } }
}
