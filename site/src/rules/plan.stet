// What the supervisor has asked for, once his notation has been read. Each part remembers the
// line that it came from, so that a problem can be shown beside its cause.
import ./calendar { Day, WallTime, day_limit, minutes_per_day }

// Lines count from 1. People and lifts are known by their places in the plan's lists.
pub type LineNumber = Int
pub type PersonId = Int
pub type LiftId = Int

pub type MinuteOfDay = Int where 0 <= it < minutes_per_day
pub type ShiftLength = Int where 0 < it < minutes_per_day

// A shift belongs to the day that it starts on, and may run past midnight.
pub data Shift { id: Int, name: Text, start: MinuteOfDay, length: ShiftLength }

pub fn Shift.starts(self, day: Day) -> WallTime { day * minutes_per_day + @start }

pub fn Shift.ends(self, day: Day) -> WallTime { @starts(day) + @length }

// Whether this shift is still going on when `next` starts on the day after.
pub fn Shift.runs_into(self, next: Shift) -> Bool { @ends(0) > next.starts(1) }

// One day's shifts go in order of start, and those that start together as they're listed.
pub fn Shift.comes_before(self, other: Shift) -> Bool {
  @start < other.start or (@start == other.start and @id < other.id)
}

// Whether this shift is still going on when `next` starts on the same day.
pub fn Shift.runs_over(self, next: Shift) -> Bool {
  @comes_before(next) and @ends(0) > next.starts(0)
}

pub fn first_to_start(shifts: [Shift]) -> Shift? { shifts.min_by(shift => shift.start) }

// This needn't be the last to start, since one shift can lie within another.
pub fn last_to_end(shifts: [Shift]) -> Shift? { shifts.max_by(shift => shift.ends(0)) }

pub type Duty = off | leave | work(Shift)

pub fn Duty.shift(self) -> Shift? {
  claim if result is some(shift) { self == :work(shift) } else { self is :off | :leave }

  if self is :work(shift) { shift } else { none }
}

pub data Pattern { line: LineNumber, name: Text, days: List<Duty> } where days.size > 0

pub data Need { shift: Shift, count: Size }

pub data Lift { line: LineNumber, name: Text, needs: List<Need> }

pub data Person {
  line: LineNumber,
  name: Text,
  crew: Text,
  pattern: Pattern,
  // A day on which this person is at the first day of the pattern.
  cycle_start: Day,
  // The lifts that they're qualified for, with the one that they'd rather run first.
  lifts: List<LiftId>,
}

// What an exception does to someone's day. It sets the day, or with `is_added` adds a shift to it.
// With `only_on`, they can't be put on any other lift for that shift.
pub data DutyChange {
  line: LineNumber,
  duty: Duty,
  only_on: LiftId? = none,
  is_added: Bool = false,
} where not is_added or duty is :work(_)

pub data DutyException { days: Set<Day>, people: List<PersonId>, change: DutyChange }

// Closing a lift is an exception that needs nobody on any shift.
pub data NeedException { line: LineNumber, days: Set<Day>, lifts: List<LiftId>, needs: List<Need> }

pub data Season { first: Day, length: Size } where 0 <= first <= day_limit - length

pub fn Season.last(self) -> Day { @first + @length - 1 }

pub fn Season.days(self) -> List<Day> { List.filled_by(@length, at => @first + at) }

pub fn Season.has(self, day: Day) -> Bool { @first <= day < @first + @length }

// These are the limits if the notation gives none, in minutes.
pub const usual_rest_limit = 11 * 60
pub const usual_double_limit = 13 * 60

// Each list is in the order of its lines.
pub data Plan {
  season: Season,
  // The fewest minutes that anyone should have between two working days.
  rest_limit: Size = usual_rest_limit,
  // The most minutes from the first start to the last end of a day with several shifts.
  double_limit: Size = usual_double_limit,
  shifts: List<Shift> = [],
  lifts: List<Lift> = [],
  people: List<Person> = [],
  duty_exceptions: List<DutyException> = [],
  need_exceptions: List<NeedException> = [],
}

// The plan before anything has been read. A season that has been read has at least one day.
pub const blank_plan = Plan { season: Season { first: 0, length: 0 } }

pub fn Plan.has_season(self) -> Bool { @season != blank_plan.season }

pub fn Plan.person_ids(self) -> List<PersonId> { List.filled_by(@people.size, id => PersonId(id)) }
