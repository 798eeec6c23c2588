// A plan in the making, with the lines that define its shifts, patterns, lifts and crews.
//
// Each definition is entered with a placeholder before its body is read. So a mistake in the body
// is reported once, and not again on every line that uses the name. A draft that has a mistake is
// never unrolled.
import ../rules/calendar { Day }
import ../rules/plan {
  Duty, Lift, LiftId, Need, Pattern, Person, PersonId, Plan, Shift, blank_plan,
}
import ./dates { read_date }
import ./names { Names }
import ./times { read_hours }
import ./words { Word, key_of, split_items, unreadable }

// No count of days or people is anywhere near this, so a larger number is a slip of the hand.
const largest_number = 999

// `next_start` is the cycle start of the next person to be listed.
data Crew { name: Text, group: Int, pattern: Pattern, stagger: Int = 0, next_start: Day }

pub data Draft {
  plan: Plan = blank_plan,
  patterns: List<Pattern> = [],
  // Whom each name in `people_names` stands for: one person, or all of a crew.
  groups: List<List<PersonId>> = [],
  crew: Crew? = none,
  shift_names: Names = Names("shift"),
  pattern_names: Names = Names("pattern"),
  lift_names: Names = Names("lift"),
  people_names: Names = Names("person or crew"),
}

// Reads "shift early: 07:30-13:00".
pub fn Draft.add_shift(edit self, line: Int, head: [Word], body: [Word]) {
  (id, name) = (@plan.shifts.size, @shift_names.define(head, line))
  @plan.shifts.push(Shift { id, name, start: 0, length: 1 })
  if head[0].key.to_int() is not none {
    fail unreadable(head, "A shift's name can't start with a number, which would read as a count.")
  }

  (start, length) = read_hours(body)
  @plan.shifts[id] = Shift { id, name, start, length }
}

// Reads "pattern rolling: 2 early, 2 late, 2 off".
pub fn Draft.add_pattern(edit self, line: Int, head: [Word], body: [Word]) {
  name = @pattern_names.define(head, line)
  @patterns.push(Pattern { line, name, days: [:off] })
  var days = List<Duty>()
  for item in split_items(body) {
    (count, rest) = read_counted(item)
    duty: Duty = if key_of(rest) == "off" { :off } else { :work(@find_shift(rest)) }
    days.grow_by(count, duty)
  }

  if days.is_empty() {
    fail unreadable(body, "List the pattern's days, like 2 early, 2 late, 2 off.")
  }

  @patterns[@patterns.size - 1] = Pattern { line, name, days }
}

// Reads "lift Gondola: 2 early, 2 late".
pub fn Draft.add_lift(edit self, line: Int, head: [Word], body: [Word]) {
  name = @lift_names.define(head, line)
  @plan.lifts.push(Lift { line, name, needs: [] })
  if key_of(body) != "none" { @plan.lifts[@plan.lifts.size - 1].needs = @read_needs(body) }
}

// Reads "crew Valley: rolling, stagger 2, offset 1, anchor 14 Dec".
pub fn Draft.add_crew(edit self, line: Int, head: [Word], body: [Word]) {
  @crew = none
  name = @people_names.define(head, line)
  @groups.push([])
  items = split_items(body)
  pattern = @patterns[@pattern_names.find(items.first() else [])]
  var anchor = @plan.season.first, offset = 0, stagger = 0, given = Set<Text>()
  for item in items[1..] {
    if not given.add(item[0].key) { fail unreadable(item, "“{item[0].text}” is given twice.") }
    match item[0].key {
      "stagger" => stagger = read_day_count(item)
      "offset" => offset = read_day_count(item)
      "anchor" => if @plan.has_season() { anchor = read_date(item[1..], @plan.season) }
      else => fail unreadable(
        item,
        "After its pattern, a crew can have a stagger, an offset or an anchor.",
      )
    }
  }

  @crew = Crew { name, group: @groups.size - 1, pattern, stagger, next_start: anchor + offset }
}

// Reads "Anna: Gondola, Chair, offset 1", under a crew.
pub fn Draft.add_person(edit self, line: Int, head: [Word], body: [Word]) {
  (id, name) = (@plan.people.size, @people_names.define(head, line))
  @groups.push([])
  (lift_words, offset) = match words.find_key(body, ["offset"]) {
    some(at) => (body[..at], read_day_count(body[at..]))
    none => (body, 0)
  }

  if lift_words.is_empty() {
    fail unreadable([], "List the lifts that {name} can run, or write all or none.")
  }

  lifts: List<LiftId> = if key_of(lift_words) is "none" | "none ," {
    []
  } else {
    @find_lifts(lift_words)
  }

  if edit @crew is some(crew) {
    cycle_start = crew.next_start + offset
    @plan.people.push(Person {
      line,
      name,
      crew: crew.name,
      pattern: crew.pattern,
      cycle_start,
      lifts,
    })

    @groups[@groups.size - 1].push(id)
    @groups[crew.group].push(id)
    crew.next_start += crew.stagger
  }
}

pub fn Draft.find_shift(self, name: [Word]) -> Shift { @plan.shifts[@shift_names.find(name)] }

pub fn Draft.find_lifts(self, list: [Word]) -> List<LiftId> {
  match split_items(list) {
    [] => fail unreadable(list, "The name of a lift is missing.")
    [only] if key_of(only) == "all" => List.filled_by(@plan.lifts.size, id => LiftId(id))
    items => items.map(item => @lift_names.find(item))
  }
}

pub fn Draft.read_needs(self, list: [Word]) -> List<Need> {
  var needs = List<Need>()
  for item in split_items(list) {
    (count, name) = read_counted(item)
    shift = @find_shift(name)
    if needs.any(need => need.shift == shift) {
      fail unreadable(item, "“{shift.name}” is given twice.")
    }

    needs.push(Need { shift, count })
  }

  if needs.is_empty() {
    fail unreadable(list, "List the people that it needs, like 2 early, 1 late.")
  }

  needs
}

// Takes the count off "2 early". Without one, it's 1.
fn read_counted(item: [Word]) -> (Size, [Word]) {
  count = item[0].key.to_int() else return (1, item)
  if not 0 <= count <= largest_number {
    fail unreadable(item[..1], "A count has to be from 0 to {largest_number}.")
  }

  (count, item[1..])
}

// Reads the number in "offset 2" or "stagger -1".
fn read_day_count(item: [Word]) -> Int {
  if item is [_, word]
      and word.key.to_int() is some(days)
      and -largest_number <= days <= largest_number {
    return days
  }

  fail unreadable(item, "Write one number of days, like {item[0].key} 2.")
}
