import ../rules/fixtures { day_of }
import ../wording
import ./samples { mistakes_in, plan_of, rolling_resort }

test "the definitions are read into a plan" {
  resort = plan_of(rolling_resort([]))
  expect (resort.season.first, resort.season.length) == (day_of("2027-01-04"), 7)
  expect resort.rest_limit == 720
  expect resort.lifts[0].needs.map(need => "{need.count} {need.shift.name}")
    == ["1 early", "1 late"]
  expect resort.people.map(person => person.lifts) == [[0, 1], [0], [0, 1]]
  expect resort.people[0].pattern.days.map(wording.duty).join(" ")
    == "early early late late off off"
}

test "the anchor, the stagger and both offsets add up" {
  resort = plan_of(rolling_resort([
    "crew Summit: rolling, offset 10, stagger 3, anchor 1 Jan",
    "  Dario: none",
    "  Eva: Gondola, offset -1",
    "  Flurina: all",
  ]))
  expect resort.people.map(person => person.cycle_start - resort.season.first)
    == [0, 2, 4, 7, 9, 13]
}

test "a name can be used above its definition, in any case, and the rest is 11 hours unless it's given" {
  resort = plan_of("lift T-bar: DAY\nshift Day: 9:00-16:00\nseason: 1.1.2027 to 2.1.2027")
  expect resort.lifts[0].needs[0].shift.name == "Day" and resort.rest_limit == 660
}

test "the longest double is written like a rest, once, and is 13 hours unless it's given" {
  expect plan_of(rolling_resort([])).double_limit == 780
  line = each("longest double: 14h59", "  Longest  Double: 899 min")
  expect plan_of(rolling_resort([line])).double_limit == 899
  expect mistakes_in(rolling_resort([line, "longest double: 9h"]))
    == ["14 [longest double] The longest double is already given on line 13."]
}

test "someone can still be called Longest" {
  expect plan_of(rolling_resort(["  Longest: all"])).people[3].name == "Longest"
}

test "a mistake marks its words and says what to write" {
  (line, expected) = each(
    ("lift T-bar: 1 erly", "[erly] There's no shift called “erly”. Did you mean “early”?"),
    ("lift gondola: 1 early", "[gondola] “Gondola” is already named on line 7."),
    ("lift T-bar: early, 2 early", "[2 early] “early” is given twice."),
    ("lift T-bar: -1 early", "[-1] A count has to be from 0 to 999."),
    ("lift Up and Down: early", "[and] A name can't have “and” in it."),
    ("pattern idle: 0 off", "[0 off] List the pattern's days, like 2 early, 2 late, 2 off."),
    ("rest: 9h", "[rest] The rest is already given on line 2."),
    (
      "shift 2 late: 14:00-20:00",
      "[2 late] A shift's name can't start with a number, which would read as a count.",
    ),
    ("longest double: soon", "[soon] Write the longest double like 13h or 13h30."),
    ("longest double Anna: 14h", "[Anna] Write this line like longest double: 13h"),
    ("longest double", "[longest double] This line needs a colon, like longest double: 13h"),
    ("lift: 1 early", "[lift] Write a name before the colon."),
    ("crew Summit: rolling, offset 1, offset 2", "[offset 2] “offset” is given twice."),
    ("crew Summit:", "[crew Summit] The name of a pattern is missing."),
    (
      "crew Summit: rolling, stagger two",
      "[stagger two] Write one number of days, like stagger 2.",
    ),
    ("  Zoë: Funicular", "[Funicular] There's no lift called “Funicular”."),
    ("  Zoë:", "[Zoë] List the lifts that Zoë can run, or write all or none."),
    ("  Zoë", "[Zoë] This line needs a colon, like Anna: Gondola, Chair"),
  )
  expect mistakes_in(rolling_resort([line])) == ["13 {expected}"]
}

test "a mistake in a definition isn't repeated where its name is used" {
  (good, bad) =
    each(("07:00-", "07:-"), ("2 off", "2 of"), ("stagger 2", "stagger"), ("4 Jan", "4 Ja"))
  expect mistakes_in(rolling_resort([]).replace(good, bad)).size == 1
}

test "a rest that can't be read says how to write it" {
  expect mistakes_in(rolling_resort([]).replace("12h", "long"))
    == ["2 [long] Write the shortest rest like 11h or 11h30."]
}

test "a notation needs a season" {
  expect mistakes_in("") == ["1 [] Say when the season is, like season: 12 Dec 2026 to 11 Apr 2027"]
}

test "a shift that starts at 24:00 is refused, and isn't worked a day early" {
  expect mistakes_in(rolling_resort(["shift snow: 24:00-06:00", "5 Jan: Beat works snow"])) == [
    "13 [24:00-06:00] A shift belongs to the day that it starts on. Write 00:00, and put it on the next day.",
  ]
}
