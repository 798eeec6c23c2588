import ../wording
import ./samples { mistakes_in, plan_of, rolling_resort }

test "an exception for people names them, a crew or everyone" {
  (line, people, duty) = each<(Str, List<Int>, Str)>(
    ("5 Jan: Anna leave", [0], "leave"),
    ("  Tue 5 Jan: Beat and jürg on leave  # indented by the editor", [1, 2], "leave"),
    ("every Tue: Valley off", [0, 1, 2], "off"),
    ("5.1.: all work night", [0, 1, 2], "night"),
  )
  resort = plan_of(rolling_resort([line]))
  [exception] = resort.duty_exceptions else panic("there's one exception")
  expect exception.days == Set.of([resort.season.first + 1]) and exception.people == people
  expect wording.duty(exception.change.duty) == duty and exception.change.line == 13
}

test "someone can be sent to one lift" {
  resort = plan_of(rolling_resort(["5 Jan: Anna works night on Piz Chair"]))
  expect resort.duty_exceptions[0].change.only_on == 1
}

test "“also” takes the same people and lifts as “works”" {
  who = each("Anna", "Anna and Jürg", "Jürg, Anna,", "Valley", "all")
  what = each("works night", "work late on Gondola")
  [plain] =
    plan_of(rolling_resort(["5 Jan: {who} {what}"])).duty_exceptions else panic("there's one")
  expect not plain.change.is_added
  expect plan_of(rolling_resort(["5 Jan: {who} Also {what}"])).duty_exceptions
    == [DutyException { ..plain, change: DutyChange { ..plain.change, is_added: true } }]
}

test "“also” without a shift is refused" {
  words = each("also off", "also leave", "also on leave", "also works")
  expect mistakes_in(rolling_resort(["8 Jan: Beat {words}"]))
    == ["13 [{words}] “also” can only add a shift. Write it like Anna also works night."]
}

test "a name that ends in “also” is still a name" {
  name = each("Also", "Beat Also")
  resort = plan_of(rolling_resort([
    "  {name}: all",
    "5 Jan: Anna and {name} work night",
    "6 Jan: {name} off",
    "7 Jan: {name} also works night",
  ]))
  expect resort.duty_exceptions.map(it => (it.people, it.change.is_added))
    == [([0, 3], false), ([3], false), ([3], true)]
}

test "an exception for lifts sets the shifts that it names, and closing sets them all" {
  resort = plan_of(rolling_resort(["5 Jan: Piz Chair needs 2 night", "6 Jan: all closed"]))
  expect resort.need_exceptions.map(it => it.lifts) == [[1], [0, 1]]
  needs = resort.need_exceptions.flat_map(it => it.needs)
  expect needs.map(it => "{it.count} {it.shift.name}")
    == ["2 night", "0 early", "0 late", "0 night"]
}

test "an exception that can't be meant is refused" {
  (line, expected) = each(
    ("5 Jan: Ana off", "[Ana] There's no person or crew called “Ana”. Did you mean “Anna”?"),
    ("5 Jan: Valley works late on Piz Chair", "[Piz Chair] Beat isn't qualified for Piz Chair."),
    (
      "5 Jan: Anna off sick",
      "[sick] Nothing comes after “off”. To give a reason, put a # before it.",
    ),
    ("5 Jan: Anna works", "[5 Jan] The name of a shift is missing."),
    ("5 Jan: closed", "[5 Jan] The name of a lift is missing."),
    ("every Fry: Anna off", "[Fry] Write weekdays like Fri, or Sat and Sun, or Mon to Fri."),
    (
      "every Mon Fri: Anna off",
      "[Mon Fri] Write weekdays like Fri, or Sat and Sun, or Mon to Fri.",
    ),
    ("5 Jan: leave", "[5 Jan] Say who this is about."),
    ("5 Feb: Anna also works late", "[5 Feb] “5 Feb” is outside the season."),
    ("5 Jan: also works late", "[5 Jan] Say who this is about."),
    (
      "5 Jan: Ana also works late",
      "[Ana] There's no person or crew called “Ana”. Did you mean “Anna”?",
    ),
    (
      "5 Jan: Valley also works late on Piz Chair",
      "[Piz Chair] Beat isn't qualified for Piz Chair.",
    ),
    ("5 Feb: Anna off", "[5 Feb] “5 Feb” is outside the season."),
  )
  expect mistakes_in(rolling_resort([line])) == ["13 {expected}"]
}

// Every line is read after every key, so each of these is something that the page really gets.
test "no half-typed or half-deleted line makes the reader panic" {
  lines = rolling_resort([
    "every Mon to Wed, Fri from 5 Jan to 2027-01-09: Anna, Jürg work night on Piz Chair",
    "Tue 5 to 6.1.2027 and until 8 Jan: Beat on leave",
    "6 Jan: Anna and Jürg also work late on Gondola",
    "from 9 Jan: all need 2 night, 0 early",
    "crew Summit: rolling, offset -1, anchor 1 Jan",
    "  Zoë: none, offset 2",
  ]).lines()
  for number, line in lines {
    for cut in 0..line.size {
      start = line.first_bytes(cut)
      for kept in [start, line[start.size..]] {
        var damaged = copy lines
        damaged[number] = kept
        expect mistakes_in(damaged.join("\n")).size <= lines.size
      }
    }
  }
}
