import test_tabs { css, open_tab }
import ./document
import ./notation/samples { rolling_resort }
import ./pages { field, open_page, replace_text }

with test_tabs

test "the example resort shows its problems, including the rest that summer time cuts short" {
  set_time_limit(120s)
  tab = open_tab("/")
  expect tab.is_visible("The season has 7 gaps and 3 short rests")
  tab.click("Line 21: 1 short rest")
  expect tab.texts(css(".problem .date")) == ["Sun 28 Mar"]
  expect tab.texts(css(".problem p")) == ["Curdin has 10h30 rest"]
}

const readme_example = """
  season: 12 Dec 2026 to 11 Apr 2027
  rest: 11h
  longest double: 13h
  shift early: 07:00-13:30
  shift late: 12:00-18:00
  shift night: 18:00-00:30
  lift Chair: 1 early, 1 late
  pattern rolling: 2 early, 2 late, 2 off
  crew Valley: rolling, stagger 2
    Anna: Chair
    Beat: Chair
    Curdin: Chair
  24 to 27 Dec: Anna leave
  every Fri from 8 Jan to 12 Feb: Chair needs 1 night
  8 Jan: Beat works night
  15 Jan: Curdin also works night
  """

test "README.md's example has the problems that it lists, and its leave can be covered" {
  set_time_limit(120s)
  tab = open_page(readme_example)
  expect tab.is_visible("The season has 9 gaps, 1 short rest and 1 bad double")
  expect tab.count(css(".note")) == 4
  for note in ["13: 4 gaps", "14: 4 gaps", "15: 1 gap", "16: 1 short rest and 1 bad double"] {
    expect tab.is_visible("Line {note}")
  }

  tab.click("Line 13: 4 gaps")
  tab.click("Call in for all")
  expect tab.value(field()).lines()[16..] == [
    "24 Dec: Beat works early on Chair",
    "25 Dec: Beat works early on Chair",
    "26 Dec: Curdin works late on Chair",
    "27 Dec: Curdin works late on Chair",
  ]
  expect tab.is_visible("4 lines were added, and no gap is still open.")
}

test "leave into the summer is refused until it has its years" {
  set_time_limit(120s)
  tab = open_page("{document.example}1 Apr to 30 Sep: Anna leave")
  expect tab.texts(css(".problems p"))
    == ["These dates were read as 1 Apr 2027 to 30 Sep 2026. Write the years on both ends."]
  tab.click("Anna's schedule")
  for dates in ["1 Apr 2027 to 30 Sep 2027", "1 Apr to 1 Jun"] {
    replace_text(tab, "{document.example}{dates}: Anna leave")
    expect not tab.is_visible(css(".paused"))
    expect tab.texts(css(".square.duty-leave")) == List.filled_by(11, at => "{at + 1} leave")
  }
}

test "clicking and typing at random never breaks the page" {
  set_time_limit(120s)
  tab = open_page(rolling_resort(["5 Jan: Anna leave", "7 Jan: Beat works night"]))
  tab.run_random_steps(60)
  expect tab.count(css("h1")) == 1
}
