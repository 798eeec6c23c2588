import test_tabs { BrowserTab, css }
import ../notation/samples { early_late_resort, early_late_trio, rolling_resort }
import ../pages { open_page }

with test_tabs

fn rows_in(tab: BrowserTab) -> List<Text> {
  tab.texts(css(".totals tbody :is(td, th)"))
    .filter(it => it != "")
    .chunks(8)
    .map(row => row.join(" "))
}

test "the totals add up each person's season, and lead to their schedule" {
  tab = open_page(rolling_resort(["5 Jan: Beat works night", "7 to 9 Jan: Anna leave"]))
  tab.click("Totals")
  expect rows_in(tab)
    == ["Anna Valley 4 0 24h15 1 1 0", "Beat Valley 5 0 31h 1 0 1", "Jürg Valley 5 0 30h45 2 0 0"]
  tab.click("Beat")
  expect tab.value("Person") == "Beat"
}

test "a shift through the night when the clocks go forward is an hour shorter" {
  tab = open_page("""
    season: 27 Mar 2027 to 27 Mar 2027
    shift watch: 22:00-06:00
    pattern always: watch
    crew Guards: always
      Zoë: none
    """)
  tab.click("Schedules")
  expect tab.is_visible("Guards · 1 shift · 7h")
}

test "the totals count doubles, and say how many of them are bad" {
  tab = open_page(early_late_trio(["8 Jan: Anna and Beat also work night"]))
  tab.click("Totals")
  expect rows_in(tab)
    == ["Anna First 8 1 (1 bad) 46h 2 0 1", "Beat Second 8 1 46h 2 0 0", "Curdin Pool 0 0 0h 0 0 0"]
  tab.click("Beat")
  expect tab.is_visible("Second · 8 shifts · 46h · 1 double")
}

test "a click on Hours sorts by their length, and a second click reverses that" {
  tab = open_page(early_late_resort([
    "4 Jan: Curdin works night",
    "8 Jan: Beat also works night",
    "4 to 5 Jan: Daniela works late",
  ]))
  rising: List<Text> = [
    "Curdin Pool 1 0 4h 0 0 0",
    "Daniela Pool 2 0 12h 0 0 0",
    "Anna First 7 0 42h 2 0 0",
    "Beat Second 8 1 46h 2 0 0",
  ]
  tab.click("Totals")
  tab.click("Hours")
  expect rows_in(tab) == rising
  tab.click("Hours")
  expect rows_in(tab) == rising.reversed()
}

test "on a phone, each figure leaves room for its label" {
  tab = open_page(early_late_trio(["8 Jan: Anna also works night"]))
  tab.resize(390, 800)
  tab.click("Totals")
  expect tab.bounding_box(css(".totals .bad-double-text")).x
    > tab.bounding_box(css(".totals .short-rest-text")).x
}
