import test_tabs { css }
import ../pages { open_resort, replace_text }

with test_tabs

test "the totals add up each person's season, and lead to their schedule" {
  tab = open_resort(["5 Jan: Beat works night", "7 to 9 Jan: Anna leave"])
  tab.click("Totals")
  expect tab.texts(css(".totals tbody :is(td, th)"))
      .filter(it => it != "")
      .chunks(7)
      .map(row => row.join(" "))
    == ["Anna Valley 4 24h15 1 1 0", "Beat Valley 5 31h 1 0 1", "Jürg Valley 5 30h45 2 0 0"]
  tab.click("Beat")
  expect tab.value("Person") == "Beat"
}

test "a shift through the night when the clocks go forward is an hour shorter" {
  tab = open_resort([])
  replace_text(tab, """
    season: 27 Mar 2027 to 27 Mar 2027
    shift watch: 22:00-06:00
    pattern always: watch
    crew Guards: always
      Zoë: none
    """)
  tab.click("Schedules")
  expect tab.is_visible("Guards · 1 shift · 7h")
}
