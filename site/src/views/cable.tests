import test_tabs { css }
import ../notation/samples { early_late_trio, rolling_resort }
import ../pages { open_page }

test "a cabin hangs from each day with a problem, and opens that day" with test_tabs {
  tab = open_page(rolling_resort(["5 Jan: Beat works night", "4 Jan, 6 Jan: Anna leave"]))
  expect tab.count(css(".cabin.gaps")) == 2 and tab.count(css(".cabin.rests")) == 1
  expect tab.is_visible("Mon 4 Jan: 1 gap") and tab.is_visible("Tue 5 Jan: no problems")
  tab.click("Wed 6 Jan: 1 gap and 1 short rest")
  expect tab.texts(css(".day h2")) == ["Wednesday 6 January"]
}

test "a cabin hangs from a day with a bad double, and not from one with a good one" with test_tabs {
  tab = open_page(early_late_trio([
    "10 Jan: Anna also works night",
    "8 Jan: Beat also works night",
  ]))
  expect tab.count(css(".cabin")) == 1 and tab.count(css(".cabin.doubles")) == 1
  expect tab.is_visible("Sun 10 Jan: 1 bad double")
}
