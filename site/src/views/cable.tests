import test_tabs { css }
import ../pages { open_resort }

test "a cabin hangs from each day with a problem, and opens that day" with test_tabs {
  tab = open_resort(["5 Jan: Beat works night", "4 Jan, 6 Jan: Anna leave"])
  expect tab.count(css(".cabin.gaps")) == 2 and tab.count(css(".cabin.rests")) == 1
  expect tab.is_visible("Mon 4 Jan: 1 gap") and tab.is_visible("Tue 5 Jan: no problems")
  tab.click("Wed 6 Jan: 1 gap and 1 short rest")
  expect tab.texts(css(".day h2")) == ["Wednesday 6 January"]
}
