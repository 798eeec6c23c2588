import test_tabs { css, open_tab }
import ./pages { open_resort }

with test_tabs

test "the example resort shows its problems, including the rest that summer time cuts short" {
  set_time_limit(120s)
  tab = open_tab("/")
  expect tab.is_visible("The season has 7 gaps and 3 short rests")
  tab.click("Line 21: 1 short rest")
  expect tab.texts(css(".problem .date")) == ["Sun 28 Mar"]
  expect tab.texts(css(".problem p")) == ["Curdin has 10h30 rest"]
}

test "clicking and typing at random never breaks the page" {
  set_time_limit(120s)
  tab = open_resort(["5 Jan: Anna leave", "7 Jan: Beat works night"])
  tab.run_random_steps(60)
  expect tab.count(css("h1")) == 1
}
