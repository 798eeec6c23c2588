import test_tabs { css, open_tab }
import ./document
import ./pages { open_resort, replace_text }

with test_tabs

test "the example resort shows its problems, including the rest that summer time cuts short" {
  set_time_limit(120s)
  tab = open_tab("/")
  expect tab.is_visible("The season has 7 gaps and 3 short rests")
  tab.click("Line 21: 1 short rest")
  expect tab.texts(css(".problem .date")) == ["Sun 28 Mar"]
  expect tab.texts(css(".problem p")) == ["Curdin has 10h30 rest"]
}

test "leave into the summer is refused until it has its years" {
  set_time_limit(120s)
  tab = open_tab("/")
  replace_text(tab, "{document.example}1 Apr to 30 Sep: Anna leave")
  expect tab.texts(css(".problems p"))
    == ["These dates were read as 1 Apr 2027 to 30 Sep 2026. Write the years on both ends."]
  tab.click("Anna's schedule")
  for dates in ["1 Apr 2027 to 30 Sep 2027", "1 Apr to 1 Jun"] {
    replace_text(tab, "{document.example}{dates}: Anna leave")
    expect not tab.is_visible(css(".paused"))
    expect tab.texts(css(".square.duty-leave")) == List.filled_by(11, at => "{at + 1} leave")
  }
}

test "clicking and typing at random never breaks the page" {
  set_time_limit(120s)
  tab = open_resort(["5 Jan: Anna leave", "7 Jan: Beat works night"])
  tab.run_random_steps(60)
  expect tab.count(css("h1")) == 1
}
