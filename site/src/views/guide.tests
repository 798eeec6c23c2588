import test_tabs { css, open_tab }
import ../notation/samples { mistakes_in }

test "every example in the guide can be read" {
  expect mistakes_in(topics.flat_map(topic => topic.example).join("\n")) == []
}

test "the guide opens and closes" with test_tabs {
  tab = open_tab("/")
  tab.click("Guide")
  expect tab.count(css(".guide pre")) == 6
  expect tab.has_text(css(".guide"), "Beat also works night")
  expect tab.has_text(css(".guide"), "longest double: 13h30")
  expect tab.has_text(css(".guide"), "Without a rest line, the limit is 11h.")
  expect tab.has_text(css(".guide"), "Without a longest double line, the limit is 13h.")
  tab.click("Close the guide")
  expect tab.count(css(".guide pre")) == 0
}
