import test_tabs { css }
import ../notation/samples { rolling_resort }
import ../pages { field, open_page }

with test_tabs

test "on a phone, links lead between the notation and the rota" {
  tab = open_page(rolling_resort(["5 Jan: Anna leave"]))
  tab.resize(390, 800)
  expect tab.is_visible(css(".season")) and not tab.is_visible(field())
  tab.click(css(".switch button", text: "Notation"))
  tab.click("Tue 5 Jan")
  expect tab.is_visible("Call in Beat") and not tab.overflows_horizontally(css("html"))
  tab.click(css(".cause button"))
  expect tab.is_focused(field()) and not tab.overflows_horizontally(css("html"))
}

test "a narrow window has no divider, and shows the notation even if its pane was collapsed" {
  tab = open_page(rolling_resort([]))
  tab.press_in(css("[role=separator]"), "enter")
  expect tab.is_visible(css("[role=separator]")) and not tab.is_visible(css(".switch"))
  tab.resize(390, 800)
  tab.click(css(".switch button", text: "Notation"))
  expect tab.bounding_box(css(".editor")).width == 390.0
  expect not tab.is_visible(css("[role=separator]")) and not tab.is_visible(css(".season"))
}

test "a link to a line opens the notation's pane, if that was collapsed" {
  tab = open_page(rolling_resort(["5 Jan: Anna leave"]))
  tab.press_in(css("[role=separator]"), "enter")
  tab.click("Tuesday 5 January")
  tab.click(css(".cause button"))
  expect tab.is_visible(field()) and tab.is_focused(field())
}

type Layout = side_by_side | collapsed | narrow

test "each of the preview's links puts the caret on its line, in every layout" {
  set_time_limit(120s)
  tab = open_page(rolling_resort(["5 Jan: Anna leave # ", "6 Jan: Anna off"]))
  layout = each(Layout.side_by_side, Layout.collapsed, Layout.narrow)
  if layout == :narrow { tab.resize(390, 800) }
  for (link, key) in [(".cause", "a"), (".quoted", "b")] {
    if layout == :narrow { tab.click("Rota") }
    if layout == :collapsed { tab.press_in(css("[role=separator]"), "enter") }
    tab.click("Tuesday 5 January")
    tab.click(css("{link} button"))
    tab.press(key)
  }

  expect tab.value(field()).lines()[12] == "5 Jan: Anna leave # ab"
}
