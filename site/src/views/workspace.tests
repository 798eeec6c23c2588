import test_tabs { css }
import ../notation/samples { with_lines }
import ../pages { field, open_resort }

with test_tabs

test "on a phone, links lead between the notation and the rota" {
  tab = open_resort(["5 Jan: Anna leave"])
  tab.resize(390, 800)
  expect tab.is_visible(css(".season")) and not tab.is_visible(field())
  tab.click(css(".switch button", text: "Notation"))
  tab.click("Tue 5 Jan")
  expect tab.is_visible("Call in Beat") and not tab.overflows_horizontally(css("html"))
  tab.click(css(".cause button"))
  expect tab.is_focused(field()) and not tab.overflows_horizontally(css("html"))
}

test "a deleted notation can still be brought back after the window is narrowed" {
  tab = open_resort(["5 Jan: Anna leave"])
  tab.press("ctrl+a")
  tab.press("backspace")
  tab.resize(900, 800)
  tab.click(css(".switch button", text: "Notation"))
  tab.press_in(field(), "ctrl+z")
  expect tab.value(field()) == with_lines(["5 Jan: Anna leave"])
}
