import test_tabs { css }
import ../pages { field, open_resort }

test "on a phone, links lead between the notation and the rota" with test_tabs {
  tab = open_resort(["5 Jan: Anna leave"])
  tab.resize(390, 800)
  expect tab.is_visible(css(".season")) and not tab.is_visible(field())
  tab.click(css(".switch button", text: "Notation"))
  tab.click("Tue 5 Jan")
  expect tab.is_visible("Call in Beat") and not tab.overflows_horizontally(css("html"))
  tab.click(css(".cause button"))
  expect tab.is_focused(field()) and not tab.overflows_horizontally(css("html"))
}
