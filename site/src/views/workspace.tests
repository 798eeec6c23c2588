import test_tabs { BrowserTab, css }
import ../notation/samples { rolling_resort }
import ../pages { field, open_page }

with test_tabs

test "on a phone, links lead between the notation and the rota" {
  tab = open_page(rolling_resort(["5 Jan: Anna leave"]))
  tab.resize(390, 800)
  expect tab.is_visible(css(".season")) and not tab.is_visible(field())
  tab.click(css(".switch button", text: "Notation"))
  tab.click("Tue 5 Jan")
  expect tab.is_visible("Call in Beat") and not tab.overflows_horizontally(css("html"))
  tab.click(css(".cause button"))
  expect tab.is_focused(field()) and not tab.overflows_horizontally(css("html"))
}

type Glance = narrow_window | collapsed_pane | other_tabs | one_day | guide | paper

fn Glance.take_in(self, tab: BrowserTab) {
  match self {
    :narrow_window => for width in [999, 390, 1280] { tab.resize(width, 800) }
    :collapsed_pane => for _ in 0..2 { tab.press_in(css("[role=separator]"), "enter") }
    :other_tabs => for name in ["Schedules", "Totals", "Season"] { tab.click(name) }
    :one_day => for name in ["Tuesday 5 January", "Close the day"] { tab.click(name) }
    :guide => for name in ["Guide", "Close the guide"] { tab.click(name) }
    :paper => for is_printing in [true, false] { tab.set_printing(is_printing) }
  }
}

test "no way of looking at the rota loses the field's undo history" {
  set_time_limit(120s)
  tab = open_page(rolling_resort(["5 Jan: Anna leave"]))
  for glance in Glance.all {
    tab.press_in(field(), "ctrl+a")
    tab.press("backspace")
    glance.take_in(tab)
    tab.press_in(field(), "ctrl+z")
    expect (glance, tab.value(field())) == (glance, rolling_resort(["5 Jan: Anna leave"]))
  }
}

test "a deleted notation can still be brought back after the window is narrowed" {
  tab = open_page(rolling_resort(["5 Jan: Anna leave"]))
  tab.press("ctrl+a")
  tab.press("backspace")
  tab.resize(900, 800)
  tab.click(css(".switch button", text: "Notation"))
  tab.press_in(field(), "ctrl+z")
  expect tab.value(field()) == rolling_resort(["5 Jan: Anna leave"])
}

test "a narrow window has no divider, and shows the notation even if its pane was collapsed" {
  tab = open_page(rolling_resort([]))
  tab.press_in(css("[role=separator]"), "enter")
  expect tab.is_visible(css("[role=separator]")) and not tab.is_visible(css(".switch"))
  tab.resize(390, 800)
  tab.click(css(".switch button", text: "Notation"))
  expect tab.bounding_box(css(".editor")).width == 390.0
  expect not tab.is_visible(css("[role=separator]")) and not tab.is_visible(css(".season"))
}

test "a link to a line opens the notation's pane, if that was collapsed" {
  tab = open_page(rolling_resort(["5 Jan: Anna leave"]))
  tab.press_in(css("[role=separator]"), "enter")
  tab.click("Tuesday 5 January")
  tab.click(css(".cause button"))
  expect tab.is_visible(field()) and tab.is_focused(field())
}

type Layout = side_by_side | collapsed | narrow

test "each of the preview's links puts the caret on its line, in every layout" {
  set_time_limit(120s)
  tab = open_page(rolling_resort(["5 Jan: Anna leave # ", "6 Jan: Anna off"]))
  layout = each(Layout.side_by_side, Layout.collapsed, Layout.narrow)
  if layout == :narrow { tab.resize(390, 800) }
  for (link, key) in [(".cause", "a"), (".quoted", "b")] {
    if layout == :narrow { tab.click("Rota") }
    if layout == :collapsed { tab.press_in(css("[role=separator]"), "enter") }
    tab.click("Tuesday 5 January")
    tab.click(css("{link} button"))
    tab.press(key)
  }

  expect tab.value(field()).lines()[12] == "5 Jan: Anna leave # ab"
}
