import test_tabs { css, role }
import ../notation/samples { early_late_trio, rolling_resort, two_earlies_resort }
import ../pages { field, grid_rows, open_page, replace_text }

with test_tabs

test "calling someone in writes a line that closes the gap, and Undo takes it back" {
  tab = open_page(rolling_resort(["5 Jan: Anna leave"]))
  tab.click("Tuesday 5 January")
  tab.click("Call in Beat")
  expect tab.value(field())
    == rolling_resort(["5 Jan: Anna leave", "5 Jan: Beat works early on Gondola\n"])
  expect tab.is_visible("The season has no problems")
  tab.click("Undo")
  expect tab.value(field()) == rolling_resort(["5 Jan: Anna leave"])
  expect tab.is_visible("The season has 1 gap")
}

test "a stand-in goes to the lift that they were called in for, even if an earlier one is short" {
  tab = open_page(rolling_resort(["6 Jan: Beat leave", "6 Jan: Piz Chair needs early"]))
  tab.click("Wednesday 6 January")
  tab.click(css(".lifts li:last-child button", text: "Call in Jürg"))
  expect tab.texts(css(".cover"))
    == ["Gondola early 0/1", "Gondola late 1/1 Anna", "Piz Chair early 1/1 Jürg"]
}

test "after a call-in, the margin, the list and the day all keep the other gap on its own line" {
  tab = open_page(two_earlies_resort([
    "8 Jan: Gondola needs 1 night",
    "8 Jan: Chair needs 1 night",
  ]))
  tab.click("Friday 8 January")
  tab.click(css(".lifts li:last-child button", text: "Call in Curdin"))
  expect tab.value(field()).lines()[16] == "8 Jan: Curdin works night on Chair"
  expect tab.texts(css(".note")) == ["1 gap"] and tab.is_visible("Line 15: 1 gap")
  expect tab.texts(css(".problem > *")) == ["Fri 8 Jan", "Gondola night has 0 of 1", "line 15"]
  expect tab.texts(css(".cause")) == ["Caused by line 15"]
}

test "Undo never takes back what was typed afterward" {
  tab = open_page(rolling_resort(["5 Jan: Anna leave"]))
  tab.click("Tuesday 5 January")
  tab.click("Call in Beat")
  expect tab.is_visible("Undo")
  tab.press_in(field(), "#")
  expect not tab.is_visible("Undo")
}

test "a duty can be changed twice from its menu, and the change is saved" {
  tab = open_page(rolling_resort([]))
  tab.click("Tuesday 5 January")
  tab.click("Change Jürg's late")
  tab.click(role(:menuitem, "night"))
  tab.click("Change Jürg's night")
  tab.click(role(:menuitem, "off"))
  tab.reload()
  expect grid_rows(tab, "duties")[2] == "Jürg L · · · E E L"
}

test "Escape closes a duty's menu and leaves the day open" {
  tab = open_page(rolling_resort([]))
  tab.click("Tuesday 5 January")
  tab.click("Change Jürg's late")
  tab.press("escape")
  expect tab.count(role(:menuitem)) == 0 and tab.is_focused("Change Jürg's late")
}

test "a day can't be changed while the notation has a mistake" {
  tab = open_page(rolling_resort(["5 Jan: Anna leave"]))
  tab.click("Tuesday 5 January")
  expect tab.is_visible("Change Jürg's late") and tab.is_visible("Add a shift for Jürg")
  tab.press_in(field(), "x")
  expect tab.is_disabled("Call in Beat") and not tab.is_visible("Change Jürg's late")
  expect not tab.is_visible("Add a shift for Jürg")
}

test "changing a double's duty replaces the whole day, even with one of its own shifts" {
  tab = open_page(early_late_trio(["8 Jan: Beat also works night"]))
  tab.click("Friday 8 January")
  tab.click("Change Beat's double")
  tab.click(role(:menuitem, "late"))
  expect tab.value(field()).lines()[16] == "8 Jan: Beat works late"
  expect grid_rows(tab, "duties")[1] == "Beat L L L L L L L"
}

test "those who could work a double are offered last, and get an “also” line" {
  tab = open_page(early_late_trio(["8 Jan: Gondola needs 1 night"]))
  tab.click("Friday 8 January")
  expect tab.texts(css(".stand-ins button")) == ["Call in Curdin", "Call in Beat (double)"]
  tab.click("Call in Beat (double)")
  expect tab.value(field()).lines()[16] == "8 Jan: Beat also works night on Gondola"
  expect tab.is_visible("The season has no problems")
  expect tab.texts(css(".person .shift")) == ["late 12:00–18:00 Chair", "night 18:00–22:00 Gondola"]
}

test "the day says that nobody can be called in, only if nobody can work a double either" {
  nobody = "Nobody who is qualified and rested has an ordinary day off, or room for a double."
  tab = open_page(early_late_trio([
    "8 Jan: Gondola needs 1 night",
    "8 Jan: Curdin off",
    "longest double: 10h",
  ]))
  tab.click("Friday 8 January")
  expect tab.texts(css(".stand-ins")) == ["Call in Beat (double)"]
  replace_text(tab, tab.value(field()).replace("10h", "9h59"))
  expect tab.texts(css(".stand-ins")) == [nobody]
}

test "anyone who's working can be given a shift that they don't have, until none is left" {
  tab = open_page(early_late_trio([]))
  tab.click("Friday 8 January")
  expect tab.is_visible("Add a shift for Anna") and not tab.is_visible("Add a shift for Curdin")
  tab.click("Add a shift for Beat")
  expect tab.texts(role(:menuitem)) == ["early", "night"]
  tab.click(role(:menuitem, "night"))
  tab.click("Add a shift for Beat")
  tab.click(role(:menuitem, "early"))
  expect tab.value(field()).lines()[15..]
    == ["8 Jan: Beat also works night", "8 Jan: Beat also works early"]
  expect tab.texts(css(".shift .name")) == ["early", "late", "night"]
  expect not tab.is_visible("Add a shift for Beat")
}
