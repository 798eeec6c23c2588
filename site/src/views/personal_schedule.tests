import test_tabs { css }
import ../notation/samples { early_late_trio, rolling_resort }
import ../pages { field, open_page, replace_text }

with test_tabs

test "a schedule has each day's shift, hours and lift, and its short rests" {
  tab = open_page(rolling_resort(["5 Jan: Beat works night", "9 Jan: Beat leave"]))
  tab.click("Beat's schedule")
  expect tab.texts(css(".square")) == [
    "4",
    "5 night 18:00–00:30 spare",
    "6 early 07:00–13:00 Gondola 6h30 rest",
    "7 early 07:00–13:00 Gondola",
    "8 late 12:00–18:15 Gondola",
    "9 leave",
    "10",
  ]
  expect tab.is_visible("Valley · 4 shifts · 24h45")
}

test "a month starts under the right weekday" {
  tab = open_page(rolling_resort([]).replace("4 Jan", "6 Jan"))
  tab.click("Schedules")
  expect tab.bounding_boxes(css(".square"))[0].x == tab.bounding_box(css("small", text: "Wed")).x
}

test "a schedule stays with its person when a day is opened or others are removed" {
  tab = open_page(rolling_resort(["4 Jan: Anna leave"]))
  tab.click("Schedules")
  tab.type("Person", "Jürg")
  tab.click("Mon 4 Jan")
  expect tab.value("Person") == "Jürg"
  replace_text(tab, rolling_resort([]).replace("  Anna:", "  # Anna:"))
  expect tab.value("Person") == "Jürg"
  replace_text(tab, "season: 4 Jan 2027 to 5 Jan 2027")
  expect tab.is_visible("Nobody is in a crew yet.")
}

test "a schedule can be downloaded for a calendar, and prints by itself" {
  tab = open_page(rolling_resort([]))
  tab.click("Beat's schedule")
  tab.click("Calendar file")
  [file] = tab.downloads() else panic("there's one file")
  expect file.name == "Beat.ics" and file.text().lines().count(it => it == "BEGIN:VEVENT") == 4
  expect tab.is_visible(field())
  tab.set_printing(true)
  expect tab.count(css(".square")) == 7 and not tab.is_visible(field())
}

test "a schedule has each shift of a double with its own lift, on a phone and on paper too" {
  tab = open_page(early_late_trio([
    "6 Jan: Beat also works early",
    "8 Jan: Gondola needs 1 night",
    "8 Jan: Beat also works night",
  ]))
  tab.click("Beat's schedule")
  doubles: List<Text> = [
    "6 early 07:00–13:00 spare late 12:00–18:00 not counted double overlaps by 1h",
    "8 late 12:00–18:00 Chair night 18:00–22:00 Gondola",
  ]
  expect tab.texts(css(".square.changed")) == doubles
  tab.resize(390, 800)
  expect tab.texts(css(".square.changed")) == doubles
  expect not tab.overflows_horizontally(css(".calendar"))
  tab.set_printing(true)
  expect tab.texts(css(".square.changed")) == doubles
}
