import test_tabs { css, open_tab }
import ../notation/samples { rolling_resort }
import ../pages { field, open_page }

with test_tabs

test "the notation and the spreadsheet can be downloaded" {
  tab = open_page(rolling_resort(["5 Jan: Anna leave"]))
  for item in ["The notation", "The rota as a spreadsheet"] {
    tab.click("Download")
    tab.click(item)
  }

  [notation, sheet] = tab.downloads() else panic("there are two files")
  expect notation.text() == rolling_resort(["5 Jan: Anna leave"])
  expect sheet.name == "rota.csv" and sheet.text().lines().size == 22
}

test "a rota that's behind its notation can't be handed out" {
  tab = open_page(rolling_resort(["5 Jan: Anna leave"]))
  tab.press("x")
  tab.click("Schedules")
  expect tab.is_disabled("Calendar file") and tab.is_disabled("Print")
  tab.click("Download")
  expect tab.is_disabled("The rota as a spreadsheet") and tab.is_enabled("The notation")
}

test "a file from Windows opens, and one that isn't text doesn't" {
  tab = open_tab("/")
  winter = rolling_resort([]).trim_end()
  tab.add_file("winter.txt", "text/plain", "\u{feff}{winter.replace("\n", "\r\n")}".bytes)
  tab.add_file("photo.txt", "text/plain", [0xff, 0xd8, 0xff])
  tab.type(css("input[type=file]"), "winter.txt")
  expect tab.value(field()) == winter and tab.is_visible("The season has no problems")
  tab.type(css("input[type=file]"), "photo.txt")
  expect tab.is_visible("That file isn't UTF-8 text, so it wasn't opened.")
  expect tab.value(field()) == winter
}

test "starting afresh asks before it replaces someone's work" {
  tab = open_page(rolling_resort([]))
  for answer in ["Cancel", "Replace"] {
    expect tab.value(field()) == rolling_resort([])
    tab.click("New")
    tab.click("A small rota to build on")
    tab.click(answer)
  }

  expect tab.value(field()) == starter and tab.is_visible("The season has no problems")
}
