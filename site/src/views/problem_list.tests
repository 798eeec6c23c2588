import test_tabs { BrowserTab, css, open_tab }
import ../notation/samples { early_late_resort }
import ../pages { field, open_page, replace_text }

with test_tabs

const button = "Call in for all"
const nobody = "Nobody who is qualified and rested has an ordinary day off, or room for a double."

fn list_line(tab: BrowserTab, line: Int) { tab.click(css(".note[aria-label^='Line {line}:']")) }

// Returns the lines that were added after the old text.
fn press_for(tab: BrowserTab, line: Int) -> List<Text> {
  before = tab.value(field())
  list_line(tab, line)
  tab.click(button)
  after = tab.value(field())
  expect after.starts_with(before)
  after.lines()[before.lines().size..].map(added => Text(added))
}

test "one press covers a leave, and one Undo takes it all back" {
  tab = open_page(early_late_resort(["5 to 7 Jan: Anna leave"]))
  expect press_for(tab, 17) == [
    "5 Jan: Curdin works early on Gondola",
    "6 Jan: Curdin works early on Gondola",
    "7 Jan: Curdin works early on Gondola",
  ]
  expect tab.is_visible("3 lines were added, and no gap is still open.")
  expect tab.is_visible("The season has no problems") and tab.count("Undo") == 1
  tab.click("Undo")
  expect tab.value(field()) == early_late_resort(["5 to 7 Jan: Anna leave"])
  expect tab.is_visible("The season has 3 gaps")
}

test "whoever had the fewest hours before the press gets all the calls" {
  tab = open_page(early_late_resort(["5 to 7 Jan: Anna leave", "10 Jan: Curdin works late"]))
  expect press_for(tab, 17) == [
    "5 Jan: Daniela works early on Gondola",
    "6 Jan: Daniela works early on Gondola",
    "7 Jan: Daniela works early on Gondola",
  ]
}

test "a gap that nobody can fill stays, and then the button is disabled and says why" {
  tab = open_page(early_late_resort([
    "5 to 7 Jan: Anna leave",
    "6 Jan: Curdin off",
    "7 Jan: Curdin and Daniela leave",
  ]))
  list_line(tab, 17)
  expect not tab.is_disabled(button) and not tab.is_visible(nobody)
  expect press_for(tab, 17)
    == ["5 Jan: Curdin works early on Gondola", "6 Jan: Daniela works early on Gondola"]
  expect tab.is_visible("2 lines were added, and 1 gap is still open.")
  list_line(tab, 17)
  expect tab.texts(css(".problem .date")) == ["Thu 7 Jan"]
  expect tab.is_disabled(button) and tab.texts(css(".call-in p")) == [nobody]
}

test "a gap gets all that there are, with the doubles last" {
  tab = open_page(early_late_resort(["8 Jan: Gondola needs 4 night"]))
  expect press_for(tab, 17) == [
    "8 Jan: Curdin works night on Gondola",
    "8 Jan: Daniela works night on Gondola",
    "8 Jan: Beat also works night on Gondola",
  ]
  expect tab.is_visible("3 lines were added, and 1 gap is still open.")
  expect tab.texts(css(".problem p")) == ["Gondola night has 3 of 4"]
}

test "doubles go by their hours, though the clicked day offers them as they're listed" {
  tab = open_page(early_late_resort([
    "8 Jan: Gondola needs 1 night",
    "8 Jan: Curdin off",
    "8 Jan: Daniela works late",
  ]))
  tab.click("Friday 8 January")
  expect tab.texts(css(".stand-ins button"))
    == ["Call in Beat (double)", "Call in Daniela (double)"]
  expect press_for(tab, 17) == ["8 Jan: Daniela also works night on Gondola"]
}

test "it doesn't look ahead, even where another choice would close both gaps" {
  tab = open_page(
    early_late_resort(["5 Jan: Anna and Beat leave"]).replace("Daniela: all", "Daniela: Gondola")
  )
  expect press_for(tab, 17) == ["5 Jan: Curdin works early on Gondola"]
  expect tab.is_visible("1 line was added, and 1 gap is still open.")
}

test "another line's gap gets nobody, and isn't counted as still open" {
  tab = open_page(early_late_resort(["5 Jan: Anna leave", "9 Jan: Beat leave"]))
  expect press_for(tab, 18) == ["9 Jan: Curdin works late on Chair"]
  expect tab.is_visible("1 line was added, and no gap is still open.")
  expect tab.is_visible("The season has 1 gap")
    and tab.texts(css(".problem .date")) == ["Tue 5 Jan"]
}

test "it works for a lift's own line" {
  tab = open_page(early_late_resort([]).replace("Chair: 1 late", "Chair: 2 late"))
  expect press_for(tab, 6) == List.filled_by(7, at => "{4 + at} Jan: Curdin works late on Chair")
  expect tab.is_visible("The season has no problems")
}

test "it works for a pattern's line, and counts only the gaps among its problems" {
  tab = open_page(early_late_resort([
    "pattern nights: watch, early, 5 off",
    "shift watch: 22:00-08:00",
    "crew Guards: nights",
    "  Elio: all",
    "5 Jan: Chair needs early",
  ]))
  expect tab.is_visible("Line 17: 1 gap and 1 short rest")
  expect press_for(tab, 17) == ["5 Jan: Curdin works early on Chair"]
  expect tab.is_visible("1 line was added, and no gap is still open.")
}

test "only a line's list that has a gap has the button" {
  tab = open_page(early_late_resort(["8 Jan: Anna also works night"]))
  list_line(tab, 17)
  expect tab.is_visible("Line 17 causes 1 short rest and 1 bad double")
    and not tab.is_visible(button)
  replace_text(tab, early_late_resort(["8 Jan: Anna also works night", "5 Jan: Beat leave"]))
  list_line(tab, 17)
  expect not tab.is_visible(button)
  list_line(tab, 18)
  expect tab.is_visible(button)
  tab.click("Show all")
  expect not tab.is_visible(button)
}

test "the end of the text is kept as it was, by the press and by its Undo" {
  text = early_late_resort(["5 Jan: Anna leave  # flu  ", "", "  ", ""])
  tab = open_page(text)
  expect press_for(tab, 17) == ["5 Jan: Curdin works early on Gondola"]
  tab.click("Undo")
  tab.reload()
  expect tab.value(field()) == text
}

test "the clicked day's button drops empty lines at the end, and this one keeps them" {
  lines: [Str] = ["5 Jan: Anna leave", "", "", ""]
  call = "5 Jan: Curdin works early on Gondola"
  tab = open_page(early_late_resort(lines))
  tab.click("Tuesday 5 January")
  tab.click("Call in Curdin")
  expect tab.value(field()) == early_late_resort(["5 Jan: Anna leave", call, ""])
  tab.click("Undo")
  expect tab.value(field()) == early_late_resort(lines)
  _ = press_for(tab, 17)
  expect tab.value(field()).lines()[16..] == ["5 Jan: Anna leave", "", "", call]
}

test "Undo after two presses takes back just the second" {
  tab = open_page(early_late_resort(["5 Jan: Anna leave", "9 to 10 Jan: Beat leave"]))
  _ = press_for(tab, 17)
  between = tab.value(field())
  expect press_for(tab, 18)
    == ["9 Jan: Daniela works late on Chair", "10 Jan: Daniela works late on Chair"]
  tab.click("Undo")
  expect tab.value(field()) == between
}

test "the button follows another tab's edits, and goes while a line can't be read" {
  (tab, other) = (open_page(early_late_resort(["5 Jan: Anna leave"])), open_tab("/"))
  list_line(tab, 17)
  replace_text(other, early_late_resort(["5 Jan: Anna leave", "5 Jan: Curdin of"]))
  expect tab.is_visible("1 line can't be read") and not tab.is_visible(button)
  other.press("f")
  tab.click(button)
  expect other.value(field()).lines()[17..]
    == ["5 Jan: Curdin off", "5 Jan: Daniela works early on Gondola"]
}

test "the button follows a season that loses some of the listed days" {
  tab = open_page(early_late_resort(["5 to 7 Jan: Anna leave"]))
  list_line(tab, 17)
  tab.store(:local, "notation", (tab.stored(:local, "notation") else "").replace("10 Jan", "5 Jan"))
  tab.click(button)
  expect tab.is_visible("1 line was added, and no gap is still open.")
}

test "on a phone, the button and its reason are above the list, and leave room for it" {
  set_time_limit(120s)
  tab = open_page(early_late_resort(["5 to 7 Jan: Anna leave", "6 to 7 Jan: Pool leave"]))
  tab.resize(360, 560)
  tab.click(css(".switch button", text: "Notation"))
  expect press_for(tab, 17) == ["5 Jan: Curdin works early on Gondola"]
  list_line(tab, 17)
  (above, list) = (tab.bounding_box(css(".call-in")), tab.bounding_box(css(".problems ul")))
  expect tab.is_visible(nobody) and above.y + above.height <= list.y
  expect list.height >= 2.0 * tab.bounding_box(css(".problem:first-of-type")).height
  expect not tab.overflows_horizontally(css("html"))
}
