import test_tabs { css, open_tab }
import ../notation/samples { early_late_trio, rolling_resort }
import ../pages { field, open_page, replace_text }

with test_tabs

const troubled: [Str] = ["4 to 5 Jan: Anna leave", "9 Jan: Anna off", "5 Jan: Beat works night"]

test "problems are listed by date, and noted beside the lines that cause them" {
  tab = open_page(rolling_resort(troubled))
  expect tab.texts(css(".problem .date")) == ["Mon 4 Jan", "Tue 5 Jan", "Wed 6 Jan"]
  expect tab.texts(css(".problem p"))
    == ["Gondola early has 0 of 1", "Gondola early has 0 of 1", "Beat has 6h30 rest"]
  expect tab.texts(css(".note")) == ["2 gaps", "1 rest"]
  expect tab.is_visible("Line 13: 2 gaps") and tab.is_visible("Line 15: 1 short rest")
}

test "a bad double is listed, noted beside its line, and opens its person's day" {
  tab = open_page(early_late_trio(["shift snow: 22:00-08:00", "8 Jan: Anna also works snow"]))
  expect tab.texts(css(".problem p"))
    == ["Anna's double is too long at 25h", "Gondola early has 0 of 1", "Anna has 1h overlap"]
  expect tab.texts(css(".note span")) == ["1 gap", "1 rest", "1 double"]
  expect tab.is_visible("The season has 1 gap, 1 short rest and 1 bad double")
  tab.click("Fri 8 Jan")
  expect tab.texts(css(".day h2")) == ["Friday 8 January"]
}

test "a rota whose doubles are all allowed says so" {
  tab = open_page(early_late_trio(["8 Jan: Beat also works night"]))
  expect tab.has_text(css(".all-clear"), "No double overlaps or is over 13h.")
}

test "a note is level with its line, however far down that is" {
  tab = open_page(rolling_resort(["\n".repeat(60), "4 Jan: Anna leave  # here"]))
  (note, comment) =
    (tab.bounding_box(css(".note")), tab.bounding_box(css(".editor span", text: "# here")))
  expect (note.y + note.height / 2.0 - comment.y - comment.height / 2.0).abs() < 2.0
}

// Each of `count` more people has a line of leave, and all of those cause one gap.
fn crowded_gap(count: Size) -> List<Text> {
  ["5 Jan: Gondola needs {count + 1} early", "crew Reserve: rolling"]
    + List.filled_by(count, at => "  P{at}: all\n5 Jan: P{at} leave")
}

test "a problem with many causes shows all of them within the list" {
  tab = open_page(rolling_resort(crowded_gap(9)))
  expect tab.count(css(".problem button:not(.date)")) == 9
  expect not tab.overflows_horizontally(css(".problems ul"))
}

test "a problem's causes fit in the list and the day, however many and however narrow" {
  set_time_limit(120s)
  tab = open_tab("/")
  for count in [1, 4, 20] {
    tab.resize(1280, 800)
    replace_text(tab, rolling_resort(crowded_gap(count)))
    for width in [1280, 360] {
      tab.resize(width, 800)
      if width < 1000 { tab.click(css(".switch button", text: "Notation")) }
      expect not tab.overflows_horizontally(css(".problems ul"))
      tab.click("Tue 5 Jan")
      expect not tab.overflows_horizontally(css("#day-details"))
    }
  }
}

test "a note narrows the list to its own line's problems" {
  tab = open_page(rolling_resort(troubled))
  tab.click("Line 15: 1 short rest")
  expect tab.texts(css(".problems h2")) == ["Line 15 causes 1 short rest"]
  expect tab.texts(css(".problem p")) == ["Beat has 6h30 rest"]
  tab.click("Show all")
  expect tab.texts(css(".problems h2")) == ["The season has 2 gaps and 1 short rest"]
}

test "a problem's link puts the caret at the end of its line" {
  tab = open_page(rolling_resort(["5 Jan: Beat works night", "9 Jan: Anna off"]))
  tab.click("line 13")
  tab.press("s")
  expect tab.value(field()).lines()[12] == "5 Jan: Beat works nights"
}

test "a mistake takes the place of the problems until it's mended" {
  tab = open_page(rolling_resort(["4 Jan: Anna leave", "5 Jan: Bet off"]))
  expect tab.texts(css(".note")) == ["mistake"] and tab.is_visible("Line 14: mistake")
  expect tab.texts(css(".problems p"))
    == ["There's no person or crew called “Bet”. Did you mean “Beat”?"]
  replace_text(tab, rolling_resort([]))
  expect tab.texts(css(".problems p"))
    == ["Every lift has the people that it needs, and no rest is under 12h."]
}

test "the text outlasts a reload, even with a mistake in it" {
  tab = open_page(rolling_resort(["5 Jan: Be"]))
  tab.reload()
  expect tab.value(field()) == rolling_resort(["5 Jan: Be"])
}

test "two tabs follow each other's edits" {
  (first, second) = (open_tab("/"), open_tab("/"))
  replace_text(first, rolling_resort(troubled))
  expect second.texts(css(".note")) == ["2 gaps", "1 rest"]
  replace_text(second, rolling_resort(["4 Jan: Anna off"]))
  expect first.value(field()) == second.value(field()) and first.texts(css(".note")) == ["1 gap"]
}
