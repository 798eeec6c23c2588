// Helpers for the page tests.
import test_tabs { BrowserTab, css, open_tab }
import ./notation/samples { early_late_resort, early_late_trio, rolling_resort }

// Opens the page on the rolling resort of notation/samples.tests, with more lines from line 13 on.
pub fn open_resort(lines: [Str]) -> BrowserTab {
  tab = open_tab("/")
  replace_text(tab, rolling_resort(lines))
  tab
}

// Opens it on the resort for doubles, with more lines from line 16 on.
pub fn open_doubles(lines: [Str]) -> BrowserTab {
  tab = open_tab("/")
  replace_text(tab, early_late_trio(lines))
  tab
}

// Opens it on that resort with two in its pool, and more lines from line 17 on.
pub fn open_pool(lines: [Str]) -> BrowserTab {
  tab = open_tab("/")
  replace_text(tab, early_late_resort(lines))
  tab
}

// Pasting is one edit, where `type` makes one for each letter.
pub fn replace_text(tab: BrowserTab, text: Str) {
  tab.type(field(), "")
  tab.paste(field(), text)
}

pub fn field() -> Text { css("#notation") }

// The rows of the season's grid that have this class, each as its heading and its cells.
pub fn grid_rows(tab: BrowserTab, class: Str) -> List<Text> {
  width = tab.count(css(".days th")) + 1
  tab.texts(css("tr.{class} > *")).chunks(width).map(row => row.join(" "))
}
