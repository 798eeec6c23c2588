// Helpers for the page tests.
import test_tabs { BrowserTab, css, open_tab }
import ./notation/samples { with_lines }

// Opens the page on the small resort of notation/samples.tests, with more lines from line 13 on.
pub fn open_resort(lines: [Str]) -> BrowserTab {
  tab = open_tab("/")
  tab.type(field(), with_lines(lines))
  tab
}

pub fn field() -> Text { css("#notation") }
