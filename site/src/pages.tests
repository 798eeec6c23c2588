// Helpers for the page tests.
import test_tabs { BrowserTab, css, open_tab }

// Opens the page, and puts this notation in place of the example.
pub fn open_page(text: Str) -> BrowserTab {
  tab = open_tab("/")
  replace_text(tab, text)
  tab
}

// Pasting is one edit, where `type` makes one for each letter.
pub fn replace_text(tab: BrowserTab, text: Str) {
  tab.type(field(), "")
  tab.paste(field(), text)
}

pub fn field() -> Text { css("#notation") }

// The rows of the season's grid that have this class, each as its heading and its cells.
pub fn grid_rows(tab: BrowserTab, class: Str) -> List<Text> {
  width = tab.count(css(".days th")) + 1
  tab.texts(css("tr.{class} > *")).chunks(width).map(row => row.join(" "))
}
