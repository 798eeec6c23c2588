// The browser's own undo and redo, around the buttons that change the notation.
import test_tabs { BrowserTab, css, role }
import ./notation/samples { small_resort, with_pool }
import ./pages { field, open_pool }

with test_tabs

fn type_keys(tab: BrowserTab, text: Str) {
  for key in text.chars {
    tab.press(if key == ' ' { "space" } else { "{key}" })
  }
}

fn click_each(tab: BrowserTab, targets: [Str]) {
  for target in targets { tab.click(target) }
}

test "Ctrl+Z after a button brings back no deleted line, and leaves the toast's Undo" {
  set_time_limit(120s)
  tab = open_pool(["5 to 7 Jan: Anna leave", "6 Jan: Curdin off"])
  for key in ["shift+home", "backspace"] { tab.press(key) }
  before = with_pool(["5 to 7 Jan: Anna leave", ""])
  expect tab.value(field()) == before
  match each("all", "one", "duty") {
    "all" => click_each(tab, ["Line 17: 3 gaps", "Call in for all"])
    "one" => click_each(tab, ["Tuesday 5 January", "Call in Curdin"])
    else => {
      click_each(tab, ["Tuesday 5 January", "Change Curdin's off"])
      tab.click(role(:menuitem, "early"))
    }
  }

  after = tab.value(field())
  expect after.starts_with("{before}5 Jan: Curdin works early")
  tab.press("ctrl+z")
  expect tab.value(field()) == after
  tab.press_in(field(), "ctrl+z")
  expect tab.value(field()) == after
  tab.click("Undo")
  expect tab.value(field()) == before
}

test "Ctrl+Z after New or Open leaves the toast's Undo, which brings the notation back" {
  set_time_limit(120s)
  tab = open_pool([])
  type_keys(tab, "5 Jan: Anna leave")
  if each("New", "Open") == "New" {
    click_each(tab, ["New", "The example resort"])
  } else {
    tab.add_file("winter.txt", "text/plain", small_resort.bytes)
    tab.type(css("input[type=file]"), "winter.txt")
  }

  tab.click("Replace")
  tab.press("ctrl+z")
  tab.click("Undo")
  tab.reload()
  expect tab.value(field()) == with_pool(["5 Jan: Anna leave"])
}

test "redo after a button writes nothing, and what's typed next can be undone and redone" {
  set_time_limit(120s)
  tab = open_pool([])
  type_keys(tab, "5 to 7 Jan: Anna leave")
  click_each(tab, ["Line 17: 3 gaps", "Call in for all"])
  after = tab.value(field())
  for key in ["ctrl+z", "ctrl+z", "ctrl+shift+z"] {
    tab.press(key)
    expect tab.value(field()) == after
  }

  tab.press_in(field(), "#")
  tab.press("ctrl+z")
  expect tab.value(field()) == after
  tab.press("ctrl+shift+z")
  expect tab.value(field()) == "{after}#"
}
