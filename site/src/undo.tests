// Undo and redo, around the buttons that change the notation and the ways to look at it.
import json
import random
import test_tabs { BrowserTab, css, open_blank_tab, role, wait }
import ./notation/samples { early_late_resort, rolling_resort }
import ./pages { field, open_page }

with test_tabs

fn type_keys(tab: BrowserTab, text: Str) {
  for key in text.chars {
    tab.press(if key == ' ' { "space" } else { "{key}" })
  }
}

fn click_each(tab: BrowserTab, targets: [Str]) {
  for target in targets { tab.click(target) }
}

test "Ctrl+Z after a button brings back no deleted line, and leaves the toast's Undo" {
  set_time_limit(120s)
  tab = open_page(early_late_resort(["5 to 7 Jan: Anna leave", "6 Jan: Curdin off"]))
  for key in ["shift+home", "backspace"] { tab.press(key) }
  before = early_late_resort(["5 to 7 Jan: Anna leave", ""])
  expect tab.value(field()) == before
  match each("all", "one", "duty") {
    "all" => click_each(tab, ["Line 17: 3 gaps", "Call in for all"])
    "one" => click_each(tab, ["Tuesday 5 January", "Call in Curdin"])
    else => {
      click_each(tab, ["Tuesday 5 January", "Change Curdin's off"])
      tab.click(role(:menuitem, "early"))
    }
  }

  after = tab.value(field())
  expect after.starts_with("{before}5 Jan: Curdin works early")
  tab.press("ctrl+z")
  expect tab.value(field()) == after
  tab.press_in(field(), "ctrl+z")
  expect tab.value(field()) == after
  tab.click("Undo")
  expect tab.value(field()) == before
}

test "the toast's Undo goes after 10 seconds, and Ctrl+Z then leaves the call where it is" {
  set_time_limit(120s)
  tab = open_page(early_late_resort(["5 Jan: Anna leave"]))
  click_each(tab, ["Tuesday 5 January", "Call in Curdin"])
  wait(9s)
  expect tab.is_visible("Undo")
  wait(2s)
  expect not tab.is_visible("Undo")
  tab.press("ctrl+z")
  expect tab.value(field())
    == early_late_resort(["5 Jan: Anna leave", "5 Jan: Curdin works early on Gondola", ""])
}

test "Ctrl+Z after New or Open leaves the toast's Undo, which brings the notation back" {
  set_time_limit(120s)
  tab = open_page(early_late_resort([]))
  type_keys(tab, "5 Jan: Anna leave")
  if each("New", "Open") == "New" {
    click_each(tab, ["New", "The example resort"])
  } else {
    tab.add_file("winter.txt", "text/plain", rolling_resort([]).bytes)
    tab.type(css("input[type=file]"), "winter.txt")
  }

  tab.click("Replace")
  tab.press("ctrl+z")
  tab.click("Undo")
  tab.reload()
  expect tab.value(field()) == early_late_resort(["5 Jan: Anna leave"])
}

test "redo after a button writes nothing, and what's typed next can be undone and redone" {
  set_time_limit(120s)
  tab = open_page(early_late_resort([]))
  type_keys(tab, "5 to 7 Jan: Anna leave")
  click_each(tab, ["Line 17: 3 gaps", "Call in for all"])
  after = tab.value(field())
  for key in ["ctrl+z", "ctrl+z", "ctrl+shift+z"] {
    tab.press(key)
    expect tab.value(field()) == after
  }

  tab.press_in(field(), "#")
  tab.press("ctrl+z")
  expect tab.value(field()) == after
  tab.press("ctrl+shift+z")
  expect tab.value(field()) == "{after}#"
}

// Every way in which the page itself changes the text.
type Change = call_in_for_all | call_in | change_duty | add_shift | new | open | toast | other_tab

fn Change.make(self, tab: BrowserTab) {
  match self {
    :call_in_for_all => click_each(tab, [css(".note[aria-label^='Line 17:']"), "Call in for all"])
    :call_in => click_each(tab, ["Tuesday 5 January", "Call in Curdin"])
    :change_duty =>
      click_each(tab, ["Friday 8 January", "Change Curdin's off", role(:menuitem, "late")])
    :add_shift =>
      click_each(tab, ["Friday 8 January", "Add a shift for Beat", role(:menuitem, "night")])
    :new => click_each(tab, ["New", "A small rota to build on", "Replace"])
    :open => {
      tab.add_file("winter.txt", "text/plain", rolling_resort([]).bytes)
      tab.type(css("input[type=file]"), "winter.txt")
      tab.click("Replace")
    }
    :toast => {
      Change.call_in.make(tab)
      tab.click("Undo")
    }
    :other_tab =>
      tab.store(:local, "notation", json.encode(early_late_resort(["9 Jan: Beat leave"])))
  }
}

type Stroke = letter | delete | new_line | paste | undo | redo

fn Stroke.make(self, tab: BrowserTab) {
  match self {
    :letter => tab.press_in(field(), "#")
    :delete => for key in ["shift+home", "backspace"] { tab.press_in(field(), key) }
    :new_line => tab.press_in(field(), "enter")
    :paste => tab.paste(field(), "# flu")
    :undo => tab.press_in(field(), "ctrl+z")
    :redo => tab.press_in(field(), "ctrl+shift+z")
  }
}

// Undo and redo have to give one of the texts in `held`, and whatever the field has is saved.
fn strike(tab: BrowserTab, strokes: [Stroke], edit held: List<Text>) {
  for stroke in strokes {
    stroke.make(tab)
    text = tab.value(field())
    if stroke is :undo | :redo { expect held.has(text) } else { held.push(text) }
    expect tab.stored(:local, "notation") == json.encode(text)
  }
}

fn expect_safe_undo(before: [Stroke], change: Change, after: [Stroke]) {
  // The strokes before the change only reach these comments, so its buttons are still offered.
  first = early_late_resort(["5 to 7 Jan: Anna leave", "# one", "# two", "# three"])
  tab = open_blank_tab()
  tab.store(:local, "notation", json.encode(first))
  tab.visit("/")
  var held: List<Text> = [first]
  strike(tab, before, edit held)
  change.make(tab)

  // Until something is typed, the keys do nothing, either where the focus was left or in the field.
  (changed, offers) = (tab.value(field()), tab.count("Undo"))
  for key in ["ctrl+z", "ctrl+shift+z"] {
    tab.press(key)
    expect (tab.value(field()), tab.count("Undo")) == (changed, offers)
  }

  held = [changed]
  strike(tab, [:redo, :undo], edit held)
  expect tab.count("Undo") == offers

  // Then they go back and forth over that typing, and no further.
  strike(tab, after, edit held)
  strike(tab, [:letter], edit held)
  typed = tab.value(field())
  strike(tab, List.filled(after.size + 2, Stroke.undo), edit held)
  expect tab.value(field()) == changed
  strike(tab, List.filled(after.size + 2, Stroke.redo), edit held)
  expect tab.value(field()) == typed
}

test "undo and redo only give a text that the field has held, whatever has changed it" {
  set_time_limit(120s)
  change = Change.all[each(0..Change.all.size)]
  expect_safe_undo([:delete, :paste, :letter, :undo], change, [:new_line])
}

// Each run takes seconds in Chromium, so there are few. history.tests draws many more keys.
test "undo and redo are safe with any typing around a change" {
  set_time_limit(120s)
  seed = each(0..Change.all.size)
  var rng = random.new(u64(seed))
  strokes = List.filled_by(8, _ => Stroke.all[rng.below(Stroke.all.size)])
  expect_safe_undo(strokes[..4], Change.all[seed], strokes[4..])
}

// Chromium's own undo loses its place among empty lines at the end of a field.
test "undo and redo keep their place after empty lines are added and deleted at the end" {
  set_time_limit(120s)
  expect_safe_undo([], :call_in, [:letter, :new_line, :new_line, :new_line, :delete, :delete])
}

test "typing is undone from outside the field too, and the caret goes to where it was" {
  set_time_limit(120s)
  tab = open_page(early_late_resort(["5 Jan: Anna leave", "# end"]))
  for key in ["up", "end"] { tab.press(key) }
  type_keys(tab, " # flu")
  tab.click("Totals")
  for key in ["ctrl+z", "#"] { tab.press(key) }
  expect tab.value(field()) == early_late_resort(["5 Jan: Anna leave#", "# end"])
}

// A dialog keeps its keys from the page, so they reach the browser's own undo, as its menus do.
test "the browser's own Undo and Redo take the same steps, and none after a button" {
  set_time_limit(120s)
  tab = open_page(early_late_resort(["5 to 7 Jan: Anna leave", ""]))
  type_keys(tab, "# flu")
  tab.click("Guide")
  for (key, line) in [("ctrl+z", ""), ("ctrl+shift+z", "# flu")] {
    tab.press(key)
    expect tab.value(field()) == early_late_resort(["5 to 7 Jan: Anna leave", line])
  }

  click_each(tab, ["Close the guide", "Line 17: 3 gaps", "Call in for all", "Guide"])
  after = tab.value(field())
  for key in ["ctrl+z", "ctrl+z", "ctrl+shift+z"] {
    tab.press(key)
    expect tab.value(field()) == after and tab.count("Undo") == 1
  }
}

type Glance = narrow_window | collapsed_pane | other_tabs | one_day | guide | paper

fn Glance.take_in(self, tab: BrowserTab) {
  match self {
    :narrow_window => for width in [999, 390, 1280] { tab.resize(width, 800) }
    :collapsed_pane => for _ in 0..2 { tab.press_in(css("[role=separator]"), "enter") }
    :other_tabs => for name in ["Schedules", "Totals", "Season"] { tab.click(name) }
    :one_day => for name in ["Tuesday 5 January", "Close the day"] { tab.click(name) }
    :guide => for name in ["Guide", "Close the guide"] { tab.click(name) }
    :paper => for is_printing in [true, false] { tab.set_printing(is_printing) }
  }
}

test "no way of looking at the rota loses the field's undo history" {
  set_time_limit(120s)
  tab = open_page(rolling_resort(["5 Jan: Anna leave"]))
  for glance in Glance.all {
    tab.press_in(field(), "ctrl+a")
    tab.press("backspace")
    glance.take_in(tab)
    tab.press_in(field(), "ctrl+z")
    expect (glance, tab.value(field())) == (glance, rolling_resort(["5 Jan: Anna leave"]))
  }
}

test "a deleted notation can still be brought back after the window is narrowed" {
  tab = open_page(rolling_resort(["5 Jan: Anna leave"]))
  tab.press("ctrl+a")
  tab.press("backspace")
  tab.resize(900, 800)
  tab.click(css(".switch button", text: "Notation"))
  tab.press_in(field(), "ctrl+z")
  expect tab.value(field()) == rolling_resort(["5 Jan: Anna leave"])
}
