import test_tabs { BrowserTab, css, open_tab }
import ../notation/samples { early_late_resort, early_late_trio, rolling_resort }
import ../pages { field, grid_rows, open_page, replace_text }

with test_tabs

const changes: [Str] = [
  "4 Jan: Anna leave",
  "5 Jan: Piz Chair needs 2 night",
  "5 Jan: Beat and Jürg work night",
  "10 Jan: Gondola closed",
]

test "the grid has each person's days, with exceptions that don't shift the cycle" {
  tab = open_page(rolling_resort(changes))
  expect grid_rows(tab, "duties")
    == ["Anna ✕ E L L · · E", "Beat · N E E L L ·", "Jürg L N · · E E L"]
  expect tab.texts(css(".duties .changed")) == ["✕", "N", "N"]
}

test "the grid counts just the qualified people on each lift" {
  tab = open_page(rolling_resort(changes))
  expect grid_rows(tab, "covers") == [
    "Gondola early 0/1 1/1 1/1 1/1 1/1 1/1 ·",
    "Gondola late 1/1 0/1 1/1 1/1 1/1 1/1 ·",
    "Piz Chair night · 1/2 · · · · ·",
  ]
  expect grid_rows(tab, "spare") == ["Spare people 0 1 0 0 0 0 2"]
  expect tab.texts(css("td.gap")) == ["0/1", "0/1", "1/2"]
}

test "a short rest is underlined from the shift before it to the shift after" {
  tab = open_page(rolling_resort(changes))
  expect tab.attribute(css(".short-rest"), "aria-label") == "6h30 rest"
  underline = tab.bounding_box(css(".short-rest"))
  under = tab.bounding_boxes(css(".days th"))
    .map(day => underline.x < day.x + day.width / 2.0 < underline.x + underline.width)
  expect under == [false, true, true, false, false, false, false]
}

test "a tile above an underline opens its own day" {
  tab = open_page(rolling_resort(["5 Jan: Beat works night"]))
  tab.click(css(".duties span", text: "N"))
  expect tab.texts(css(".day h2")) == ["Tuesday 5 January"]
}

test "choosing a line rings the cells that it changes" {
  tab = open_page(rolling_resort(changes))
  tab.click("Line 15: 1 gap and 1 short rest")
  expect tab.texts(css("td.traced")) == ["N", "N"]
}

test "the ringed cells follow the caret" {
  tab = open_page(rolling_resort(["4 Jan: Jürg leave", "5 Jan: Beat works night"]))
  expect tab.texts(css("td.traced")) == ["N"]
  tab.press("up")
  expect tab.texts(css("td.traced")) == ["✕"]
  tab.press("up")
  expect tab.texts(css("tr.traced th")) == ["Jürg"]
  tab.point_at(field(), 100.0, 198.0)
  tab.pointer_down()
  tab.pointer_up()
  expect tab.texts(css("tr.traced th")) == ["Anna"]
}

test "a half-typed line keeps the last rota, and says so" {
  tab = open_page(rolling_resort(["4 Jan: Anna leave"]))
  tab.press("backspace")
  expect grid_rows(tab, "duties")[0] == "Anna ✕ E L L · · E"
  expect tab.has_text(css(".paused"), "This is the last rota that could be read.")
  tab.reload()
  expect tab.texts(css(".paused")) == ["To see the rota, mend line 13."]
}

test "a season with nobody in it has its days and no rows" {
  tab = open_page(rolling_resort(changes))
  replace_text(tab, "season: 30 Jan 2027 to 1 Feb 2027")
  expect tab.texts(css(".months th")) == ["January", "February"]
  expect tab.count(css(".days th")) == 3 and grid_rows(tab, "duties").is_empty()
}

test "the frame is around the chosen day's column" {
  tab = open_page(rolling_resort([]))
  tab.click("Thursday 7 January")
  expect tab.bounding_box(css("#season .chosen")).x == tab.bounding_boxes(css(".days th"))[3].x
}

test "the key has each shift's label and hours, and the limit on rest" {
  tab = open_page(rolling_resort(["shift long: 06:00-18:00"]))
  expect tab.texts(css(".legend b"))[..5] == ["E", "L1", "N", "L2", "✕"]
  expect tab.has_text(css(".legend"), "night 18:00–00:30") and tab.is_visible("rest under 12h")
}

test "the grid has every shift of a double in order of start, and frames a bad one" {
  tab = open_page(early_late_trio(["6 Jan: Beat also works early", "8 Jan: Beat also works night"]))
  expect tab.texts(css(".duties .changed span")) == ["E", "L", "L", "N"]
  expect tab.texts(css("td.framed span")) == ["E", "L"]
  expect tab.attribute(css("td.framed"), "data-tip") == "Beat's double overlaps by 1h"
  expect tab.is_visible("double that overlaps or is over 13h")
}

test "someone is spare once, if no lift takes them for a shift that they can be there for" {
  tab = open_page(early_late_trio([
    "6 Jan: Anna also works late",
    "8 Jan: Beat also works night",
    "10 Jan: Curdin works late",
    "10 Jan: Curdin also works night",
  ]))
  expect grid_rows(tab, "spare") == ["Spare people 0 0 0 0 1 0 1"]
}

// How many days show whole, between the rows' headings and the grid's scroll bar.
fn days_in_view(tab: BrowserTab) -> Int {
  (corner, grid) = (tab.bounding_box(css(".corner")), tab.bounding_box(css("#season")))
  tab.bounding_boxes(css(".days th")).count(
    day => day.x >= corner.x + corner.width - 0.5
      and day.x + day.width <= grid.x + grid.width - 15.0
  )
}

test "long names can be read in full in the rows' headings, on a phone too" {
  set_time_limit(120s)
  tab = open_page(
    document.example
      .replace("Gondola", "Gletscherbahn")
      .replace("Chair", "Sesselbahn Alp 1")
      .replace("T-bar", "Sesselbahn Alp 2")
      .replace("Curdin", "Gian Luca Camenisch")
  )
  expect tab.is_visible("The season has 7 gaps and 3 short rests")
  for width in [1400, 390] {
    tab.resize(width, 800)
    expect tab.texts(css(".covers th")) == [
      "Gletscherbahn early", "Gletscherbahn late", "Gletscherbahn night",
      "Sesselbahn Alp 1 early", "Sesselbahn Alp 1 late", "Sesselbahn Alp 1 night",
      "Sesselbahn Alp 2 late",
    ]
    expect tab.texts(css(".duties th"))[2] == "Gian Luca Camenisch"
    expect not tab.overflows_horizontally(css(".season tbody th"))
    expect days_in_view(tab) >= 5
  }
}

test "no name is cut off, whatever it's for, however long it is and however narrow the window" {
  set_time_limit(120s)
  name = each("Gletscherbahn", "Sesselbahn Muottas Muragl Sektion Nord", "W".repeat(40))
  var text = rolling_resort(["5 Jan: Beat also works night", "6 Jan: Beat also works late"])
  for place, short in ["Gondola", "early", "Valley", "Beat"] {
    text = text.replace(short, "{name}{place}")
  }

  tab = open_page(text)
  for width in [1400, 1000, 390, 320] {
    tab.resize(width, 800)
    tab.click("Season")
    expect (width, tab.overflows_horizontally(css(".season tbody th"))) == (width, false)
    expect days_in_view(tab) >= 5
    tab.click("{name}3's schedule")
    expect (width, tab.overflows_horizontally(css(".square, .square span"))) == (width, false)
    tab.click("Totals")
    expect (width, tab.overflows_horizontally(css(".totals td:nth-child(-n+2)"))) == (width, false)
  }
}

test "a short rest's underline stays by its tiles when the name wraps" {
  tab = open_page(
    rolling_resort(["5 Jan: Beat works night"]).replace("Beat", "Gian Luca Camenisch")
  )
  (tile, underline) =
    (tab.bounding_box(css(".duties span", text: "N")), tab.bounding_box(css(".short-rest")))
  expect underline.overlaps(tile)
}

fn with_shift_names(early: Str, late: Str, night: Str) -> Text {
  early_late_resort(["8 Jan: Beat also works night"])
    .replace("early", early)
    .replace("late", late)
    .replace("night", night)
}

test "shifts named by codes go by those, in the grid and its key" {
  tab = open_tab("/")
  expect tab.texts(css(".legend b"))[..3] == ["E", "L", "N"]
  replace_text(tab, with_shift_names("F", "F1", "F2"))
  expect tab.texts(css(".duties td"))[..14]
    == ["F", "F", "F", "F", "F", "F", "F", "F1", "F1", "F1", "F1", "F1 F2", "F1", "F1"]
  expect tab.texts(css(".legend b"))[..3] == ["F", "F1", "F2"]
  replace_text(tab, with_shift_names("früh", "F1", "Fest"))
  expect tab.texts(css(".duties td"))[6..12] == ["F2", "F1", "F1", "F1", "F1", "F1 F3"]
  expect tab.texts(css(".legend b"))[..3] == ["F2", "F1", "F3"]
}
