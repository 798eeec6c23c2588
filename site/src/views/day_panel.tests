import test_tabs { css }
import ../notation/samples { early_late_trio, rolling_resort, two_earlies_resort }
import ../pages { open_page, replace_text }

with test_tabs

const changes: [Str] = [
  "5 Jan: Anna leave # Dentist",
  "every Tue: Anna and Beat work night",
  "5 Jan: Gondola needs 1 night",
]

test "a day shows everyone's place in the pattern, and every exception for it" {
  tab = open_page(rolling_resort(changes))
  tab.click("Tuesday 5 January")
  expect tab.texts(css(".person b")) == ["Anna", "Beat", "Jürg"]
  expect tab.texts(css(".person .duty")) == ["leave", "night", "late"]
  expect tab.texts(css(".position"))
    == ["Day 2 of 6 in rolling: early", "Day 6 of 6 in rolling: off", "Day 4 of 6 in rolling: late"]
  expect tab.texts(css(".quoted code")) == [changes[2], changes[0], changes[1], changes[1]]
  expect tab.texts(css(".overruled code")) == [changes[1]]
}

test "a day shows who is on each lift, and what caused a gap" {
  tab = open_page(rolling_resort(changes))
  tab.click("Tue 5 Jan")
  expect tab.texts(css(".cover"))
    == ["Gondola early 0/1", "Gondola late 1/1 Jürg", "Gondola night 1/1 Beat"]
  expect tab.texts(css(".cause")) == ["Caused by line 13"]
}

test "a short rest shows on the days at both its ends" {
  tab = open_page(rolling_resort(changes))
  tab.click("Wed 6 Jan")
  expect tab.texts(css(".person b")) == ["Beat", "Anna", "Jürg"]
  expect tab.texts(css(".day .rest")) == ["6h30 rest before", "47h rest before"]
  expect tab.texts(css(".day .short-rest-text")) == ["6h30 rest before"]
  tab.click("Previous day")
  expect tab.texts(css(".day .short-rest-text")) == ["6h30 rest after"]
}

test "the hour that summer time takes is missing from the rest" {
  spring = rolling_resort(["27 Mar: Anna works night"])
    .replace("4 Jan", "26 Mar")
    .replace("10 Jan", "28 Mar")
  tab = open_page(spring)
  tab.click("Sunday 28 March")
  expect tab.is_visible("The clocks go forward an hour at 02:00.")
  expect tab.texts(css(".day .short-rest-text")) == ["10h30 rest before"]
  expect tab.is_disabled("Next day")
}

test "the hour that winter time gives back is added to the rest" {
  autumn = rolling_resort(["30 Oct: Anna works night"])
    .replace("4 Jan", "29 Oct")
    .replace("10 Jan", "31 Oct")
  tab = open_page(autumn)
  tab.click("Sunday 31 October")
  expect tab.is_visible("The clocks go back an hour at 03:00.")
  expect tab.texts(css(".day .rest")) == ["12h30 rest before"]
  expect tab.count(css(".day .short-rest-text")) == 0
}

test "each of a day's gaps has its own causes, and the list has the same" {
  tab = open_page(two_earlies_resort([
    "5 Jan: Gondola needs 2 early",
    "5 Jan: Beat leave",
    "5 Jan: Chair needs late",
  ]))
  tab.click("Tuesday 5 January")
  expect tab.texts(css(".cause button")) == ["line 16", "line 15", "line 16", "line 17"]
  expect tab.texts(css(".problem button:not(.date)")) == tab.texts(css(".cause button"))
  expect tab.texts(css(".note")) == ["1 gap", "2 gaps", "1 gap"]
}

test "the arrows move between days within the season, and Escape closes the day" {
  tab = open_page(rolling_resort([]))
  tab.click("Tuesday 5 January")
  tab.press("left")
  tab.press("left")
  expect tab.texts(css(".day h2")) == ["Monday 4 January"]
  tab.press("escape")
  expect tab.count(css(".day")) == 0 and tab.is_focused("Monday 4 January")
}

test "an open day survives edits that remove its person, its exceptions or the day itself" {
  tab = open_page(rolling_resort(changes))
  tab.click(css(".duties:last-child td:nth-of-type(2) span"))
  expect tab.texts(css(".person b")) == ["Jürg", "Anna", "Beat"]
  replace_text(tab, rolling_resort([]).replace("  Jürg: all", ""))
  expect tab.texts(css(".person b")) == ["Anna", "Beat"] and tab.count(css(".quoted")) == 0
  replace_text(tab, rolling_resort([]).replace("4 Jan", "6 Jan"))
  expect tab.count(css(".day")) == 0
}

test "the ringed bead is the person's place in the pattern" {
  tab = open_page(rolling_resort([]))
  tab.click("Tuesday 5 January")
  for row, place in [2, 6, 4] {
    expect tab.count(css(".person:nth-child({row + 1}) .here:nth-child({place})")) == 1
  }
}

test "a day has each shift of a double with its own lift, and says what's wrong with a bad one" {
  tab = open_page(early_late_trio([
    "8 Jan: Gondola needs 1 night",
    "8 Jan: Anna and Beat also work night",
  ]))
  tab.click("Friday 8 January")
  expect tab.texts(css(".person .shift")) == [
    "early 07:00–13:00 Gondola",
    "night 18:00–22:00 Gondola",
    "late 12:00–18:00 Chair",
    "night 18:00–22:00 spare",
  ]
  expect tab.texts(css("p.double")) == ["This double is too long at 15h", "A double of 10h"]
  expect tab.texts(css(".day .rest")) == ["18h rest before", "9h rest after", "18h rest before"]
}

test "an “also” line is listed with the line that it adds to, or that overrules it" {
  set_time_limit(120s)
  other = each("8 Jan: Beat works early", "8 Jan: Beat off", "8 Jan: Beat leave")
  lines = each<List<Str>>(
    [other, "8 Jan: Beat also works night"],
    ["8 Jan: Beat also works night", other],
  )
  tab = open_page(early_late_trio(lines))
  tab.click("Friday 8 January")
  expect tab.texts(css(".quoted code")) == lines.map(line => Text(line))
}

test "a day lists every line for a double, and strikes out just those that have no say" {
  lines: [Str] = [
    "8 Jan: Beat also works early",
    "8 Jan: Beat off",
    "8 Jan: Beat also works night on Gondola",
    "8 Jan: Beat also works night",
    "8 Jan: Curdin leave",
    "8 Jan: Curdin also works night",
  ]
  tab = open_page(early_late_trio(lines))
  tab.click("Friday 8 January")
  expect tab.texts(css(".quoted code")) == lines.map(line => Text(line))
  expect tab.texts(css(".overruled code")) == [lines[0], lines[2], lines[5]]
  expect tab.texts(css(".person .duty")) == ["night", "leave", "early"]
}
