# Lift Crew Rota

A page for a ski resort's lift supervisor. You type shift patterns, what each lift needs and dated
exceptions, and it unrolls the season. Uncovered lifts and short rests show beside the lines that
cause them.

    season: 12 Dec 2026 to 11 Apr 2027
    rest: 11h
    shift early: 07:00-13:30
    shift late: 12:00-18:00
    shift night: 17:30-00:30
    lift Chair: 1 early, 1 late
    pattern rolling: 2 early, 2 late, 2 off
    crew Valley: rolling, stagger 2
      Anna: Chair
      Beat: Chair
      Curdin: Chair
    24 to 27 Dec: Anna leave
    every Fri from 8 Jan to 12 Feb: Chair needs 1 night
    8 Jan: Beat works night

- **Guide** has all of the notation. The grid rings whatever the exception under the caret changes.
- **Click a day** for each person's place in the pattern and every exception for that day. There
  you can change a duty, or call in someone who is off, qualified and rested. Both just add a line.
- **Schedules** has each person's calendar, to print or to put on a phone. **Totals** compares
  them, and counts leave only on days that the pattern would have had them work.
- The notation is kept in this browser and is sent nowhere. **Download** saves it, or the rota as CSV.

It's written in Stet, whose pages are experimental, and has only been tried in Chromium.

    stet run --watch                  # serves the page
    stet prove --thorough
    stet test --thorough --scripts
    stet release                      # writes the site to site/dist

## The rules

- A dated exception beats the pattern, and doesn't shift the rest of the cycle.
- Nobody counts toward two lifts at once, or toward one that they aren't qualified for.
- Rest is measured in exact minutes, across midnight and across a change of the Swiss clocks.

Where the brief is silent, these were chosen:

- Leave beats every other exception. Otherwise the lower line wins.
- A person has at most one shift a day, and stays on one lift for it. A shift belongs to the day
  that it starts on, so a night shift may end in the first hours of someone's leave.
- A need is for a named shift. Someone on another shift doesn't count, even if the hours overlap.
- People are swapped between lifts to close gaps. If there are too few, the lifts listed first get
  them. Someone who is still on yesterday's shift when today's starts doesn't count for today's.
- A rest of exactly the limit is enough. Nothing is measured before a person's first shift.
- A gap is put down to the exceptions that took away or drew off someone who could have closed it.
  If it would be there without them, it's put down to the line that asks for the people. A short
  rest is put down to the exceptions that changed either of its shifts, or else to the pattern.
- A line that puts someone on a shift that they wouldn't be working that day without it isn't, on
  their account, a cause of any gap on that shift and day, even if it names a lift. It can still
  cause a gap on the shift that it took them from, and a short rest. A line that ties someone to one
  lift, when they'd be on that shift anyway, counts as drawing them off the others.
- **Call in** offers nobody whose shifts would overlap, even with a limit of 0h. So the line that it
  has just written is never the cause of a gap.
- A rota is never drawn from just some of the lines. While one can't be read, the page keeps the
  last rota and says so, and its buttons won't change or export that.
- A season is at most a year long. A time that the clocks skip counts as 03:00, and one that comes
  twice counts as the first.

## What's proved

These hold for every rota that's unrolled from a plan. Most are claims on the type in
[rota.stet](site/src/rules/rota.stet).

- A person's place in the pattern depends on the date alone, whatever the exceptions are.
- A person's day lists every exception that names them and that day. If there's none, they follow
  the pattern. Otherwise they get the lowest line's duty, or leave if any line gives it.
- Whoever counts toward a lift is qualified for it, and works that shift on that day.
- Nobody counts twice on a day, or toward shifts of different days whose hours overlap.
- No lift is short while someone qualified is idle on that shift, unless they were sent to another
  lift or are still on yesterday's shift.
- Every shift after a person's first has a rest, from the end of the shift before it. That's marked
  short exactly when it's under the limit, and is within an hour of what a wall clock would show.
- A day's problems include every gap and short rest, and each has at least one line to show beside.

## What's only tested

- Reading the notation into a plan, including dates, staggers and offsets. Duties and rests are also
  compared with a separate model, on generated notation.
- The exact minutes of a rest, and when the clocks change. The clock is compared with the time zone
  database for twelve years.
- How many people a lift needs on a day, and which lines a problem is put down to. That a line isn't
  blamed for bringing someone in is also tried on generated notation, with and without that line.
- That no other placing of people would do better, which is compared with trying them all for four
  people and three lifts.
- Stand-ins, totals, downloads, saving, and all that the page draws.

## The code

In site/src, notation/ reads the text into a plan, and rules/ unrolls it and finds its problems.
preview/ and exports/ work out what's shown and downloaded. None of those has vars or views.
document.stet and selection.stet hold the state, and views/ draws it.

The page uses Stet's look, code field, panes, data table, tabs, menus, dialogs, toasts, tooltips,
file button and icons. It leaves these:

- **extra/data_table, for the season's grid.** Its columns are a record's fields and at least 48
  pixels wide, where the grid has a narrow column for each day, under months, and two kinds of row.
- **widgets/shortcuts.** The only keys are the arrows and Escape, which belong to the focused part.
- **widgets/combobox.** A plain select is enough to pick one of a crew.
- **extra/undo.** The field has the browser's own undo, and a toast undoes what a button wrote.
