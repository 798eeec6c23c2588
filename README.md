# Lift Crew Rota

A page for a ski resort's lift supervisor. You type shift patterns, what each lift needs and dated
exceptions, and it unrolls the season. Uncovered lifts, short rests and bad doubles show beside the
lines that cause them.

    season: 12 Dec 2026 to 11 Apr 2027
    rest: 11h
    longest double: 13h
    shift early: 07:00-13:30
    shift late: 12:00-18:00
    shift night: 18:00-00:30
    lift Chair: 1 early, 1 late
    pattern rolling: 2 early, 2 late, 2 off
    crew Valley: rolling, stagger 2
      Anna: Chair
      Beat: Chair
      Curdin: Chair
    24 to 27 Dec: Anna leave
    every Fri from 8 Jan to 12 Feb: Chair needs 1 night
    8 Jan: Beat works night
    15 Jan: Curdin also works night

- **Guide** has all of the notation. The grid rings whatever the exception under the caret changes.
- **Click a day** for each person's place in the pattern and every exception for that day. There
  you can change a duty, add a shift, or call in someone who is qualified and rested. Each just adds
  a line.
- **Click a line's count** in the margin to list its problems. If any is a gap, **Call in for all**
  calls people in for all of them at once.
- **Schedules** has each person's calendar, to print or to put on a phone. **Totals** compares
  them, and counts leave only on days that the pattern would have had them work.
- The notation is kept in this browser and is sent nowhere. **Download** saves it, or the rota as
  CSV.

It's written in Stet, whose pages are experimental, and has only been tried in Chromium.

    stet run --watch                  # serves the page
    stet prove --thorough
    stet test --thorough --scripts
    stet release                      # writes the site to site/dist

## The rules

- A dated exception beats the pattern, and doesn't shift the rest of the cycle.
- Nobody counts toward two lifts at the same minute, or toward one that they aren't qualified for.
- Rest is measured in exact minutes, across midnight and across a change of the Swiss clocks.
- Every double that's too long or overlaps is shown, and no other.
- Calling someone in narrows that gap, and causes no new problem.
- Undo and redo only ever give a text that you really had.
- A count in the margin is beside the line that it's for, at any font size or zoom.
- The grid never passes one shift off as another.

A day with two or more shifts is a *double*:

- Leave beats everything. Otherwise the lowest `works` or `off` line, or else the pattern, sets the
  day. `also works` lines below that add a shift to it, and those above are overruled.
- Nobody has the same shift twice in a day. The lowest line that names a shift decides whether it's
  tied to a lift, and `on` ties that shift alone.
- Each shift is staffed on its own. Nobody counts for a shift that starts while they're still on
  another, today's or yesterday's, whether or not they counted there. Of two that start together,
  the one whose `shift` line comes first counts.
- Time between one day's shifts is a break, and never a short rest. A rest runs from the last end of
  one working day to the first start of the next.
- A double runs from its first start to its last end, in exact minutes. It's a *bad double* if
  that's over `longest double`, which is 13h if it's left out, or if its shifts overlap. That's one
  problem for each person and day, beside the lowest exception for each of the day's shifts. A
  single shift is never too long.
- **Call in** offers those with an ordinary day off, and then, as a double, those who work that day
  but not that shift. With the shift added, their day has to be within the limit, with no overlap,
  and with enough rest on both sides. Changing a duty replaces the whole day.
- Totals count every shift, and hours count each minute once. The CSV has a row for each shift, with
  the rest on the day's first, and the calendar file has an event for each.

**Call in for all** is above one line's list, and never the whole season's:

- It goes through the listed gaps in order, and no others. For each it calls in as many people as
  it's short of, or else all that there are, from those whom **Call in** would offer by then.
- People with a day off come before doubles. Then it takes whoever had the fewest hours in Totals
  before the press, and then whoever is listed first.
- It only adds lines: **Call in**'s own, at the end, in the order that they were chosen. Even blank
  lines at the end are kept. One Undo gives back exactly the text from before.
- Its toast says how many lines it added, and how many of the listed gaps are still open.
- If nobody can be called in for any listed gap, it's disabled, and says why. While a line can't be
  read, the mistakes take the place of the list and its button.

**Ctrl+Z** undoes typing, and Ctrl+Shift+Z or Ctrl+Y redoes it, wherever the focus is:

- **After a button has changed the notation, they do nothing,** and the toast's Undo stays. That's
  the way to take the button back. They do nothing after that Undo, or another tab's edit, either.
- What you type next can be undone, as far back as the text that the button left.
- A run of letters on one line is one step, and so is a run of deletions. The last 1,000 are kept.

In the **grid**:

- A row's heading has its lift and shift, or its person, in full, and wraps if it has to. On a
  phone, at least five days stay in view beside the headings.
- A shift whose name has one or two characters is labeled with that, as it was typed. Any other gets
  its initial, with a number if several such shifts share it. No label is another shift's name or
  label, in upper or lower case, so one that would be gets the next free number: früh, F1 and Fest
  are F2, F1 and F3.

Where the brief is silent, these were chosen:

- A person stays on one lift for a shift. A shift belongs to the day that it starts on, so a night
  shift may end in the first hours of someone's leave. A shift can end at 24:00, but a start at
  24:00 is refused.
- A need is for a named shift. Someone on another shift doesn't count, even if the hours overlap.
- People are swapped between lifts to close gaps. If there are too few, the lifts listed first get
  them.
- Someone is a spare person if there's a shift that they can be there for, and no lift takes them
  for it. They count once that day, even if they run a lift on another shift.
- A rest or a double of exactly the limit is allowed. No rest is measured before a person's first
  shift.
- A double's overlap is the minutes in which more than one of its shifts is going on. Shifts that
  only overlap in the hour that the clocks skip make no bad double. But the later one isn't counted
  or offered, just as it wouldn't be after yesterday's shift.
- A gap is put down to the exceptions that took away or drew off someone who could have closed it.
  If it would be there without them, it's put down to the line that asks for the people. A short
  rest is put down to the exceptions that changed either of its shifts, even back to the pattern's
  own, and to the pattern if both shifts are its own. Where a double's shifts start or end together,
  that's the one that comes first in the day.
- So an exception is always named if deleting it would give the short lift more people, and lines
  that only cause a gap together are named together, unless one calls someone in. Of two lines that
  each keep the same person away, the one that sets that day's duty is named. If several added
  shifts are in the way, all their lines are. If someone's own pattern still has them on another
  shift, yesterday's or today's, their absence can be put down to the pattern, but not to a line for
  today.
- A line that puts someone on a shift that they wouldn't be working that day without it isn't, on
  their account, a cause of any gap on that shift and day, even if it names a lift. It can still
  cause a gap on the shift that it took them from, and a short rest. A line that ties someone to one
  lift, when they'd be on that shift anyway, counts as drawing them off the others, but not
  off that one: a tie is never named for its own lift's gap.
- If the pattern leaves 9h of rest and a line makes that 10h, only the line is named.
- Leave is named if the person could have run the short lift, even when an earlier lift's raised
  need would have taken them, so that deleting the leave wouldn't narrow the gap.
- If someone is given a day off, and a line calls them back to another lift, neither line is named
  for the lift that they'd have run, though deleting both may close its gap.
- **Call in** offers nobody whose shifts would overlap, even with a limit of 0h. So the line that it
  has just written is never the cause of a gap.
- Someone whom **Call in for all** has called in on their day off is a double for that day's later
  gaps. It never goes back on a choice, even if another would have closed more gaps. Afterward the
  list is the whole season's, as it is after **Call in**.
- A rota is never drawn from just some of the lines. While one can't be read, the page keeps the
  last rota and says so, and its buttons won't change or export that.
- A season is at most a year long. A time that the clocks skip counts as 03:00, and one that comes
  twice counts as the first. 29 February is refused in a winter that has none.
- A date with no year gets the one that's nearest to the season. A range that's longer than a year
  needs the year on both ends. "8 Jan, until 12 Jan" is refused, since it could be a list or a
  range.

## Limits

- The notation is in the browser's ordinary storage. A browser that's killed can lose the last
  minute of typing.
- The toast that takes back a button's change goes after 10 seconds, or as soon as you type.
- Thousands of lines slow the page. With 72 people over a year, a press of **Call in for all** that
  added 365 lines took about 1.5 seconds. One that added 13,000 took 15, and each key then took 4.
- Each undo step is a whole text. With 3,000 lines, 100 steps took 12 MB.
- A calendar file has only the current shifts, and cancels none. **Delete the old calendar before
  you import a new one,** or a shift that has since been dropped can stay on the phone.
- Each end of a range gets its year by itself, so one that reaches far outside the season needs the
  years written. In the example, "1 Apr to 30 Sep" is read as 1 Apr 2027 to 30 Sep 2026. It's
  refused with those dates, since any other years would be a guess.
- Where a pattern's own shifts overlap, leave over both days gets all the blame for a gap that's
  there without it. If Anna's pattern has a night until 08:00 and then an early from 07:00, the
  early's gap is put down to her leave alone. Delete that, and the gap is put down to the pattern.
- A name that ends in "also" is still read as a name. So if there's both a Beat and a Beat Also,
  "Beat also works night" is about Beat Also, and **Call in for all** passes Beat over for doubles.
  No person's name can start with "longest double".

## What's proved

The proofs start from a *plan*, which is what the notation has been read into, and stop at the
values that are handed to the page. So for every rule below, reading the notation and drawing the
answer are only tested. Most of the claims are in [rota.stet](site/src/rules/rota.stet).

**Duties**

- A person's place in the pattern depends on the date alone, whatever the exceptions are.
- A person's day lists every exception that names them and that day. If there's none, they follow
  the pattern. Otherwise the lowest line that gives leave sets the day, or else the lowest `works`
  or `off` line, or else the pattern.
- On leave they have no shift. Otherwise they have just the shift that sets the day, if there is
  one, and those of the `also` lines below it, each once and in order of start.

**Lifts**

- Every day has a count for every lift and shift. It needs what the lowest exception for it says,
  or else what the lift's own line does, and never has more people than that.
- Whoever counts toward a lift is qualified for it, works that shift on that day, and isn't still
  on another when it starts. If the lowest line that names the shift sends them to one lift, they
  count toward no other on it. A higher line doesn't hold them.
- Nobody counts twice at the same minute, on one day or across midnight.
- No lift is short while someone qualified is idle on that shift, unless they were sent to another
  lift or are still on another shift. No other placing of that shift's people would narrow a gap,
  except by leaving a lift that's listed earlier with fewer.

**Rests and doubles**

- Every working day after a person's first has one rest, from the last end of the working day before
  it to its own first start. That's marked short exactly when it's under the limit.
- Every day with two or more shifts, and no other, is measured as a double, from its first start to
  its last end. It's marked too long exactly when that's over the limit. Its overlap is the number
  of minutes in which two of its shifts are going on.
- Both are exact to the minute. That's what the wall clock shows, but for the hour that's skipped at
  02:00 on the last Sunday of March, and the one that's repeated on the last Sunday of October.
  [real_time.stet](site/src/rules/real_time.stet) says so, without calling the page's own clock.

**What's shown**

- The season's problems are every gap, short rest and bad double, once each and by date, and nothing
  else. Each has at least one line to show beside. Their totals, for the season and for each day,
  are right.
- A short rest is put down to the lowest exception for the shift at each end of it, unless that line
  only repeats the pattern. If both shifts are the pattern's own, the pattern's line is named. A bad
  double is put down to the lowest exception for each of its shifts. Finding those lines is proved,
  but passing them on to the list and the margin is only tested.
- **Call in** offers exactly those who are qualified, are off by their pattern with no exception,
  and would have enough rest and no overlap on either side.
- As a double, it offers exactly those who are qualified, work that day but not that shift, and
  would have enough rest on either side, no overlap, and a day that's within the limit.
- The grid has a row for every lift and shift that ever needs anyone, with each day's counts, and
  one for every person, with each day's shifts in order, its short rest and its bad double.
- A shift's name of one or two characters is its own label. A longer name's label is never another
  shift's name or label, in upper or lower case. That no two shifts have one name, that such a label
  is the initial, and that each cell and the key get their own shift's label are only tested.
- A person's totals of shifts, doubles, bad doubles and short rests are those of their schedule.
  Leave counts on the days that their pattern has them work. Their hours are the minutes in which
  any of their shifts is going on.

**Call in for all**

- It chooses people only for the gaps that it's given, and only for lifts that they can run.
- It never chooses someone on leave. Nor does it choose someone whom a line gives the day off,
  unless another line already has them work that day.
- It never chooses one person for two shifts that overlap on one day.
- For a single gap, it chooses as many as are missing, or else all who can be called in. Days off
  come first, then the fewest hours, then the first listed. It leaves out any double that it's told
  to pass over, as Beat is for Beat Also.
- The new text is all of the old, and then the added lines.
- The toast's first number counts those lines. Its second counts the given gaps that are still short
  when the new text is read. That the new text can be read is checked on every press.

What joins those steps is only tested: that every listed gap gets its turn and its people, that
earlier calls count toward later gaps so that everyone stays rested, and that each line names the
person, day, shift and lift that were chosen.

**Panics**

A proved rule holds whenever the code gives an answer, but the code could still stop with an error,
which Stet calls a *panic*. Only the clock and the rests are proved never to, on any day from 1970
to 2199.

## What's only tested

- Reading the notation into a plan, and keeping its lines in order. Generated notation is compared
  with a separate model for duties, rests, doubles, needs and each lift's count. It has ranges,
  weekdays, anchors, staggers, offsets, qualifications, `also` lines, lifts' exceptions and both
  changes of the clocks.
- That Swiss clocks really change on those Sundays. The clock is compared with the time zone
  database for 2023 to 2034.
- Which lines a gap is put down to. Generated notation is unrolled again with lines deleted, to look
  both for a line that's wrongly named and for one that's missed. The same goes for a line that's
  missed as the cause of a short rest.
- That no notation makes the page panic. Damaged notation is read, unrolled and exported.
- That each problem is shown beside the lines that were found for it, and the counts in the margin.
  A script in site/test measures those in Chromium, with fonts of 9 to 72 pixels and several zooms.
- Which of several people gets a lift, when the counts would be the same.
- That a button's line reads back as it was meant, and that calling someone in narrows the gap and
  causes no new problem.
- A whole press of **Call in for all**, including which gaps and hours it's given. On generated
  notation it's compared with calling people in one by one. The toast's Undo, and finding whom to
  pass over for a name like Beat Also, are tested on examples.
- That undo and redo only give a text that you had. Typing is drawn at random, and is tried with
  real keys in Chromium around each way in which the page changes the text.
- Spare people, weekend totals, downloads, saving, and all that the page draws, including its words
  for dates and lengths of time.

## The code

In site/src, notation/ reads the text into a plan, and rules/ unrolls it and finds its problems.
preview/ and exports/ work out what's shown and downloaded, call_in_all.stet what that button
writes, and history.stet what undo gives. None of those has vars or views. document.stet and
selection.stet hold the state, and views/ draws it. site/test has a script for the browser's own
settings, which needs node and Chromium.

The page uses Stet's look, code field, panes, data table, tabs, menus, dialogs, toasts, tooltips,
file button, icons and extra/undo. It leaves these:

- **extra/data_table, for the season's grid.** Its columns are a record's fields and at least 48
  pixels wide, where the grid has a narrow column for each day, under months, and two kinds of row.
- **widgets/shortcuts.** It doesn't take Ctrl+Z in a text field. The only other keys are the arrows
  and Escape, which belong to the focused part.
- **widgets/combobox.** A plain select is enough to pick one of a crew.
