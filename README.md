# Lift Crew Rota

This page is for a ski resort's lift supervisor. You type your shift patterns, what each lift needs
and the dated exceptions, and it unrolls them into the season's rota. It shows three kinds of
problem, each beside the lines that cause it:

- A *gap* is a lift with too few people on a shift.
- A *short rest* is too little time between someone's working days.
- A *bad double* is a day of two or more shifts that's too long, or whose shifts overlap.

What you type, the *notation*, is kept in your browser and is sent nowhere. The page is written in
Stet, whose pages are experimental, and has only been tried in Chromium.

## Make a rota

You need Stet and node. Run `stet run --watch` in this folder, and open the address that it prints.
The page starts with an example resort. Replace all of the text on the left with this:

```
season: 12 Dec 2026 to 11 Apr 2027
rest: 11h
longest double: 13h
shift early: 07:00-13:30
shift late: 12:00-18:00
shift night: 18:00-00:30
lift Chair: 1 early, 1 late
pattern rolling: 2 early, 2 late, 2 off
crew Valley: rolling, stagger 2
  Anna: Chair
  Beat: Chair
  Curdin: Chair
24 to 27 Dec: Anna leave
every Fri from 8 Jan to 12 Feb: Chair needs 1 night
8 Jan: Beat works night
15 Jan: Curdin also works night
```

Three people can run the Chair. They follow one pattern, each two days behind the one above, and the
last four lines are exceptions to it. The page says "The season has 9 gaps, 1 short rest and 1 bad
double", and counts them in the margin:

- Line 13 causes 4 gaps, one for each day of Anna's leave.
- Line 14 causes 4 gaps, since only two of its six nights have anyone.
- Line 15 causes 1 gap, since it takes Beat off his early.
- Line 16 gives Curdin a double of 17h30, and then only 6h30 of rest.

Click the count beside line 13 to list its problems, and press **Call in for all**. That adds four
lines, which put Beat on the early on 24 and 25 Dec, and Curdin on the late on 26 and 27 Dec.

- **Click a day** to see each person's place in the pattern, and every exception for that day. There
  you can change a duty, add a shift, or call someone in. Each of those just adds a line.
- **Guide** explains all of the notation. The grid rings whatever the exception under the caret
  changes.
- **Schedules** has each person's calendar, to print or to put on a phone. **Totals** compares them.
- **Download** saves the notation, or the rota as CSV.

## What's proved

A proof covers every input, where a test tries some. These proofs start once the notation has been
read, and stop at the values that are handed to the page, so reading and drawing are only tested.
[The rules](#the-rules) give each subject in full.

- **Duties.** No exception shifts anyone's place in the pattern. Each day lists all of a person's
  exceptions, and has just the shifts that those and the pattern give. On leave it has none.
- **Lifts.** Every lift and shift has a count each day, with the right need and never more people
  than that. Whoever counts is qualified, works that shift, isn't still on another, and isn't tied
  to another lift. Nobody counts twice at the same minute, even across midnight. No idle person and
  no other placing could narrow a gap, except by taking from a lift that's listed earlier.
- **Rests and doubles.** Every rest, double and overlap is measured to the minute, through both
  changes of the clocks. A rest is marked short just if it's under its limit, and a double too long
  just if it's over.
- **Problems.** The list has every gap, short rest and bad double, once each and by date, and
  nothing else. Each has at least one line to show beside, and the totals for the season and for
  each day are right. The right lines are found for a short rest and a bad double, apart from the
  choice between two shifts that start or end together.
- **Call in** offers exactly those whom its rule allows, and in that rule's order.
- **Call in for all** only chooses for the gaps that it's given, and only qualified people. It never
  chooses someone who is on leave, or whom the lines leave with a day off that was asked for, or one
  person for shifts that overlap on one day. For a single gap it chooses the right number of people
  in the right order, less any double that it's told to pass over.
- **That button's new text** is all of the old and then the added lines. The toast counts those
  lines, and the given gaps that are still short in the new text. That the new text can be read is
  checked on every press.
- **The grid** has a row with the right counts for every lift and shift that ever needs anyone. It
  has one for every person, with each day's shifts in order, its short rest and its bad double.
- **Labels.** A shift's name of one or two characters is its own label. A longer name's label is
  never another shift's name or label, in upper or lower case.
- **Totals** has each person's right shifts, hours, leave, doubles, bad doubles and short rests.

A proved rule holds whenever the code gives an answer, but the code could still stop with an error,
which Stet calls a *panic*. Only the clock and the rests are proved never to, on any day from 1970
to 2199.

## What's only tested

- **Reading the notation,** with its lines in order, is compared with a separate model of duties,
  rests, doubles, needs and each lift's count. The generated notation has ranges, weekdays, anchors,
  staggers, offsets, qualifications, `also` lines, lifts' exceptions and both changes of the clocks.
- **The Sundays on which Swiss clocks change** are compared with the time zone database for 2023 to
  2034.
- **The lines that a gap is put down to** are tested by deleting lines from generated notation, to
  look for one that's wrongly named or missed. That also looks for a missed cause of a short rest.
- **The list and the margin** are tested to show each problem beside the lines that were found for
  it. A script measures the margin in Chromium, with fonts of 9 to 72 pixels and several zooms.
- **A button's line** is tested to read back with the person, day, shift and lift that were meant.
  A call is tested to narrow its gap and to cause no new problem.
- **A whole press of Call in for all** is compared with calling people in one by one. That covers
  which gaps and hours it's given, that every gap gets its turn, and that earlier calls count toward
  later gaps, so that everyone stays rested.
- **Undo and redo** are tested to give only a text that you had, with random typing, and with real
  keys in Chromium around each way in which the page changes the text.
- **Damaged notation** is read, unrolled and exported, to test that none makes the page panic.
- **Everything else** is tested, mostly on examples. That includes who gets a lift when the counts
  would be the same, spare people, weekend totals, the toast's Undo, whom to pass over for a double,
  that no two shifts have one name, the initials in labels, which label each cell and the key get,
  downloads, saving, and all that the page draws and words.

## The rules

### What must always hold

- A dated exception beats the pattern, and doesn't shift the rest of the cycle.
- Nobody counts toward two lifts at the same minute, or toward one that they aren't qualified for.
- Rest is measured in exact minutes, across midnight and across a change of the Swiss clocks.
- Every double that's too long or overlaps is shown, and no other.
- Calling someone in narrows that gap, and causes no new problem.
- Undo and redo only ever give a text that you really had.
- A count in the margin is beside the line that it's for, at any font size or zoom.
- The grid never passes one shift off as another.

### Dates, times and names

- A rota is never drawn from just some of the lines. While one can't be read, the page keeps the
  last rota and says so, and its buttons won't change or export that. The mistakes take the place of
  the list of problems and its button.
- A season is at most a year long. 29 February is refused in a winter that has none.
- A date with no year gets the one that's nearest to the season, and each end of a range gets its
  year by itself. So a range needs both years if it's longer than a year, or reaches far outside the
  season. In the example, "1 Apr to 30 Sep" is read as 1 Apr 2027 to 30 Sep 2026, and is refused
  with those dates, since any other years would be a guess.
- "8 Jan, until 12 Jan" is refused, since it could be a list or a range.
- A shift belongs to the day that it starts on, so a night may end in the first hours of someone's
  leave. A shift can end at 24:00, but a start at 24:00 is refused.
- The clocks skip an hour at 02:00 on the last Sunday of March, and repeat one on the last Sunday of
  October. A time that's skipped counts as 03:00, and one that comes twice counts as the first.
- A name that ends in "also" is read as a name. If there's both a Beat and a Beat Also, "Beat also
  works night" is about Beat Also, even when the clicked day's button writes it. So **Call in for
  all** passes Beat over for doubles.
- No person's name can start with "longest double".

### A person's day

- Leave beats everything, and the lowest line that gives it sets the day. Otherwise the lowest
  `works` or `off` line does, or else the pattern. `also works` lines below that add a shift, and
  those above are overruled.
- Changing a duty on the clicked day replaces the whole day.
- Nobody has the same shift twice in a day. The lowest line that names a shift decides whether it's
  *tied* to a lift, and `on` ties that shift alone.

### Staffing the lifts

- A lift needs what the lowest exception for that day and shift says, or else what its own line
  does. A need is for a named shift, so someone on another doesn't count, even if the hours overlap.
- Each shift is staffed on its own, and a person stays on one lift for it. People are swapped
  between lifts to close gaps, unless they're tied. If there are too few, the lifts listed first get
  them.
- Nobody counts for a shift that starts while they're still on another, today's or yesterday's,
  whether or not they counted there. That holds even if the two only overlap in the hour that the
  clocks skip. Of two that start together, the one whose `shift` line comes first counts.
- Someone is a *spare person* if there's a shift that they can be there for, and no lift takes them
  for it. They count once that day, even if they run a lift on another shift.

### Rests and doubles

- A rest runs from the last end of one working day to the first start of the next, so there's none
  before a person's first shift. Time between one day's shifts is a break, and never a short rest.
- A day with two or more shifts is a *double*, and runs from its first start to its last end, in
  exact minutes. Its overlap is the minutes in which more than one of its shifts is going on, which
  leaves out the hour that the clocks skip.
- A rest is short if it's under `rest`, which is 11h if it's left out. A double is bad if it's over
  `longest double`, which is 13h if it's left out, or if it has an overlap. Exactly the limit is
  allowed, and a single shift is never too long.
- A bad double is one problem for each person and day.

### Which lines get the blame

A **bad double** is put down to the lowest exception for each of the day's shifts.

A **short rest** is put down to the lowest exception for the shift at each of its ends. That
includes a line that changes a shift back to the pattern's own, but not one that only repeats the
pattern. The pattern is named if both shifts are its own, so if it leaves 9h and a line makes that
10h, only the line is named. Where a double's shifts start or end together, the one that comes first
in the day is the rest's end.

A **gap** is put down to the exceptions that took away or drew off someone who could have closed it.
If it would be there without them, it's put down to the line that asks for the people.

- An exception is always named if deleting it would give the short lift more people. Lines that only
  cause a gap together are named together, unless one calls someone in.
- Leave is named if the person could have run the short lift, even when an earlier lift's raised
  need would have taken them, so that deleting the leave wouldn't narrow the gap.
- Of two lines that each keep the same person away, the one that sets that day's duty is named. If
  several added shifts are in the way, all their lines are.
- A line that ties someone to one lift, when they'd be on that shift anyway, draws them off the
  others. It's never named for its own lift's gap.
- A line that puts someone on a shift that they wouldn't otherwise work that day isn't, on their
  account, a cause of any gap on that shift and day, even if it names a lift. It can still cause a
  gap on the shift that it took them from, and a short rest.
- If someone is given a day off, and a line calls them back to another lift, neither line is named
  for the lift that they'd have run, though deleting both may close its gap.
- If someone's own pattern still has them on another shift, yesterday's or today's, their absence
  can be put down to the pattern, but not to a line for today. Leave over both days gets all the
  blame, though the gap is there without it. Say that Anna's pattern has a night until 08:00 and
  then an early from 07:00. The early's gap is put down to such leave alone, and to the pattern once
  the leave is deleted.

### Calling people in

**Call in,** on the clicked day, offers those who are qualified for the lift and have an ordinary
day off, which is one that the pattern gives and no exception names. Then it offers, as a double,
those who are qualified and work that day but not that shift. Each group is in the order that it's
listed.

With the shift added, a person needs enough rest on both sides, and a double has to be within its
limit. None of their shifts may overlap, even with a rest limit of 0h, or in the hour that the
clocks skip. So the line that it has just written is never the cause of a gap.

**Call in for all** is above one line's list if that has a gap, and never above the whole season's.

- It goes through the listed gaps in order, and no others. For each it calls in as many people as
  it's short of, or else all that there are, from those whom **Call in** would offer by then. So
  someone whom it has called in on their day off is a double for that day's later gaps.
- People with a day off come before doubles. Then it takes whoever had the fewest hours in Totals
  before the press, and then whoever is listed first. It never goes back on a choice, even if
  another would have closed more gaps.
- It only adds **Call in**'s own lines, at the end, in the order that they were chosen. It keeps any
  blank lines at the end of the text, where the clicked day's buttons drop them.
- Its toast says how many lines it added, and how many of the listed gaps are still open.
- If nobody can be called in for any listed gap, it's disabled, and says why.

After either button, the list is the whole season's.

### Undoing

- When a button changes the notation, one Undo on its toast gives back exactly the text from before.
  The toast goes after 10 seconds, or as soon as you type.
- Ctrl+Z undoes typing, and Ctrl+Shift+Z or Ctrl+Y redoes it, wherever the focus is. A run of
  letters on one line is one step, and so is a run of deletions. The last 1,000 steps are kept.
- After a button has changed the notation, those keys do nothing, and the toast's Undo stays. They
  do nothing after that Undo, or another tab's edit, either. What you type next can be undone, as
  far back as the text that was left.

### The grid, the totals and the downloads

- A row's heading has its lift and shift, or its person, in full, and wraps if it has to. On a
  phone, at least five days stay in view beside the headings.
- A shift whose name has one or two characters is labeled with that, as it was typed. Any other gets
  its initial, with a number if several such shifts share it. No label is another shift's name or
  label, in upper or lower case, so one that would be gets the next free number: früh, F1 and Fest
  are F2, F1 and F3.
- Totals count every shift, and hours count each minute once. Leave only counts on days that the
  pattern would have had the person work.
- The CSV has a row for each shift, with the rest on the day's first.
- A calendar file has an event for each current shift, and cancels none. **Delete the old calendar
  before you import a new one,** or a shift that has since been dropped can stay on the phone.

### Limits of storage and speed

- The notation is in the browser's ordinary storage. A browser that's killed can lose the last
  minute of typing.
- Thousands of lines slow the page. With 72 people over a year, a press of **Call in for all** that
  added 365 lines took about 1.5 seconds. One that added 13,000 took 15, and each key then took 4.
- Each undo step is a whole text. With 3,000 lines, 100 steps took 12 MB.

## The code

    stet prove --thorough
    stet test --thorough --scripts    # needs node and Chromium
    stet release                      # writes the site to site/dist

The code is in site/src. document.stet and selection.stet hold the state, and views/ draws it. These
have no vars or views:

- **notation/** reads the text into a *plan*, and its writer.stet words the buttons' lines.
- **rules/** unrolls the plan and finds its problems. plan.stet has the usual limits, and
  [rota.stet](site/src/rules/rota.stet) has most of the claims.
  [real_time.stet](site/src/rules/real_time.stet) says what an exact minute is, without calling the
  page's own clock.
- **rules/causes/** finds the lines to blame. gaps.stet does that for a gap, from who is kept away
  (absences.stet) and what would happen without some lines (scene.stet). rests_and_doubles.stet has
  the proved part.
- **rules/stand_ins.stet** says who can be called in, rules/calls.stet chooses among them for
  several gaps, and call_in_all.stet writes those calls.
- **preview/** works out the grid's rows, the labels, the months and the totals, and **exports/**
  the downloads. wording.stet puts values into words, and history.stet keeps the undo steps.

A file's tests are beside it, and undo.tests has the page's tests of undo. The tests share the
resorts in notation/samples.tests, and open the page with pages.tests. They generate resorts with
rules/crowded_resort.tests, and with rules/model.tests, which has the separate model. site/test has
a script for the browser's own settings.

The page uses Stet's look, code field, panes, data table, tabs, menus, dialogs, toasts, tooltips,
file button, icons and extra/undo. It doesn't use these:

- **extra/data_table** doesn't suit the season's grid. Its columns are a record's fields and at
  least 48 pixels wide, where the grid has a narrow column for each day, under months, and two kinds
  of row.
- **widgets/shortcuts** doesn't take Ctrl+Z in a text field. The only other keys are the arrows and
  Escape, which belong to the focused part.
- **widgets/combobox** isn't needed, since a plain select is enough to pick one of a crew.
