# Reviews

Nothing below is still open. The bugs with Ctrl+Z, the font size and shifts' labels are fixed, and
the grid shows long names in full. The owner has decided that the other questions, and the second
review's bug 3, stay as they are. README.md gives them as choices and limits.

## 8 January 2027, at d271835

One bug, in undoing. None was found in the rota's figures.

### What was tried

All of it was on the built page, in Chromium 156 on Linux.

- 1,000 generated resorts against a separate model, over both changes of the clocks, New Year and
  29 February. Every gap, short rest and bad double agreed. So did the lines and both numbers of the
  toast, in 721 presses of **Call in for all**. The model didn't judge which lines get the blame.
- The ticket's cases, about 50 odd or mistyped lines, odd names, and the CSV and calendar file
  across the March change.
- A double click, two presses in a row, a second tab, a reload, Open and New with Undo, the
  keyboard's undo and redo, a phone either way up, the print layout, and notes beside line 1,219.
- 150 people, 30 lifts and 1,500 exceptions over a year. A key took 2 seconds, and a press that
  added 729 lines took 5.

The cases below start from these 16 lines:

    season: 4 Jan 2027 to 10 Jan 2027
    shift early: 07:00-13:00
    shift late: 12:00-18:00
    shift night: 18:00-22:00
    lift Gondola: 1 early
    lift Chair: 1 late
    pattern mornings: early
    pattern afternoons: late
    pattern reserve: off
    crew First: mornings
      Anna: all
    crew Second: afternoons
      Beat: all
    crew Pool: reserve
      Curdin: all
      Daniela: all

### Bug: Ctrl+Z after a button damages the notation, and takes away the toast's Undo

It takes real keys, and an edit in the field since the page was loaded. The field needn't have the
focus when Ctrl+Z is pressed.

**The right answer** in each case is for Ctrl+Z either to give back the text from before the button,
or to do nothing and leave the toast's Undo. README.md says that a button's line "clears the field's
undo history", and that "One Undo gives back exactly the text from before", which the ticket
requires too.

1. **It writes a line that changes the rota.** Add `5 to 7 Jan: Anna leave` and `6 Jan: Curdin off`.
   Select the second of those (Shift+Home) and delete it with Backspace. Click line 17's count, and
   then **Call in for all**, which calls Curdin in for three days. Press Ctrl+Z.

   The three lines stay, and the deleted `6 Jan: Curdin off` appears below them as line 21. It
   overrules that day's call, so Gondola early has 0 of 1 on 6 Jan. The toast goes, and this text,
   which the supervisor never had, is saved. The clicked day's **Call in Curdin** does the same.
2. **It loses a replaced notation.** Type `5 Jan: Anna leave`. Choose **New**, **The example
   resort** and **Replace**, and press Ctrl+Z while the toast offers Undo.

   The text doesn't change, but the toast goes at once. More presses of Ctrl+Z bring nothing back,
   and the old notation is no longer in the browser's storage. The toast goes the same way after
   **Open**, **Call in**, **Call in for all** and changing a duty.
3. **Redo writes text that nobody typed.** Type `5 to 7 Jan: Anna leave`, and press **Call in for
   all** for it. Press Ctrl+Z twice, and then Ctrl+Shift+Z.

   `55 to 7 Jan: Anna leave` appears as line 21, and can't be read. On the example resort, with
   `1 to 7 Mar: Heidi leave`, the same keys add `11 to 7 Mar: Heidi leave`.

### For the owner to decide

README.md gives each of these as a choice or a limit, so they aren't counted as bugs.

- **Should Call in offer a night that runs into leave?** Add `shift snow: 22:00-06:00`,
  `8 Jan: Gondola needs 1 snow` and `9 to 10 Jan: Curdin leave`. **Call in for all** picks Curdin,
  who then works six hours of his leave, though Daniela is free. No problem is shown.
- **Should Call in for all look ahead?** Qualify Daniela for Gondola alone, and add
  `5 Jan: Anna and Beat leave`. It puts Curdin on Gondola and leaves Chair uncovered, though Daniela
  on Gondola and Curdin on Chair would close both gaps. That's the ticket's order, and the toast
  does say that a gap is open.
- **Should a name like Beat Also be refused?** Add `Beat Also: all` to the Pool,
  `8 Jan: Gondola needs 1 night`, `8 Jan: Curdin and Daniela leave` and `8 Jan: Beat Also off`.
  **Call in for all** says that nobody has room for a double, while the clicked day offers **Call in
  Beat (double)**. That button puts Beat Also to work on his granted day off, with no warning.
- **Is 10 seconds enough for Undo?** After that, nothing takes back a press of **Call in for all**
  but deleting its lines by hand, and nothing brings back a notation that Open or New replaced.
- **Should a calendar file cancel dropped shifts?** It has only the current ones, so a phone may go
  on showing a shift that has since become leave. Only README.md warns of that. No phone was tried.

## 8 January 2027, a second review, at 409746e

Three bugs, all in what the page shows. None changes a count or loses data. The code is the same as
in the review above, so its bug is still open.

### What was tried

All of it was on the built page, in Chromium 156 on Linux, and away from what that review tried.

- Which lines get the blame, for 20,429 gaps in 4,000 generated resorts. A separate model deleted
  every combination of exceptions. Each gap's figures agreed, each margin count agreed with the
  list, and no line was missed whose deletion would give the lift more people. It doubted about 75
  answers, and the smallest of each kind were read by hand. They gave bug 3 and two of the questions.
- 2,500 random clicks and edits, with 208 comparisons of the grid or a schedule with a freshly
  loaded page. There was no panic, nothing stale and nothing unsaved.
- The browser's font size and zoom, a touch screen, long names, shifts named by codes, the end of a
  list of 815 problems, and sorting Totals for 120 people.
- 16 invisible or odd characters in 7 places each, links to lines after emoji, and a name that looks
  like a formula in the CSV.
- Storage that's full or cut short, a frozen tab, Back after an edit in another tab, one file opened
  twice, and files in Latin-1 and UTF-16.
- 180 people on 30 lifts for five months, each tied to a lift by a weekly line. With 578 lines and
  2,854 gaps, a key took 5.6 seconds, against 0.7 without the ties. With 60 people it took 0.4.

"The 16 lines" are those in the review above.

### Bug 1: with a larger or smaller browser font, problems show beside the wrong lines

**Input.** Set the browser's font size to Large, which is 20 pixels, under Appearance in its
settings. Open the page, with the example resort. Zooming is a different setting, and was fine.

**The right answer** is each count beside its own line, as it is at Medium. SPEC.md's first sentence
asks for problems "beside the lines that cause them".

**What it did.** Every count and its colored band is too low, and more so further down:

| The count of line   | 18 | 19 | 21 | 24 | 25 | 26 |
|---------------------|----|----|----|----|----|----|
| at Large, is beside | 22 | 24 | 26 | 30 | 31 | 32 |
| at Very large (24)  | 27 | 28 | 31 | 36 | 37 | 39 |
| at Small (12)       | 14 | 14 | 16 | 18 | 19 | 20 |

So at Large, `8 to 14 Feb: Jürg leave` is marked "1 rest" though it causes 2 gaps, and
`crew Valley` is marked "2 gaps" though it causes none. The band for the chosen line is off too.

It also leads to calling someone in for the wrong line. At Large, add these to the 16 lines:

    5 Jan: Anna leave
    6 Jan: Curdin off
    7 Jan: Curdin off
    8 Jan: Daniela off
    9 Jan: Beat leave

Click the "1 gap" beside Beat's leave, and then **Call in for all**. It adds
`5 Jan: Curdin works early on Gondola`, for Anna's leave, and Beat's gap stays. The list's heading
does say line 17. Beat's own count is in the empty space below the text.

### Bug 2: the grid labels a shift with another shift's name

**Input.** In the 16 lines, rename `early` to `F`, `late` to `F1` and `night` to `F2` throughout, as
a supervisor who uses duty codes would.

**The right answer** is for Beat's cells to say F1, which is the shift that he works, or at least
nothing that's the name of another shift.

**What it did.** Beat's cells say **F2**, which is the 18:00 shift, though he starts at 12:00.
Anna's say **F1**, though she works F. The same grid's lift rows say "Gondola F" and "Chair F1", so
F1 means two shifts in one table. Only the key gives it away, with "F2 F1 12:00–18:00".

### Bug 3: leave gets all the blame for a gap that's there without it

This is small, since it takes a pattern whose own shifts overlap.

    season: 4 Jan 2027 to 5 Jan 2027
    shift early: 07:00-13:00
    shift night: 22:00-08:00
    lift Chair: 1 early
    pattern turn: night, early
    crew Main: turn
      Anna: all
    4 to 5 Jan: Anna leave

**The right answer** for the gap on 5 Jan names line 4 or line 5. Without the leave, Anna would
still be on her night at 07:00. README.md says that a gap that would be there without the exceptions
is put down to the line that asks for the people, or in such a case to the pattern.

**What it did.** It names line 8 alone. Delete that line, and Chair early still has 0 of 1, now put
down to line 5. With `5 Jan: Anna leave` in its place, the page rightly names line 4.

### For the owner to decide

- **Should the grid have room for a longer lift name?** In the example, rename Gondola to
  Gletscherbahn. Its early, late and night rows all read "Gletscherbahn …", with no tooltip, so the
  grid doesn't say which shift a count is for. Gondelbahn Sektion 1 and 2 give six rows with the same
  heading. The list of problems and the clicked day still name them.
- **Should a day off that's called back hide a gap's cause?** Add `5 Jan: Anna off` and
  `5 Jan: Anna works early on Chair` to the 16 lines. Gondola's gap is put down to `lift Gondola`,
  and neither new line gets a count, though deleting both closes it. README.md gives this as a
  choice.
- **Should calling someone in twice count as a cause?** Add `5 Jan: Anna leave`,
  `5 Jan: Curdin works early on Chair` and `4 to 6 Jan: Curdin works early on Chair`. The last line
  is named for Gondola's gap too, though Curdin would otherwise be off, and deleting either or both
  of his lines leaves the gap. That follows from README.md's rule for ties.
