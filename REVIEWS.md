# Reviews

## 8 January 2027, at d271835

One bug, in undoing. None was found in the rota's figures.

### What was tried

All of it was on the built page, in Chromium 156 on Linux.

- 1,000 generated resorts against a separate model, over both changes of the clocks, New Year and
  29 February. Every gap, short rest and bad double agreed. So did the lines and both numbers of the
  toast, in 721 presses of **Call in for all**. The model didn't judge which lines get the blame.
- The ticket's cases, about 50 odd or mistyped lines, odd names, and the CSV and calendar file
  across the March change.
- A double click, two presses in a row, a second tab, a reload, Open and New with Undo, the
  keyboard's undo and redo, a phone either way up, the print layout, and notes beside line 1,219.
- 150 people, 30 lifts and 1,500 exceptions over a year. A key took 2 seconds, and a press that
  added 729 lines took 5.

The cases below start from these 16 lines:

    season: 4 Jan 2027 to 10 Jan 2027
    shift early: 07:00-13:00
    shift late: 12:00-18:00
    shift night: 18:00-22:00
    lift Gondola: 1 early
    lift Chair: 1 late
    pattern mornings: early
    pattern afternoons: late
    pattern reserve: off
    crew First: mornings
      Anna: all
    crew Second: afternoons
      Beat: all
    crew Pool: reserve
      Curdin: all
      Daniela: all

### Bug: Ctrl+Z after a button damages the notation, and takes away the toast's Undo

It takes real keys, and an edit in the field since the page was loaded. The field needn't have the
focus when Ctrl+Z is pressed.

**The right answer** in each case is for Ctrl+Z either to give back the text from before the button,
or to do nothing and leave the toast's Undo. README.md says that a button's line "clears the field's
undo history", and that "One Undo gives back exactly the text from before", which the ticket
requires too.

1. **It writes a line that changes the rota.** Add `5 to 7 Jan: Anna leave` and `6 Jan: Curdin off`.
   Select the second of those (Shift+Home) and delete it with Backspace. Click line 17's count, and
   then **Call in for all**, which calls Curdin in for three days. Press Ctrl+Z.

   The three lines stay, and the deleted `6 Jan: Curdin off` appears below them as line 21. It
   overrules that day's call, so Gondola early has 0 of 1 on 6 Jan. The toast goes, and this text,
   which the supervisor never had, is saved. The clicked day's **Call in Curdin** does the same.
2. **It loses a replaced notation.** Type `5 Jan: Anna leave`. Choose **New**, **The example
   resort** and **Replace**, and press Ctrl+Z while the toast offers Undo.

   The text doesn't change, but the toast goes at once. More presses of Ctrl+Z bring nothing back,
   and the old notation is no longer in the browser's storage. The toast goes the same way after
   **Open**, **Call in**, **Call in for all** and changing a duty.
3. **Redo writes text that nobody typed.** Type `5 to 7 Jan: Anna leave`, and press **Call in for
   all** for it. Press Ctrl+Z twice, and then Ctrl+Shift+Z.

   `55 to 7 Jan: Anna leave` appears as line 21, and can't be read. On the example resort, with
   `1 to 7 Mar: Heidi leave`, the same keys add `11 to 7 Mar: Heidi leave`.

### For the owner to decide

README.md gives each of these as a choice or a limit, so they aren't counted as bugs.

- **Should Call in offer a night that runs into leave?** Add `shift snow: 22:00-06:00`,
  `8 Jan: Gondola needs 1 snow` and `9 to 10 Jan: Curdin leave`. **Call in for all** picks Curdin,
  who then works six hours of his leave, though Daniela is free. No problem is shown.
- **Should Call in for all look ahead?** Qualify Daniela for Gondola alone, and add
  `5 Jan: Anna and Beat leave`. It puts Curdin on Gondola and leaves Chair uncovered, though Daniela
  on Gondola and Curdin on Chair would close both gaps. That's the ticket's order, and the toast
  does say that a gap is open.
- **Should a name like Beat Also be refused?** Add `Beat Also: all` to the Pool,
  `8 Jan: Gondola needs 1 night`, `8 Jan: Curdin and Daniela leave` and `8 Jan: Beat Also off`.
  **Call in for all** says that nobody has room for a double, while the clicked day offers **Call in
  Beat (double)**. That button puts Beat Also to work on his granted day off, with no warning.
- **Is 10 seconds enough for Undo?** After that, nothing takes back a press of **Call in for all**
  but deleting its lines by hand, and nothing brings back a notation that Open or New replaced.
- **Should a calendar file cancel dropped shifts?** It has only the current ones, so a phone may go
  on showing a shift that has since become leave. Only README.md warns of that. No phone was tried.
