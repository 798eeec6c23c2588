// What the supervisor is looking at.
import extra/panes { Pane, Panes }
import ./document
import ./history { Direction }
import ./rules/calendar { Day }
import ./rules/plan { LineNumber }
import ./rules/problems { Problem }

pub table Tab | label: Str {
  season      | "Season"
  schedule    | "Schedules"
  totals      | "Totals"
}

pub var tab = Tab.season

pub fn choose_tab(chosen: Tab) { @tab = chosen }

// A narrow window shows either the notation or the rota.
pub var shows_notation = false

pub fn show_notation(is_shown: Bool) { @shows_notation = is_shown }

// This is empty until the divider is moved. The notation's width is 0 while it's collapsed.
var pane_widths: List<Int> = []

// This view is here because only a var's own file can tie the panes to it.
pub view Halves(layout: [Pane], half: view(Int)) {
  <Panes panes={layout} sizes={edit @pane_widths}>
    view pane(index) { half(index) }
  </Panes>
}

var chosen_day: Day? = none

// An edit can leave the chosen day outside the season.
pub live day: Day? = if @chosen_day is some(it) and document.shown.plan.season.has(it) {
  it
} else {
  none
}

// This is a name, since an edit can move people about in the plan's list.
pub var person: Text? = none

pub fn open_schedule(name: Str) { (@tab, @person) = (Tab.schedule, Text(name)) }

pub fn open_day(chosen: Day, about: Text? = none) {
  if not document.shown.plan.season.has(chosen) { return }
  (@chosen_day, @shows_notation) = (chosen, false)

  // Opening a day that's about nobody mustn't swap the schedule that's showing.
  if about is not none or @tab != :schedule { @person = about }
  Window.scroll_into_view("day-{chosen}")
  Window.scroll("day-details", 0, 0)
}

pub fn open_problem(problem: Problem) {
  match problem.trouble {
    :gap(_) => open_day(problem.day)
    :short_rest(id, _) | :bad_double(id, _) =>
      open_day(problem.day, about: document.shown.plan.people[id].name)
  }
}

pub fn close_day() {
  if @day is some(open) { Window.focus("day-{open}") }
  @chosen_day = none
}

// The grid rings the cells that this line changes.
pub var line: LineNumber? = none

// The list has only this line's problems. Moving the caret doesn't narrow it, or typing on one
// line would hide what that does to the others.
pub var traced_line: LineNumber? = none

pub fn choose_line(chosen: LineNumber?) { (@line, @traced_line) = (chosen, none) }

pub fn trace_line(chosen: LineNumber) {
  (@line, @traced_line) = (chosen, chosen)
  first = document.all_problems.first_where(problem => problem.lines.has(chosen)) else return
  Window.scroll_into_view("day-{first.day}")
}

pub fn show_line(chosen: LineNumber) {
  choose_line(chosen)
  Window.scroll_into_view("chosen-line")
}

// Puts the caret at the end of the line.
pub fn edit_line(chosen: LineNumber) {
  lines = document.text.lines()
  edit_after(lines[..min(chosen, lines.size)].join("\n"))
  show_line(chosen)
}

// Undoes or redoes some typing, and shows where that was.
pub fn step(direction: Direction) {
  before_caret = document.step(direction) else return
  edit_after(before_caret)
  show_line(before_caret.count("\n") + 1)
}

fn edit_after(before_caret: Str) {
  @shows_notation = true
  if @pane_widths.first() == 0 { @pane_widths = [] }
  Window.focus("notation")
  Window.place_caret("notation", before_caret)
}
