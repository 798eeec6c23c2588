// The controls that change a day. Each writes a line, so the notation stays the whole truth.
import icons { Icon }
import widgets/menus
import ../document
import ../notation/writer { added_shift_line, call_line, exception_line, append_trimming_end }
import ../rules/calendar { Day }
import ../rules/coverage { Demand }
import ../rules/plan { Duty, Shift }
import ../rules/stand_ins { offers_for }
import ../selection
import ../wording
import ./duty_colors { class_for }

fn add_line(line: Str) {
  document.replace_text(append_trimming_end(document.text, line), "Added “{line}”.")
  selection.show_line(document.text.lines().size)
}

pub view StandIns(day: Day, demand: Demand) {
  live offers = offers_for(document.shown, day, demand)

  <div class="stand-ins">
    if @offers.is_empty() { {wording.nobody_to_call_in} }
    for call in @offers key call.person {
      <button
        class="small"
        disabled={not document.is_current}
        on.click={add_line(call_line(call, document.shown.plan))}
      >
        "Call in {document.shown.plan.people[call.person].name}"
        if call.is_double { " (double)" }
      </button>
    }
  </div>
}

// Each choice replaces the whole day, so one of a double's own shifts is a change too.
pub view DutyMenu(day: Day, person: Str, duties: [Duty]) {
  live choices = document.shown.plan.shifts.map(shift => Duty.work(shift)) + [:off, :leave]
  live name: Text = if duties is [only] { wording.duty(only) } else { "double" }
  live color: HtmlName = if duties is [only] { class_for(only) } else { "double" }

  // No other line can beat leave, so there's nothing to offer.
  if duties is [:leave] or not document.is_current {
    <span class="duty {@color}">{@name}</span>
  } else {
    <menus.Menu class="plain duty {@color}" aria-label="Change {person}'s {@name}">
      view label() {
        {@name}
        <Icon name={icons.chevron_down}/>
      }
      for choice in @choices.filter(it => duties != [it]) key wording.duty(choice) {
        <menus.MenuItem
          on.click={
            add_line(exception_line(day, person, choice))
            selection.open_day(day, about: Text(person))
          }
        >
          {wording.duty(choice)}
        </menus.MenuItem>
      }
    </menus.Menu>
  }
}

pub view AddShiftMenu(day: Day, person: Str, worked: [Shift]) {
  live choices = document.shown.plan.shifts.filter(shift => not worked.has(shift))

  if document.is_current and not worked.is_empty() and not @choices.is_empty() {
    <menus.Menu class="plain add" aria-label="Add a shift for {person}" data-tip="Add a shift">
      view label() { <Icon name={icons.plus}/> }
      for shift in @choices key shift.id {
        <menus.MenuItem
          on.click={
            add_line(added_shift_line(day, person, shift))
            selection.open_day(day, about: Text(person))
          }
        >
          {shift.name}
        </menus.MenuItem>
      }
    </menus.Menu>
  }
}
