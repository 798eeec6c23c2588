// The rota that the notation gives.
import ../document
import ../preview/season_rows { letters_for }
import ../selection
import ../wording
import ./cable { Cable }
import ./day_panel { DayPanel }
import ./duty_colors { class_for }
import ./season_grid { SeasonGrid }

pub view Preview() {
  <div class="preview" on.keydown.escape={selection.close_day()}>
    if document.has_rota {
      <Cable/>
      <div class="beside">
        <div class="main">
          <SeasonGrid/>
          <Legend/>
        </div>
        if selection.day is some(day) { <DayPanel day={day}/> }
      </div>
    }
    if document.mistakes.first() is some(mistake) { <Paused line={mistake.line}/> }
  </div>
}

view Paused(line: Int) {
  <p class="paused" role="status">
    if document.has_rota {
      "This is the last rota that could be read. To bring it up to date, mend "
    } else {
      "To see the rota, mend "
    }
    <button class="link" on.click={selection.edit_line(line)}>"line {line}"</button>
    "."
  </p>
}

view Legend() {
  live letters = letters_for(document.shown.plan.shifts.map(shift => shift.name))

  <ul class="legend" aria-label="Key">
    for shift in document.shown.plan.shifts key shift.id {
      <li>
        <b class={class_for(:work(shift))}>{@letters[shift.id]}</b>
        "{shift.name} {wording.hours(shift)}"
      </li>
    }
    <li><b class="duty-leave">"✕"</b>"leave"</li>
    <li><b class="changed"></b>"exception"</li>
    <li class="short-rest-text">"rest under {wording.duration(document.shown.plan.rest_limit)}"</li>
  </ul>
}
