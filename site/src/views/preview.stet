// The rota that the notation gives.
import widgets/tabs
import ../document
import ../preview/labels { Labels }
import ../selection
import ../wording
import ./cable { Cable }
import ./day_panel { DayPanel }
import ./duty_colors { class_for }
import ./personal_schedule { PersonalSchedule }
import ./season_grid { SeasonGrid }
import ./totals_table { TotalsTable }

pub view Preview() {
  <div class="preview" on.keydown.escape={selection.close_day()}>
    if document.has_rota {
      <Heading/>
      <Cable/>
      <div class="beside" class.has-day={selection.day is not none}>
        <tabs.Panel id="views" class="main">
          match selection.tab {
            :season => {
              <SeasonGrid/>
              <Legend/>
            }
            :schedule => <PersonalSchedule/>
            :totals => <TotalsTable/>
          }
        </tabs.Panel>
        if selection.day is some(day) { <DayPanel day={day}/> }
      </div>
    }
    if document.mistakes.first() is some(mistake) { <Paused line={mistake.line}/> }
  </div>
}

view Heading() {
  live season = document.shown.plan.season

  <header>
    <tabs.Tabs
      id="views"
      aria-label="Views"
      items={selection.Tab.all}
      selected={selection.tab}
      on.select={selection.choose_tab(value)}
    >
      view label(tab) { {tab.label} }
    </tabs.Tabs>
    <p class="muted wide-only">
      "{wording.date_with_year(@season.first)} – {wording.date_with_year(@season.last())}"
      " · {@season.length.with_noun("day", "days")}"
    </p>
  </header>
}

view Paused(line: Int) {
  <p class="paused" role="status">
    if document.has_rota {
      "This is the last rota that could be read. To bring it up to date, mend "
    } else {
      "To see the rota, mend "
    }
    <button class="link" on.click={selection.edit_line(line)}>"line {line}"</button>
    "."
  </p>
}

view Legend() {
  live labels = Labels(document.shown.plan)

  <ul class="legend" aria-label="Key">
    for shift in document.shown.plan.shifts key shift.id {
      <li>
        <b class={class_for(:work(shift))}>{@labels.for_duty(:work(shift))}</b>
        "{shift.name} {wording.hours(shift)}"
      </li>
    }
    <li><b class={class_for(:leave)}>{@labels.for_duty(:leave)}</b>"leave"</li>
    <li><b class="changed"></b>"exception"</li>
    <li class="short-rest-text">"rest under {wording.duration(document.shown.plan.rest_limit)}"</li>
    if document.shown.has_doubles() {
      <li class="bad-double-text">
        <b class="framed"></b>
        "double that overlaps or is over {wording.duration(document.shown.plan.double_limit)}"
      </li>
    }
  </ul>
}
