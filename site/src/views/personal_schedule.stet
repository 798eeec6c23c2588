// One person's season as a wall calendar.
import icons { Icon }
import ../document
import ../exports/download { save_as }
import ../exports/calendar_file { calendar_file_of }
import ../preview/months { Month, months_of }
import ../preview/totals { totals_for }
import ../rules/calendar { Day, date_of, weekday_of }
import ../rules/plan { PersonId, Shift }
import ../selection
import ../wording
import ./duty_colors { class_for }

pub view PersonalSchedule() {
  live id = document.shown.plan.people.find_where(it => selection.person == it.name) else 0

  <div class="schedule">
    if document.shown.plan.people.is_empty() {
      <p class="empty">"Nobody is in a crew yet."</p>
    } else {
      <Heading id={@id}/>
      <div class="calendar">
        for month in months_of(document.shown.plan.season) { <MonthSheet id={@id} month={month}/> }
      </div>
    }
  </div>
}

view Heading(id: PersonId) {
  live totals = totals_for(document.shown, id)

  fn download() {
    save_as(calendar_file_of(document.shown, id, Clock.now()), "{@totals.name}.ics")
  }

  <header>
    <select aria-label="Person" value={@totals.name} on.change={selection.open_schedule(value)}>
      for person in document.shown.plan.people key person.name {
        <option value={person.name}>{person.name}</option>
      }
    </select>
    <p class="muted">
      "{@totals.crew} · {@totals.shifts.with_noun("shift", "shifts")} · {wording.duration(@totals.minutes)}"
      if @totals.doubles > 0 { " · {@totals.doubles.with_noun("double", "doubles")}" }
    </p>
    <button class="ghost small" disabled={not document.is_current} on.click={download()}>
      <Icon name={icons.calendar_plus}/>"Calendar file"
    </button>
    <button class="ghost small" disabled={not document.is_current} on.click={Window.print()}>
      <Icon name={icons.printer}/>"Print"
    </button>
  </header>
}

view MonthSheet(id: PersonId, month: Month) {
  <section>
    <h3>"{wording.month(month.first)} {date_of(month.first).year}"</h3>
    <div class="weeks" style.--first-column="{weekday_of(month.first) + 1}">
      for name in wording.weekday_names { <small class="muted">{name.first_bytes(3)}</small> }
      for day in month.first..month.first + month.length { <Square id={id} day={day}/> }
    </div>
  </section>
}

view Square(id: PersonId, day: Day) {
  live duties = document.shown.duties(id, day)

  <button
    id="day-{day}"
    class="plain square {class_for(if @duties is [only] { only } else { :off })}"
    class.changed={not document.shown.entry(id, day).changes.is_empty()}
    aria-pressed={selection.day == day}
    on.click={selection.open_day(day, about: document.shown.plan.people[id].name)}
  >
    <span>
      <b>{date_of(day).day}</b>
      if @duties is [only] and only != :off { " {wording.duty(only)} " }
    </span>
    if @duties is [:work(shift)] {
      <Posting id={id} day={day} shift={shift}/>
    } else {
      for shift in document.shown.shifts(id, day) key shift.id {
        <span class="shift {class_for(:work(shift))}">
          <span>" {shift.name} "</span>
          <Posting id={id} day={day} shift={shift}/>
        </span>
      }
    }
    if document.shown.short_rest(id, day) is some(rest) {
      <span class="short-rest-text">"{wording.rest(rest.minutes)} "</span>
    }
    if document.shown.bad_double(id, day) is some(double) {
      <span class="bad-double-text">{wording.fault(double)}</span>
    }
  </button>
}

view Posting(id: PersonId, day: Day, shift: Shift) {
  <span>"{wording.hours(shift)} "</span>
  <span>"{wording.post(document.shown, id, day, shift)} "</span>
}
