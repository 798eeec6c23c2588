// The people in the day's panel, each with their place in the pattern and their exceptions.
import ../document
import ../rules/calendar { Day }
import ../rules/doubles { Double }
import ../rules/plan { Pattern, PersonId }
import ../rules/rests { Rest }
import ../selection
import ../wording
import ./day_changes { AddShiftMenu, DutyMenu }
import ./duty_colors { class_for }
import ./line_link { QuotedLine }

pub table Group | heading: Str? {
  chosen        | none
  changed       | "With exceptions"
  unchanged     | "On their pattern"
}

pub view DayPeople(day: Day, group: Group) {
  live members = document.shown.plan.person_ids().filter(id => group_of(id, day) == group)

  if not @members.is_empty() {
    <section>
      if group.heading is some(heading) { <h3 class="caption">{heading}</h3> }
      <ul>
        for id in @members { <Person id={id} day={day}/> }
      </ul>
    </section>
  }
}

fn group_of(id: PersonId, day: Day) -> Group {
  if selection.person == document.shown.plan.people[id].name { return :chosen }
  if document.shown.entry(id, day).changes.is_empty() { :unchanged } else { :changed }
}

view Person(id: PersonId, day: Day) {
  live person = document.shown.plan.people[id]
  live entry = document.shown.entry(id, day)
  live duties = document.shown.duties(id, day)

  <li class="person">
    <div class="summary">
      <b>{@person.name}</b>
      <span class="post muted">
        if @duties is [:work(shift)] { {wording.post(document.shown, id, day, shift)} }
      </span>
      <AddShiftMenu day={day} person={@person.name} worked={document.shown.shifts(id, day)}/>
      <DutyMenu day={day} person={@person.name} duties={@duties}/>
    </div>
    if document.shown.double(id, day) is some(double) {
      <Shifts id={id} day={day} double={double}/>
    }
    <Cycle pattern={@person.pattern} position={@entry.position}/>
    for change in @entry.changes key change.line {
      <QuotedLine line={change.line} is_overruled={@entry.is_overruled(change)}/>
    }
    if document.shown.rest_before(id, day) is some(rest) { <RestLine rest={rest} side="before"/> }
    if document.shown.rest_after(id, day) is some(rest) and rest.is_short {
      <RestLine rest={rest} side="after"/>
    }
  </li>
}

view Shifts(id: PersonId, day: Day, double: Double) {
  for shift in document.shown.shifts(id, day) key shift.id {
    <p class="shift">
      <span class="name {class_for(:work(shift))}">"{shift.name} "</span>
      <span>"{wording.hours(shift)} "</span>
      <span class="muted">{wording.post(document.shown, id, day, shift)}</span>
    </p>
  }
  if double.is_bad() {
    <p class="double bad-double-text">"This {wording.fault(double)}"</p>
  } else {
    <p class="double muted">"A double of {wording.duration(double.minutes)}"</p>
  }
}

view Cycle(pattern: Pattern, position: Int) {
  <div class="cycle">
    <p class="position">
      "Day {position + 1} of {pattern.days.size} in {pattern.name}: {wording.duty(pattern.days[position])}"
    </p>
    <span class="beads">
      for at, duty in pattern.days key at {
        <i class={class_for(duty)} class.here={at == position}></i>
      }
    </span>
  </div>
}

view RestLine(rest: Rest, side: Str) {
  <p class="rest" class.short-rest-text={rest.is_short} class.muted={not rest.is_short}>
    "{wording.rest(rest.minutes)} {side}"
  </p>
}
