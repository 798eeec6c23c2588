// Explains one day: who is on each lift, and how each person came by their duty.
import icons { Icon }
import ../document
import ../rules/calendar { Day, clock_change }
import ../rules/coverage { Cover }
import ../rules/problems { Problem }
import ../selection
import ../wording
import ./day_changes { StandIns }
import ./day_people { DayPeople }
import ./line_link { LineLink, QuotedLine }

pub view DayPanel(day: Day) {
  <aside class="day" aria-label="The chosen day">
    <header>
      <h2>{wording.long_date(day)}</h2>
      <Step label="Previous day" to={day - 1}><Icon name={icons.chevron_left}/></Step>
      <Step label="Next day" to={day + 1}><Icon name={icons.chevron_right}/></Step>
      <button class="ghost icon small" aria-label="Close the day" on.click={selection.close_day()}>
        <Icon name={icons.x}/>
      </button>
    </header>
    <div class="body" id="day-details">
      if clock_change(day) > 0 {
        <p class="clocks">"The clocks go forward an hour at 02:00."</p>
      }
      if clock_change(day) < 0 { <p class="clocks">"The clocks go back an hour at 03:00."</p> }
      <DayPeople day={day} group={:chosen}/>
      <Lifts day={day}/>
      <DayPeople day={day} group={:changed}/>
      <DayPeople day={day} group={:unchanged}/>
    </div>
  </aside>
}

view Step(label: Str, to: Day, children: view()) {
  <button
    class="ghost icon small"
    aria-label={label}
    disabled={not document.shown.plan.season.has(to)}
    on.click={selection.open_day(to, about: selection.person)}
  >
    children()
  </button>
}

view Lifts(day: Day) {
  live covers = document.shown.covers_on(day).filter(cover => cover.demand.needed > 0)
  live problems = document.all_problems.filter(problem => problem.day == day)

  <section class="lifts">
    <h3 class="caption">"Lifts"</h3>
    for exception in document.shown.plan.need_exceptions key exception.line {
      if exception.days.has(day) { <QuotedLine line={exception.line}/> }
    }
    if @covers.is_empty() { <p class="muted">"No lift needs anyone."</p> }
    <ul>
      for cover in @covers key (cover.demand.lift, cover.demand.shift.id) {
        <Lift cover={cover} gap={@problems.first_where(it => it.trouble == :gap(cover))}/>
      }
    </ul>
  </section>
}

view Lift(cover: Cover, gap: Problem?) {
  <li class.gap={cover.missing() > 0}>
    <p class="cover">
      <span>"{document.shown.plan.lifts[cover.demand.lift].name} {cover.demand.shift.name} "</span>
      <b class.gap-text={cover.missing() > 0}>"{cover.staff.size}/{cover.demand.needed} "</b>
      <span class="muted">
        {cover.staff.map(id => document.shown.plan.people[id].name).join(", ")}
      </span>
    </p>
    if gap is some(problem) {
      <p class="cause">
        "Caused by "
        for line in problem.lines { <LineLink line={line}/> }
      </p>
      <StandIns day={problem.day} demand={cover.demand}/>
    }
  </li>
}
