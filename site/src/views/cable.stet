// The whole season at a glance, as a lift's cable. Each month starts at a pylon, and a cabin
// hangs from each day that has a problem.
import ../document
import ../preview/months { Month, months_of }
import ../rules/calendar { Day }
import ../rules/problems { Tally, tally_by_day }
import ../selection
import ../wording

pub view Cable() {
  live tallies = tally_by_day(document.all_problems)

  <nav class="cable" aria-label="The season at a glance">
    for month in months_of(document.shown.plan.season) {
      <div class="span" style.flex-grow="{month.length}">
        <svg viewBox="0 0 2 1" preserveAspectRatio="none" aria-hidden="true">
          <path d="M0 0Q1 2 2 0"/>
        </svg>
        <span class="month">{wording.month(month.first).first_bytes(3)}</span>
        for day in month.first..month.first + month.length {
          <Stop day={day} sag={sag_at(day, month)} tally={@tallies.get(day) else Tally {}}/>
        }
      </div>
    }
  </nav>
}

// How far the cable hangs, from 0 at a pylon to 1 midway. It's the parabola that the path draws.
fn sag_at(day: Day, month: Month) -> F64 {
  along = (F64(day - month.first) + 0.5) / F64(month.length)
  4.0 * along * (1.0 - along)
}

// The keyboard reaches the same days through the grid and the list of problems.
view Stop(day: Day, sag: F64, tally: Tally) {
  live label = "{wording.short_date(day)}: {wording.tally(tally)}"

  <button
    class="plain"
    tabindex="-1"
    aria-label={@label}
    data-tip={@label}
    aria-pressed={selection.day == day}
    style.--sag="{sag}"
    on.click={selection.open_day(day)}
  >
    if tally.gaps > 0 { <i class="cabin gaps"></i> }
    if tally.short_rests > 0 { <i class="cabin rests"></i> }
    if tally.bad_doubles > 0 { <i class="cabin doubles"></i> }
  </button>
}
