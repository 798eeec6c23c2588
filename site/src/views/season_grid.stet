// The season as a grid, with a column for each day and a row for each lift's shift and each person.
import locale
import ../document
import ../preview/months { months_of }
import ../preview/season_rows { CoverRow, PersonRow, cover_rows, person_rows, spare_people }
import ../rules/calendar { Day, date_of, is_weekend }
import ../selection
import ../wording
import ./duty_colors { class_for }

const day_pixels = 32

pub view SeasonGrid() {
  live season = document.shown.plan.season

  // The grid opens at the chosen day, or else at today if that's in the season.
  task scroll_to_start {
    today = locale.local_date(Clock.now())?.day_number()
    day = selection.day else today else return
    if @season.has(day) {
      Window.scroll("season", max(day - @season.first - 2, 0) * day_pixels, 0)
    }
  }

  <div class="scroller" id="season" style.--day="{day_pixels}px" style.--days="{@season.length}">
    <div class="sheet">
      <Table days={@season.days()}/>
      // Coloring a <col> instead would have the browser lay out the whole table at each click.
      if selection.day is some(day) {
        <div class="chosen" style.--column="{day - @season.first}"></div>
      }
    </div>
  </div>
}

view Table(days: List<Day>) {
  live people = person_rows(document.shown)

  <table class="season" aria-label="The season's rota">
    <colgroup>
      <col class="names"/>
      for day in days { <col class.weekend={is_weekend(day)}/> }
    </colgroup>
    <Heading days={days}/>
    <tbody>
      for row in cover_rows(document.shown) key (row.lift, row.shift.id) { <Covers row={row}/> }
      <tr class="spare">
        <th scope="row">"Spare people"</th>
        for day in days {
          <td><Tile day={day} text="{spare_people(document.shown, day).size}"/></td>
        }
      </tr>
      for place, row in @people {
        if @people.get(place - 1)?.crew != row.crew {
          <tr class="crew"><th scope="row">{row.crew}</th><td colspan={days.size}></td></tr>
        }
        <Duties row={row}/>
      }
    </tbody>
  </table>
}

view Heading(days: List<Day>) {
  <thead>
    <tr class="months">
      <td class="corner" rowspan="2"><small>"Click any day"</small></td>
      for month in months_of(document.shown.plan.season) {
        <th colspan={month.length}><span>{wording.month(month.first)}</span></th>
      }
    </tr>
    <tr class="days">
      for day in days {
        <th scope="col"><DayButton day={day}/></th>
      }
    </tr>
  </thead>
}

// Tab stops at just one day, and the arrows move from there.
view DayButton(day: Day) {
  live is_tab_stop = day == (selection.day else document.shown.plan.season.first)

  fn step(days: Int) {
    selection.open_day(day + days, about: selection.person)
    if selection.day is some(open) { Window.focus("day-{open}") }
  }

  <button
    class="plain"
    id="day-{day}"
    aria-label={wording.long_date(day)}
    aria-pressed={selection.day == day}
    tabindex={if @is_tab_stop { 0 } else { -1 }}
    on.click={selection.open_day(day)}
    on.keydown.left.prevent={step(-1)}
    on.keydown.right.prevent={step(1)}
  >
    <small>{wording.weekday(day).first_bytes(2)}</small>
    {date_of(day).day}
  </button>
}

view Covers(row: CoverRow) {
  <tr class="covers" class.traced={selection.line == row.line}>
    <th scope="row">"{row.lift} "<small>{row.shift.name}</small></th>
    for cell in row.cells {
      <td
        class.idle={cell.needed == 0}
        class.gap={cell.present < cell.needed}
        class.changed={cell.changed_by is not none}
        class.traced={cell.changed_by is some(line) and selection.line == line}
      >
        <Tile
          day={cell.day}
          text={if cell.needed == 0 { "·" } else { "{cell.present}/{cell.needed}" }}
        />
      </td>
    }
  </tr>
}

view Duties(row: PersonRow) {
  <tr
    class="duties"
    class.stacked={row.cells.any(cell => cell.double is not none)}
    class.traced={selection.line == row.line}
  >
    <th scope="row">
      <button
        class="plain"
        aria-label="{row.name}'s schedule"
        on.click={selection.open_schedule(row.name)}
      >
        {row.name}
      </button>
    </th>
    for cell in row.cells {
      <td
        class={class_for(cell.duty)}
        data-tip={(cell.double?.fault).map(double => "{row.name}'s {wording.fault(double)}")}
        class.underlined={cell.short_rest is not none}
        class.framed={cell.double?.fault is not none}
        class.changed={not cell.changed_by.is_empty()}
        class.traced={cell.changed_by.any(line => selection.line == line)}
      >
        <Tile day={cell.day} text={cell.label} person={row.name}/>
        if cell.double is some(double) {
          for place, mark in double.later key place {
            <Tile day={cell.day} text={mark.label} person={row.name} class={class_for(mark.duty)}/>
          }
        }
        if cell.short_rest is some(rest) {
          length = wording.rest(rest.minutes)
          <i
            class="short-rest"
            role="img"
            aria-label={length}
            data-tip={length}
            style.--reach="{cell.day - rest.since}"
          ></i>
        }
      </td>
    }
  </tr>
}

// Clicking a tile is a shortcut for the pointer. The keyboard has the buttons in the heading.
view Tile(day: Day, text: Str, person: Text? = none, class: HtmlName? = none) {
  <span class={class} role="presentation" on.click={selection.open_day(day, about: person)}>
    {text}
  </span>
}
