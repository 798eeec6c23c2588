// Everyone's totals side by side, to see whether the work is shared fairly.
import extra/data_table { column }
import ../document
import ../preview/totals { totals_for }
import ../selection
import ../wording

pub view TotalsTable() {
  live rows = document.shown.plan.person_ids().map(id => totals_for(document.shown, id))
  live columns = [
    column("name", "Name", width: 102, cell_class: "wrap"),
    column("crew", "Crew", width: 84, cell_class: "wrap"),
    column("shifts", "Shifts", width: 70, numeric: true),
    column("doubles", "Doubles", width: 94, numeric: true),
    column("minutes", "Hours", width: 74, numeric: true),
    column("weekend_shifts", "Sat & Sun", width: 96, numeric: true),
    column("leave_days", "Leave", width: 72, numeric: true),
    column("short_rests", "Short rests", width: 98, numeric: true),
  ]
  live table = data_table.table(@rows, row => row.name, @columns, is_paged: false)

  <div class="totals">
    <data_table.Table table={@table} label="Totals" empty="Nobody is in a crew yet.">
      view cell(row, field) {
        match field {
          "name" => <button class="link" on.click={selection.open_schedule(row.name)}>
            {row.name}
          </button>
          "minutes" => "{wording.duration(row.minutes)}"
          "doubles" => {
            "{row.doubles}"
            if row.bad_doubles > 0 {
              <span class="bad-double-text">" ({row.bad_doubles} bad)"</span>
            }
          }
          "short_rests" => <span class.short-rest-text={row.short_rests > 0}>
            {row.short_rests}
          </span>
          else => "{@table.cell_text(row, field)}"
        }
      }
    </data_table.Table>
  </div>
}
