// A season's months, for the grid, the cable and the schedules.
import ../rules/calendar { Day, date_of }
import ../rules/plan { Season }

// The part of a month that's in the season.
pub data Month { key first: Day, length: Int }

pub fn months_of(season: Season) -> List<Month> {
  var months = List<Month>()
  for day in season.days() {
    if day == season.first or date_of(day).day == 1 { months.push(Month { first: day, length: 0 }) }
    months[months.size - 1].length += 1
  }

  months
}
