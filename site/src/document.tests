// The text is saved at every key, so one that made the page panic would do so at every visit.
import ./exports/calendar_file { calendar_file_of }
import ./exports/spreadsheet { spreadsheet_of }
import ./notation/samples { rolling_resort }
import ./preview/season_rows { cover_rows, person_rows, spare_people }
import ./preview/totals { totals_for }
import ./rules/stand_ins { offers_for }

const sample = rolling_resort([
  "shift watch: 22:00-07:30",
  "crew Summit: rolling , offset -1 , anchor 1 Jan",
  "  Zoë: none , offset 2",
  "every Mon to Wed from 5 Jan to 9 Jan: Anna and Jürg work watch on Piz Chair",
  "Tue 5 to 6.1.2027 , 8 Jan: Beat on leave",
  "6 to 9 Jan: Beat also works night on Gondola",
  "longest double: 12h",
  "from 9 Jan: all need 2 night , 0 early",
])

expect read_notation(sample) is :plan(_)

const odd_words: [Str] = [
  "", "\n", ":", "#", "0", "999", "-999", "65535", "99999999999999999999", "0h", "65535h", "24:00",
  "00:00-23:59", "23:59-23:58", "29.2.", "1996", "2198", "until", "closed", "\u{feff}", "😀",
]

// A word of the sample gives way to another of its words, or to an odd one.
data Slip { place: u16, word: u16 }
type Slips = List<Slip> where it.size <= 3

test "any notation has its mistakes marked, or can be unrolled, shown and exported" (slips: Slips) {
  var parts = sample.split(' ').list().map(part => Text(part))
  choices = odd_words.map(word => Text(word)) + parts
  for slip in slips {
    parts[Int(slip.place) % parts.size] = choices[Int(slip.word) % choices.size]
  }

  typed = parts.join(" ")
  match read_notation(typed) {
    :mistakes(found) => for mistake in found {
      expect mistake.start <= mistake.end <= typed.lines()[mistake.line - 1].size
    }
    :plan(found) => expect_shown(unroll(found))
  }
}

fn expect_shown(rota: Rota) {
  (people, days) = (rota.plan.person_ids(), rota.plan.season.days())
  expect person_rows(rota).size == people.size
  expect cover_rows(rota).all(row => row.cells.size == days.size)
  expect days.all(day => spare_people(rota, day).size <= people.size)
  expect spreadsheet_of(rota).lines().size
    == 1 + people.sum(id => days.sum(day => max(rota.shifts(id, day).size, 1)))
  for problem in problems_of(rota) {
    :gap(gap) = problem.trouble else continue
    expect offers_for(rota, problem.day, gap.demand).all(call => not gap.staff.has(call.person))
  }

  for id in people {
    events = calendar_file_of(rota, id, Moment.epoch()).lines().count(it => it == "BEGIN:VEVENT")
    expect events == totals_for(rota, id).shifts
  }
}
