// What "Call in for all" writes, and what it says afterward.
import ./notation/reader { read_notation }
import ./notation/writer { call_line, misread_as_doubles, append_keeping_end }
import ./preview/totals { totals_for }
import ./rules/calls { Gap, calls_for }
import ./rules/rota { Rota, unroll }

// `rota` is the one that `text` gives.
pub fn lines_for(text: Str, rota: Rota, gaps: [Gap]) -> List<Text> {
  minutes = rota.plan.person_ids().map(id => totals_for(rota, id).minutes)
  calls_for(rota, gaps, minutes, misread_as_doubles(text, rota.plan))
    .map(call => call_line(call, rota.plan))
}

pub data Outcome { text: Text, lines_added: Int, gaps_open: Int }

// The gaps are counted in the new text's own rota, so the toast agrees with what the page shows.
pub fn outcome_of(text: Str, lines: [Text], gaps: [Gap]) -> Outcome {
  claim result.text.starts_with(text)
  claim result.text == append_keeping_end(text, lines) and result.lines_added == lines.size
  claim read_notation(result.text) is :plan(read_back)
    and result.gaps_open == count_open(gaps, unroll(read_back))

  longer = append_keeping_end(text, lines)
  :plan(plan) = read_notation(longer) else panic("a line that calls someone in can be read")
  Outcome { text: longer, lines_added: lines.size, gaps_open: count_open(gaps, unroll(plan)) }
}

spec fn is_open(gap: Gap, rota: Rota) -> Bool {
  covers = rota.covers.get(gap.day - rota.plan.season.first) else return false
  any cover in covers {
    cover.demand == gap.cover.demand and cover.staff.size < cover.demand.needed
  }
}

fn count_open(gaps: [Gap], rota: Rota) -> Int {
  claim result == gaps.count(gap => is_open(gap, rota))

  gaps.count(
    gap => rota.covers_on(gap.day).any(it => it.demand == gap.cover.demand and it.missing() > 0)
  )
}

pub fn Outcome.notice(self) -> Text {
  open = if @gaps_open == 0 { "no gap is" } else { @gaps_open.with_noun("gap is", "gaps are") }
  "{@lines_added.with_noun("line was", "lines were")} added, and {open} still open."
}

expect Outcome { text: "", lines_added: 1, gaps_open: 2 }.notice()
  == "1 line was added, and 2 gaps are still open."
