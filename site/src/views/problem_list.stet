// The list under the notation, which has its mistakes or else the rota's problems.
import icons { Icon }
import ../call_in_all { lines_for, outcome_of }
import ../document
import ../rules/calls { Gap, gaps_among }
import ../rules/problems { Problem, Trouble, tally }
import ../selection
import ../wording
import ./line_link { LineLink }

pub view ProblemList() {
  <section class="problems" aria-label="Problems">
    if document.is_current { <Problems/> } else { <Mistakes/> }
  </section>
}

view Mistakes() {
  <header><h2>"{document.mistakes.size.with_noun("line", "lines")} can't be read"</h2></header>
  <ul>
    for mistake in document.mistakes key mistake.line {
      <li class="mistake">
        <button class="link" on.click={selection.edit_line(mistake.line)}>
          "line {mistake.line}"
        </button>
        <p>{mistake.message}</p>
      </li>
    }
  </ul>
}

view Problems() {
  live of_line =
    document.all_problems.filter(it => selection.traced_line is some(line) and it.lines.has(line))
  live listed = if @of_line.is_empty() { document.all_problems } else { @of_line }
  live gaps_of_line = gaps_among(@of_line)

  <header>
    if selection.traced_line is some(line) and not @of_line.is_empty() {
      <h2>"Line {line} causes {wording.tally(tally(@listed))}"</h2>
      <button class="link" on.click={selection.choose_line(none)}>"Show all"</button>
    } else {
      <h2>"The season has {wording.tally(tally(@listed))}"</h2>
    }
  </header>
  if not @gaps_of_line.is_empty() { <CallInForAll gaps={@gaps_of_line}/> }
  if @listed.is_empty() {
    <p class="all-clear">
      <Icon name={icons.circle_check}/>
      "Every lift has the people that it needs, and no rest is under {wording.duration(document.shown.plan.rest_limit)}."
      if document.shown.has_doubles() {
        " No double overlaps or is over {wording.duration(document.shown.plan.double_limit)}."
      }
    </p>
  }
  <ul>
    for place, problem in @listed key place row_height 28 { <ProblemRow problem={problem}/> }
  </ul>
}

view CallInForAll(gaps: [Gap]) {
  live lines = lines_for(document.text, document.shown, gaps)

  fn add_lines() {
    outcome = outcome_of(document.text, @lines, gaps)
    document.replace_text(outcome.text, outcome.notice())
    selection.show_line(document.text.lines().size)
  }

  <div class="call-in">
    <button class="primary small" disabled={@lines.is_empty()} on.click={add_lines()}>
      "Call in for all"
    </button>
    if @lines.is_empty() {
      <p>{wording.nobody_to_call_in}</p>
    }
  </div>
}

view ProblemRow(problem: Problem) {
  <li class="problem">
    <button class="link date" on.click={selection.open_problem(problem)}>
      {wording.short_date(problem.day)}
    </button>
    <Description trouble={problem.trouble}/>
    for line in problem.lines { <LineLink line={line}/> }
  </li>
}

view Description(trouble: Trouble) {
  <p class="description">
    match trouble {
      :gap(cover) => {
        "{document.shown.plan.lifts[cover.demand.lift].name} {cover.demand.shift.name} has "
        <span class="gap-text">"{cover.staff.size} of {cover.demand.needed}"</span>
      }
      :short_rest(person, rest) => {
        "{document.shown.plan.people[person].name} has "
        <span class="short-rest-text">{wording.rest(rest.minutes)}</span>
      }
      :bad_double(person, double) => {
        "{document.shown.plan.people[person].name}'s "
        <span class="bad-double-text">{wording.fault(double)}</span>
      }
    }
  </p>
}
