// The notation, with notes in its margin beside the lines that cause problems.
import ../document
import ../rules/problems { Tally, tally_by_line }
import ../selection
import ../wording
import ./caret { caret_line }

pub view Editor() {
  live tallies =
    tally_by_line(document.all_problems).map((line, tally) => (line, tally)).sorted_by(it => it.0)

  <div class="editor">
    <div class="sheet">
      <document.Field
        on.move={selection.choose_line(caret_line())}
        on.step={selection.step(value)}
      />
      if selection.line is some(line) and line <= document.text.lines().size {
        <div class="band chosen" id="chosen-line" style.--line="{line}"></div>
      }
      for mistake in document.mistakes key mistake.line {
        <div class="band mistake" style.--line="{mistake.line}">
          <button
            class="plain note"
            aria-label="Line {mistake.line}: mistake"
            data-tip={mistake.message}
            on.click={selection.edit_line(mistake.line)}
          >
            <span class="mistake">"mistake"</span>
          </button>
        </div>
      }
      if document.is_current {
        for (line, tally) in @tallies key line { <Note line={line} tally={tally}/> }
      }
    </div>
  </div>
}

view Note(line: Int, tally: Tally) {
  <div
    class="band"
    class.gaps={tally.gaps > 0}
    class.rests={tally.gaps == 0 and tally.short_rests > 0}
    class.doubles={tally.gaps + tally.short_rests == 0}
    style.--line="{line}"
  >
    <button
      class="plain note"
      aria-label="Line {line}: {wording.tally(tally)}"
      data-tip="This line causes {wording.tally(tally)}"
      on.click={selection.trace_line(line)}
    >
      if tally.gaps > 0 {
        <span class="gaps">{tally.gaps.with_noun("gap", "gaps")}</span>
      }
      if tally.short_rests > 0 {
        <span class="rests">{tally.short_rests.with_noun("rest", "rests")}</span>
      }
      if tally.bad_doubles > 0 {
        <span class="doubles">{tally.bad_doubles.with_noun("double", "doubles")}</span>
      }
    </button>
  </div>
}
