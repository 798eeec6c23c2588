// Lays out the notation and its preview: side by side if there's room, or else one at a time.
import extra/panes { Pane }
import ../selection
import ./editor { Editor }
import ./preview { Preview }
import ./problem_list { ProblemList }

const side_by_side = [
  Pane { label: "Notation", size: 560, least: 320, collapses: true },
  Pane { label: "Preview", least: 400 },
]

// Only the styles change with the window, so that the field keeps its caret and its undo history.
pub view Workspace() {
  <main>
    <selection.Halves layout={side_by_side}>
      view half(index) {
        <div class="half" class.behind={(index == 0) != selection.shows_notation}>
          if index == 0 { <Notation/> } else { <Preview/> }
        </div>
      }
    </selection.Halves>
  </main>
  <div class="switch segmented">
    <button aria-pressed={selection.shows_notation} on.click={selection.show_notation(true)}>
      "Notation"
    </button>
    <button aria-pressed={not selection.shows_notation} on.click={selection.show_notation(false)}>
      "Rota"
    </button>
  </div>
}

view Notation() {
  <div class="column">
    <Editor/>
    <ProblemList/>
  </div>
}
