// Lays out the notation and its preview: side by side if there's room, or else one at a time.
import extra/panes { Pane, Panes }
import ../selection
import ./editor { Editor }
import ./preview { Preview }
import ./problem_list { ProblemList }

const wide_window = "(min-width: 1000px)"

const side_by_side = [
  Pane { label: "Notation", size: 560, least: 320, collapses: true },
  Pane { label: "Preview", least: 400 },
]

pub view Workspace() {
  var is_wide = Window.matches_media(wide_window)

  task follow_window {
    loop {
      await Window.wait_for(["resize"])
      @is_wide = Window.matches_media(wide_window)
    }
  }

  if @is_wide {
    <main>
      <Panes panes={side_by_side}>
        view pane(index) {
          if index == 0 { <Notation/> } else { <Preview/> }
        }
      </Panes>
    </main>
  } else {
    <OneAtATime/>
  }
}

// The other half is only hidden, so that the field keeps its caret and its undo history.
view OneAtATime() {
  <main>
    <div class="half" hidden={not selection.shows_notation}><Notation/></div>
    <div class="half" hidden={selection.shows_notation}><Preview/></div>
  </main>
  <div class="switch segmented">
    <button aria-pressed={selection.shows_notation} on.click={selection.show_notation(true)}>
      "Notation"
    </button>
    <button aria-pressed={not selection.shows_notation} on.click={selection.show_notation(false)}>
      "Rota"
    </button>
  </div>
}

view Notation() {
  <div class="column">
    <Editor/>
    <ProblemList/>
  </div>
}
