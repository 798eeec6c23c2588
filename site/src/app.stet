import icons { Icon }
import extra/panes { Pane, Panes }
import widgets/dialog
import widgets/toasts
import widgets/tooltips
import ./views/editor { Editor }
import ./views/file_menu { FileButtons }
import ./views/guide { Guide }
import ./views/problem_list { ProblemList }
import ./views/preview { Preview }

const side_by_side = [
  Pane { label: "Notation", size: 560, least: 320, collapses: true },
  Pane { label: "Preview", least: 400 },
]

view Page() {
  var shows_guide = false

  <div class="app">
    <header class="bar dark">
      <h1><span class="mark"><Icon name={icons.cable_car}/></span>"Lift Crew Rota"</h1>
      <button class="ghost" aria-label="Guide" on.click={@shows_guide = true}>
        <Icon name={icons.book_open}/>
        <span class="wide-only">"Guide"</span>
      </button>
      <FileButtons/>
    </header>
    <main>
      <Panes panes={side_by_side}>
        view pane(index) {
          if index == 0 { <Notation/> } else { <Preview/> }
        }
      </Panes>
    </main>
    if @shows_guide { <Guide on.close={@shows_guide = false}/> }
    <dialog.ConfirmDialog/>
    <toasts.ToastList/>
    <tooltips.Tooltips/>
  </div>
}

view Notation() {
  <div class="column">
    <Editor/>
    <ProblemList/>
  </div>
}
