import icons { Icon }
import widgets/dialog
import widgets/toasts
import widgets/tooltips
import ./history { direction_of }
import ./selection
import ./views/file_menu { FileButtons }
import ./views/guide { Guide }
import ./views/problem_list { ProblemList }
import ./views/workspace { Workspace }

view Page() {
  var shows_guide = false

  <div
    class="app"
    on.keydown={
      direction = direction_of(event) else return
      event.prevent_default()
      selection.step(direction)
    }
  >
    <header class="bar dark">
      <h1><span class="mark"><Icon name={icons.cable_car}/></span>"Lift Crew Rota"</h1>
      <button class="ghost" aria-label="Guide" on.click={@shows_guide = true}>
        <Icon name={icons.book_open}/>
        <span class="wide-only">"Guide"</span>
      </button>
      <FileButtons/>
    </header>
    <Workspace/>
    if @shows_guide { <Guide on.close={@shows_guide = false}/> }
    <dialog.ConfirmDialog/>
    <toasts.ToastList/>
    <tooltips.Tooltips/>
  </div>
}
