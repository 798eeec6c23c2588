import icons { Icon }
import widgets/tooltips
import ./views/editor { Editor }
import ./views/problem_list { ProblemList }

view Page() {
  <div class="app">
    <header class="bar dark">
      <h1><span class="mark"><Icon name={icons.cable_car}/></span>"Lift Crew Rota"</h1>
    </header>
    <main><Notation/></main>
    <tooltips.Tooltips/>
  </div>
}

view Notation() {
  <div class="column">
    <Editor/>
    <ProblemList/>
  </div>
}
