// The page: a picture that fills the window, with its controls laid over it.
import icons { Icon }
import widgets/toasts { ToastList }
import widgets/tooltips { Tooltips }
import ./page/board
import ./page/clock { Clock }
import ./page/commands { Help }
import ./page/engine
import ./page/inspector { Inspector }
import ./page/ledger { Ledger }
import ./page/lens { Lens }
import ./page/report { Report }
import ./page/stage { Stage }
import ./page/toolbox { Toolbox }

view Page() {
  var shows_report = false

  <main class="dark" on.keydown={commands.press(event)}>
    <Stage/>
    <aside class="panel">
      <h1>"A Tower Full of Elevators"</h1>
      <Clock/>
      <Toolbox>
        <button class="worded" on.click={@shows_report = true}>"Report"</button>
        <button aria-label="Help" data-tip="Help" on.click={commands.show_help()}>
          <Icon name={icons.circle_question_mark}/>
        </button>
      </Toolbox>
      <Ledger/>
    </aside>
    if board.selected_bank is some(bank) { <Inspector bank={bank}/> }
    <Lens layout={board.layout}/>
    if engine.has_gpu == false { <p class="no-gpu" role="alert">"This page needs WebGPU."</p> }
    if @shows_report { <Report on.close={@shows_report = false}/> }
    <Help/>
    <ToastList/>
    <Tooltips/>
  </main>
}
