// The page: a picture that fills the window, with its controls laid over it.
import icons { Icon }
import widgets/dialog { ConfirmDialog }
import widgets/toasts { ToastList }
import widgets/tooltips { Tooltips }
import ./page/board
import ./page/clock { Clock }
import ./page/commands { Help }
import ./page/comparison { Comparison }
import ./page/engine
import ./page/floor_colors { ColorKey, ColorSwitch }
import ./page/frame { Framed }
import ./page/inspector { Inspector }
import ./page/ledger { Ledger, Reach }
import ./page/lens { Lens }
import ./page/report { Report }
import ./page/shelf
import ./page/stage { Stage }
import ./page/toolbox { Toolbox }
import ./page/trials { TrialProgress }
import ./page/viewpoint

// No design is deleted without a confirmation.
claim before shelf.delete(_) { dialog.confirm returned true }

view Page() {
  var shows_report = false
  var shows_comparison = false

  <Framed frame={viewpoint.camera.frame} class="dark" on.keydown={commands.press(event)}>
    <Stage/>
    <aside class="panel">
      <h1>"A Tower Full of Elevators"</h1>
      <Clock/>
      <Reach/>
      <Toolbox>
        <button class="worded" on.click={@shows_report = true}>"Report"</button>
        <button aria-label="Help" data-tip="Help" on.click={commands.show_help()}>
          <Icon name={icons.circle_question_mark}/>
        </button>
        <button class="worded compare" on.click={@shows_comparison = true}>"Compare"</button>
        <ColorSwitch/>
      </Toolbox>
      <Ledger/>
    </aside>
    if board.selected_bank is some(bank) { <Inspector key={bank.number} bank={bank}/> }
    <Lens layout={board.layout}>
      <div class="trial-card">
        if not @shows_comparison { <TrialProgress/> }
        <ColorKey/>
      </div>
    </Lens>
    if engine.has_gpu == false { <p class="no-gpu" role="alert">"This page needs WebGPU."</p> }
    if @shows_report { <Report on.close={@shows_report = false}/> }
    if @shows_comparison { <Comparison on.close={@shows_comparison = false}/> }
    <Help/>
    <ConfirmDialog/>
    <ToastList/>
    <Tooltips/>
  </Framed>
}
