// The page: a picture that fills the window, with its controls laid over it.
import widgets/tooltips { Tooltips }
import ./page/clock { Clock }
import ./page/engine
import ./page/ledger { Ledger }
import ./page/lens { Lens }
import ./page/stage { Stage }
import ./rules/blueprints { Blueprint }

view Page() {
  <main class="dark">
    <Stage/>
    <aside class="panel">
      <h1>"A Tower Full of Elevators"</h1>
      <Clock/>
      <Ledger/>
    </aside>
    <Lens layout={Blueprint.sky_lobbies.layout()}/>
    if engine.has_gpu == false { <p class="no-gpu" role="alert">"This page needs WebGPU."</p> }
    <Tooltips/>
  </main>
}
