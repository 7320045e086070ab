// Runs the trials that are wanted, one at a time, on another of the device's cores.
import worker
import ../rules/agenda { minute }
import ../rules/layout { Layout }
import ../rules/lineup { Entrant }
import ../rules/trial { Trial }
import ./board
import ./floor_colors
import ./results
import ./shelf

// A trial reports its progress after so many of the tower's seconds.
const stride = 15 * minute

pub live entrants = lineup.of(board.layout, shelf.kept.all)

// The layouts that Compare has asked for, and that haven't been tried yet.
var asked_for: List<Layout> = []

live wanted = @entrants.filter(
  entrant => @asked_for.has(entrant.layout) or (entrant.origin == :present and floor_colors.is_on)
)

live waiting = @wanted.filter(entrant => results.is_loaded and results.of(entrant.layout) is none)

live on_trial: Layout? = @waiting.first()?.layout

// How far that trial has got. It's none while the browser can't start it.
var percent: Int? = 0

pub fn ask_for_all() {
  @asked_for = @entrants.map(entrant => entrant.layout).filter(layout => results.of(layout) is none)
}

task try_next {
  restart on @on_trial

  layout = copy (@on_trial else return)
  @percent = 0
  loop {
    var kept = await worker.keep(() => Trial.new(layout)) else {
      @percent = none
      await sleep(5s)
      continue
    }

    loop {
      match await kept.run((edit trial) => trial.advance(stride)) {
        :under_way(done) => @percent = done
        :over(outcome) => {
          @asked_for.retain(other => other != layout)
          return results.add(outcome)
        }
      }
    }
  }
}

pub view TrialProgress() {
  entrant = @waiting.first() else return

  if @percent is some(percent) {
    <label class="progress">
      <span>"On trial: {entrant.mention()}"</span>
      <progress max="100" value={percent}></progress>
    </label>
  } else {
    <p class="caution" role="alert">"The trial couldn't be loaded. Trying again…"</p>
  }
}
