// The keyboard's shortcuts, and the help sheet that lists them.
import widgets/dialog
import widgets/shortcuts { Command, Listener }
import ./board
import ./clock
import ./lens
import ./marker
import ./stage
import ./tools { Tool }
import ./viewpoint

type Action =
  | pick_up(Tool)
  | pause
  | skip
  | follow
  | next_lobby
  | undo
  | redo
  | demolish
  | cancel
  | help

live commands: List<Command<Action>> = [
  Command { id: Action.pick_up(:look), label: "Look", keys: "1" },
  Command { id: Action.pick_up(:local), label: "Draw a local", keys: "2" },
  Command { id: Action.pick_up(:express), label: "Draw an express", keys: "3" },
  Command { id: Action.pick_up(:lobby), label: "Make a lobby", keys: "4" },
  Command { id: Action.pick_up(:stops), label: "Paint stops", keys: "5" },
  Command { id: Action.pick_up(:demolish), label: "Demolish", keys: "6" },
  Command { id: Action.demolish, label: "Demolish the selected bank", keys: "delete" },
  Command { id: Action.cancel, label: "Cancel a drag", keys: "escape" },
  Command { id: Action.undo, label: "Undo", keys: "mod+z" },
  Command { id: Action.redo, label: "Redo", keys: "mod+shift+z" },
  Command { id: Action.pause, label: "Pause", keys: "p" },
  Command { id: Action.skip, label: "Skip to the next rush", keys: "s" },
  Command { id: Action.follow, label: "Follow someone", keys: "f" },
  Command { id: Action.next_lobby, label: "Watch the next lobby", keys: "l" },
  Command { id: Action.help, label: "Help", keys: "?" },
]

var listener = Listener()
var shows_help = false

pub fn show_help() { @shows_help = true }

pub fn press(event: KeyEvent) {
  chosen = @listener.press(event, @commands) else {
    if viewpoint.zoom_by_key(event) { marker.keep_in_view() }
    return
  }

  match chosen {
    :pick_up(tool) => {
      board.pick_up(tool)
      stage.focus()
    }
    :pause => clock.toggle_pause()
    :skip => clock.skip_ahead()
    :follow => lens.follow_someone()
    :next_lobby => lens.watch_next_lobby(board.layout)
    :undo => board.step_back()
    :redo => board.step_forward()
    :demolish => board.demolish_selected()
    :cancel => {
      stage.cancel()
      board.select(none)
    }
    :help => show_help()
  }
}

pub view Help() {
  if @shows_help {
    <dialog.Dialog class="help" aria-label="Help" on.close={@shows_help = false}>
      <h2 tabindex="-1" autofocus>"How the tower works"</h2>
      <p>
        "It has a desk for each of forty thousand workers, until you start drawing. A shaft takes four desks from every floor of offices that it passes, and a lobby takes two whole floors. Offices that can't be reached turn red."
      </p>
      <p>
        "Riders plan their own transfers, and call a car for the floor that they want. Each is given the car that will delay everyone least, of those that they can walk to in time. They wear their floor's color, so look closely and you'll see them being sorted. Anyone who is quoted a wait of over twenty minutes gives up. Those who book stay in the queue, though later calls may make their wait longer."
      </p>
      <p>
        "The banner traces every car's height. The last few minutes are next to the tower, and this morning is out at the far end. Full cars leave brighter threads."
      </p>
      <p>
        "Compare runs each design's first day unseen, and lists its figures and its worst floors. You can keep the present tower there, under a name. To see where to build, switch on Color floors, and point at a floor or tap it."
      </p>
      <p class="wide-only">
        "To draw with the keyboard, pick a tool by its number, and press Enter for a marker. The arrows move it, ten at a time with Shift. Enter then clicks, or sets each end of a drag, and Escape puts it away."
      </p>
      <shortcuts.Sheet commands={@commands} class="wide-only"/>
      <footer><button on.click={@shows_help = false}>"Back to the tower"</button></footer>
    </dialog.Dialog>
  }
}
