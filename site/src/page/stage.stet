// The main canvas. It passes its events on to the pointer, the marker and the viewpoint.
import browser
import extra/gestures
import ./aim
import ./board
import ./marker
import ./note { Note }
import ./pointer
import ./signs { Signs }
import ./viewpoint

pub var canvas: HTMLCanvasElement? = none

pub fn focus() { Window.focus("stage") }

// Drops the stroke that's being drawn, or if there's none, puts the marker away.
pub fn cancel() {
  if aim.is_drawing { aim.end_stroke() } else { aim.put_marker_away() }
  note.pin_to(none)
}

fn steer(key: KeyEvent) {
  if not marker.steer(key) { viewpoint.pan_by_key(key) }
  marker.keep_in_view()
}

// A browser follows a tap with a click on whatever is under the finger by then, which may be a card
// that the tap has opened. So that click is prevented, and the canvas takes the focus without it.
pub view Stage() {
  <canvas
    id="stage"
    role="img"
    aria-label="A cutaway tower of two hundred floors. The arrow keys pan, plus and minus zoom, and Enter brings out a marker to draw with."
    tabindex="0"
    class.drawing={board.tool != :look}
    on.mount={@canvas = element}
    on.keydown={steer(event)}
    on.blur={aim.put_marker_away()}
    on.pointerdown={pointer.press(event)}
    on.pointermove={pointer.move(event)}
    on.pointerup={pointer.lift(event)}
    on.pointercancel={pointer.abandon(event)}
    on.pointerleave={aim.lose_pointer()}
    on.touchend.prevent={focus()}
    on.contextmenu.prevent={}
    on.wheel.prevent={viewpoint.follow(gestures.wheel(event, always_zooms: true))}
  ></canvas>
  <Signs camera={viewpoint.camera} layout={board.layout}/>
  <Note/>
}
