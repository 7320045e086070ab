// The main canvas, and what the pointer and the keys do on it. With a drawing tool, one finger or
// the main button draws, and a second finger or any other button pans.
import browser
import shading { Vec2 }
import extra/gestures { Pointers }
import ../picture/space
import ../rules/tower { Bay }
import ./board
import ./floor_colors
import ./lens
import ./marker
import ./signs { Signs }
import ./tools { Stroke, advice_for }
import ./viewpoint

// The ends of a stroke are drawn to a lobby that's within this many pixels.
const snap_pixels = 7.0

pub var canvas: HTMLCanvasElement? = none
var pointers = Pointers.new()

// Where the pointer is in the window, and the bay in which the stroke that it's drawing began.
var cursor: (F64, F64)? = none
var stroke_start: Bay? = none

// A finger can't hover, so the floor that it tapped keeps its figures until the pointer next moves.
var tapped: Bay? = none

// While the keyboard's marker is out, it takes the pointer's place.
pub var marked: Bay? = none

// Where the pointer is in the world, while it's over the tower or is drawing.
pub live pointed_at: Vec2? = point_in_play()

// What letting go would do, or before a press, what a click would.
pub live draft = stroke()?.change(board.layout)

live pointer_note: Text? = if @draft is some(change) {
  change.describe(board.layout)
} else if @stroke_start is not none {
  advice_for(board.tool)
} else {
  none
}

live floor_note: Text? = if @stroke_start is none
    and (@pointed_at.map(space.nearest_bay) else @tapped) is some(bay) {
  floor_colors.note_for(bay.floor)
} else {
  none
}

live note_position =
  (@marked else @tapped).map(bay => viewpoint.camera.pixel_of(space.middle_of(bay))) else @cursor

fn point_in_play() -> Vec2? {
  if @marked is some(bay) { return space.middle_of(bay) }
  (x, y) = try @cursor
  point = viewpoint.camera.point_under(x, y)
  if @stroke_start is not none or space.is_on_tower(point) { point } else { none }
}

fn stroke() -> Stroke? {
  to = space.nearest_bay(try @pointed_at)
  snap = (snap_pixels / viewpoint.camera.pixels_per_floor()).to_int_clamped(0, 3)
  Stroke {
    tool: board.tool,
    from: @stroke_start else to,
    to,
    snap: if @marked is none { snap } else { 0 },
  }
}

pub fn focus() { Window.focus("stage") }

// Drops the stroke that's being drawn, or if there's none, puts the marker away.
pub fn cancel() {
  if @stroke_start is none { @marked = none }
  (@stroke_start, @tapped) = (none, none)
}

fn put_marker_away() {
  if @marked is not none { (@marked, @stroke_start) = (none, none) }
}

fn press(event: PointerEvent) {
  put_marker_away()
  @pointers.press(event)
  (@cursor, @stroke_start, @tapped) = ((event.x, event.y), none, none)
  if board.tool != :look and event.button == 0 and @pointers.count() == 1 {
    @stroke_start = @pointed_at.map(point => space.nearest_bay(point))
  }
}

fn move(event: PointerEvent) {
  put_marker_away()
  (@cursor, @tapped) = ((event.x, event.y), none)
  if @pointers.move(event) is some(motion) and @stroke_start is none { viewpoint.follow(motion) }
}

fn lift(event: PointerEvent) {
  is_tap = @pointers.lift(event)
  if @stroke_start is not none and @draft is some(change) { board.make(change) }
  if is_tap and board.tool == :look and event.button == 0 { inspect() }
  if is_tap and floor_colors.is_on { @tapped = @pointed_at.map(space.nearest_bay) }
  @stroke_start = none

  // The close-up goes back to its subject until the pointer moves again.
  @cursor = none
}

fn abandon(event: PointerEvent) {
  @pointers.cancel(event)
  (@cursor, @stroke_start) = (none, none)
}

fn inspect() {
  point = @pointed_at else return board.select(none)
  bank = board.layout.bank_at(space.nearest_bay(point))
  board.select(bank?.number)
  if bank is none { lens.watch_at(point, board.layout) }
}

fn steer(event: KeyEvent) {
  if event.key == "Enter" {
    if not event.repeat { press_enter() }
  } else if @marked is some(bay) and marker.moved(bay, event) is some(next) {
    @marked = next
  } else {
    viewpoint.pan_by_key(event)
  }

  follow_marker()
}

pub fn follow_marker() {
  if @marked is some(bay) { viewpoint.center_on(space.middle_of(bay)) }
}

// Enter brings the marker out. After that it clicks, or sets one end of a stroke.
fn press_enter() {
  if @marked is none {
    (@marked, @cursor, @stroke_start) = (marker.first_place(viewpoint.camera), none, none)
  } else if board.tool == :look {
    inspect()
    put_marker_away()
  } else if board.tool.is_dragged() and @stroke_start is none {
    @stroke_start = @marked
  } else {
    if @draft is some(change) { board.make(change) }
    @stroke_start = none
  }
}

// A browser follows a tap with a click on whatever is under the finger by then, which may be a card
// that the tap has opened. So that click is prevented, and the canvas takes the focus without it.
pub view Stage() {
  <canvas
    id="stage"
    role="img"
    aria-label="A cutaway tower of two hundred floors. The arrow keys pan, plus and minus zoom, and Enter brings out a marker to draw with."
    tabindex="0"
    class.drawing={board.tool != :look}
    on.mount={@canvas = element}
    on.keydown={steer(event)}
    on.blur={put_marker_away()}
    on.pointerdown={press(event)}
    on.pointermove={move(event)}
    on.pointerup={lift(event)}
    on.pointercancel={abandon(event)}
    on.pointerleave={@cursor = none}
    on.touchend.prevent={focus()}
    on.contextmenu.prevent={}
    on.wheel.prevent={viewpoint.follow(gestures.wheel(event, always_zooms: true))}
  ></canvas>
  <Signs camera={viewpoint.camera} layout={board.layout}/>
  if (@pointer_note else @floor_note) is not none and @note_position is some((x, y)) {
    <p class="stage-note" role="status" style.--x="{x}px" style.--y="{y}px">
      if @pointer_note is some(note) { <span>{note}</span> }
      if @floor_note is some(note) { <span>{note}</span> }
    </p>
  }
}
