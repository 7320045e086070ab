// Where on the stage the architect is aiming, with the pointer or with the keyboard's marker, and
// what a click or a stroke there does. pointer.stet and marker.stet turn events into these steps.
import shading { Vec2 }
import ../picture/space
import ../rules/tower { Bay }
import ./board
import ./lens
import ./tools { Stroke }
import ./viewpoint

// The ends of a stroke are drawn to a lobby that's within this many pixels.
const snap_pixels = 7.0

// A place in the window.
pub data Pixel { x: F64, y: F64 }

// The pointer and the marker never aim at once. Whichever takes over drops the other's stroke.
type Aim =
  | away
  // The pointer is on the stage, and may be panning it. That ends when it's lifted or leaves.
  | hovering(Pixel)
  // The pointer is drawing, and `to` is none while it's off the stage. That ends when it's lifted
  // or interrupted, at another press, or with Escape.
  | dragging(from: Bay, to: Pixel?)
  // The marker is out, and has a `from` between the two Enters of a stroke. It goes when the
  // pointer moves or presses, when the focus leaves, after a look, or with Escape if it's not
  // drawing.
  | marking(from: Bay?, at: Bay)

var current = Aim.away

pub live cursor: Pixel? = match @current {
  :hovering(pixel) => pixel
  :dragging(_, to) => to
  :away | :marking(_, _) => none
}

pub live marked: Bay? = if @current is :marking(_, bay) { bay } else { none }

live stroke_start: Bay? = match @current {
  :dragging(from, _) => from
  :marking(from, _) => from
  :away | :hovering(_) => none
}

pub live is_drawing = @stroke_start is not none

// Where the aim is in the world, while it's on the tower or is drawing.
pub live pointed_at: Vec2? = point_in_play()
pub live pointed_bay: Bay? = @pointed_at.map(space.nearest_bay)

// What letting go would do, or before a press, what a click would.
pub live draft = stroke()?.change(board.layout)

fn point_in_play() -> Vec2? {
  if @marked is some(bay) { return space.middle_of(bay) }
  pixel = try @cursor
  point = viewpoint.camera.point_under(pixel.x, pixel.y)
  if @is_drawing or space.is_on_tower(point) { point } else { none }
}

fn stroke() -> Stroke? {
  to = try @pointed_bay
  snap = (snap_pixels / viewpoint.camera.pixels_per_floor()).to_int_clamped(0, 3)
  Stroke {
    tool: board.tool,
    from: @stroke_start else to,
    to,
    snap: if @marked is none { snap } else { 0 },
  }
}

// ## The pointer

pub fn press_pointer(pixel: Pixel) { @current = :hovering(pixel) }

pub fn move_pointer(pixel: Pixel) {
  @current = if @current is :dragging(from, _) { :dragging(from, pixel) } else { :hovering(pixel) }
}

pub fn lose_pointer() {
  match @current {
    :hovering(_) => @current = :away
    :dragging(from, _) => @current = :dragging(from, none)
    :away | :marking(_, _) => {}
  }
}

// ## The marker

// Brings it out, or moves it along with its stroke.
pub fn mark(bay: Bay) {
  @current = :marking(if @current is :marking(from, _) { from } else { none }, bay)
}

pub fn put_marker_away() {
  if @current is :marking(_, _) { @current = :away }
}

// ## Strokes and clicks

// A stroke can only begin on the tower.
pub fn begin_stroke() {
  match @current {
    :hovering(pixel) => @current = :dragging(@pointed_bay else return, pixel)
    :marking(_, bay) => @current = :marking(bay, bay)
    :away | :dragging(_, _) => {}
  }
}

pub fn end_stroke() {
  @current = match @current {
    :dragging(_, some(pixel)) | :hovering(pixel) => :hovering(pixel)
    :dragging(_, none) | :away => :away
    :marking(_, bay) => :marking(none, bay)
  }
}

pub fn make_draft() {
  if @draft is some(change) { board.make(change) }
}

// What Look does: it opens a bank's card, or else turns the close-up to a worker or a lobby.
pub fn inspect() {
  point = @pointed_at else return board.select(none)
  bank = board.layout.bank_at(space.nearest_bay(point))
  board.select(bank?.number)
  if bank is none { lens.watch_at(point, board.layout) }
}
