// How the window is shared among the controls, the whole view of the tower and the close-up. A wide
// window has a panel on its left, and a narrow one has a bar above and a bar below.
import shading { Vec2, vec2 }
import extra/gestures { Placement }
import ../picture/space
import ../rules/tower { street }

// These are in CSS pixels. `Framed` hands them to style.css, so this is the place to change them.
const side_panel = 300.0
const clock_row = 48.0
const reach_row = 30.0
const tool_row = 44.0
const wide_margin = 14.0
const narrow_margin = 6.0

// What a card or the close-up leaves between itself and a bar, or the roof of the street's hall.
const gap = 4.0

// The room that the bars get, with a little to spare. Besides its tools, the lower one has padding
// and a row of commands, whose height is up to Stet's look. frame.tests checks that they fit.
const top_bar = clock_row + reach_row + 2.0
const bottom_bar = tool_row + 66.0

// A media query can't read a variable, so style.css repeats this, and frame.tests compares them.
const narrow_window = 760.0

// The close-up has this size in a narrow window, and this share of a wide one's width.
const small_close_up_width = 176.0
const small_close_up_height = 210.0
const close_up_share = 0.3
const least_close_up_width = 260.0
const most_close_up_width = 520.0

// The close-up keeps so many of the world's units from a wall, for the stairs, and so many pixels
// from the end of the street's hall.
const wall_clearance: F32 = 2
const hall_clearance = 2.0

// A rectangle of the window, in CSS pixels.
pub data Patch { left: F64, top: F64, right: F64, bottom: F64 }

pub fn Patch.around(x: F64, y: F64, width: F64, height: F64) -> Patch {
  Patch {
    left: x - width / 2.0,
    top: y - height / 2.0,
    right: x + width / 2.0,
    bottom: y + height / 2.0,
  }
}

pub fn Patch.holds(self, other: Patch) -> Bool {
  @left <= other.left and other.right <= @right and @top <= other.top and other.bottom <= @bottom
}

pub fn Patch.overlap(self, other: Patch) -> Patch? {
  (left, right) = (max(@left, other.left), min(@right, other.right))
  (top, bottom) = (max(@top, other.top), min(@bottom, other.bottom))
  if left < right and top < bottom { Patch { left, top, right, bottom } } else { none }
}

// The window's size.
pub type Frame { pub readonly width: F64, pub readonly height: F64 }

pub fn Frame.new(width: Int, height: Int) -> Frame {
  Frame { width: F64(max(width, 1)), height: F64(max(height, 1)) }
}

fn Frame.is_narrow(self) -> Bool { @width < narrow_window }

// The part of the window that the panel and the bars leave clear.
pub fn Frame.clearing(self) -> Patch {
  if @is_narrow() {
    Patch { left: 0.0, top: top_bar, right: @width, bottom: @height - bottom_bar }
  } else {
    Patch { left: side_panel, top: 0.0, right: @width, bottom: @height }
  }
}

// The tower stands clear of the controls, and leaves the rest of the sky to the weave. The numbers
// are in the world's units: how much of it has to show, and how far in the tower's foot is.
pub fn Frame.whole_view(self) -> Placement {
  if @is_narrow() {
    scale = max(min((@height - top_bar - bottom_bar) / 230.0, @width / 140.0), 0.5)
    return Placement { x: 52.0 * scale, y: @height - bottom_bar, scale }
  }

  scale = min(@height / 246.0, (@width - side_panel) / 170.0)
  Placement { x: side_panel + 70.0 * scale, y: @height - 14.0 * scale, scale }
}

// The room that the close-up has. It's in the sky to the right of the whole view's tower, and is
// narrower than usual if it has to be.
pub fn Frame.close_up_room(self) -> Patch {
  if @is_narrow() { @room_under_top_bar() } else { @room_in_lower_corner() }
}

fn Frame.room_under_top_bar(self) -> Patch {
  (top, right) = (top_bar + gap, @width - narrow_margin)
  bottom = min(top + small_close_up_height, @height - bottom_bar - gap)
  Patch { left: max(right - small_close_up_width, @beside_wall(bottom)), top, right, bottom }
}

fn Frame.room_in_lower_corner(self) -> Patch {
  (right, lowest) = (@width - wide_margin, @height - wide_margin)
  usual_width = (@width * close_up_share).clamp(least_close_up_width, most_close_up_width)
  left = max(right - usual_width, @beside_wall(lowest))

  // The street's hall is wider than the floors above it, so the close-up may have to end above it.
  (hall_end, hall_roof) =
    pixel_of(@whole_view(), vec2(space.half_width_of_lobby(street), -space.hall_height))
  bottom = if left < hall_end + hall_clearance { hall_roof - gap } else { lowest }
  Patch { left, top: wide_margin, right, bottom }
}

// Just clear of the right wall, from this height up. No floor overhangs a lower one.
fn Frame.beside_wall(self, y: F64) -> F64 {
  floor = space.nearest_bay(point_under(@whole_view(), 0.0, y)).floor
  pixel_of(@whole_view(), vec2(space.half_width_of(floor) + wall_clearance, 0)).0
}

pub fn point_under(place: Placement, x: F64, y: F64) -> Vec2 {
  (across, down) = place.point_under(x, y)
  vec2(F32(across), F32(down))
}

pub fn pixel_of(place: Placement, point: Vec2) -> (F64, F64) {
  (place.x + F64(point.x) * place.scale, place.y + F64(point.y) * place.scale)
}

// The page's outermost element, which gives these measurements to style.css.
pub view Framed(frame: Frame, children: view(), ...main) {
  live room = frame.close_up_room()

  <main
    style.--side-panel="{side_panel}px"
    style.--clock-row="{clock_row}px"
    style.--reach-row="{reach_row}px"
    style.--tool-row="{tool_row}px"
    style.--top-bar="{top_bar}px"
    style.--bottom-bar="{bottom_bar}px"
    style.--wide-margin="{wide_margin}px"
    style.--narrow-margin="{narrow_margin}px"
    style.--bar-gap="{gap}px"
    style.--lens-width="{@room.right - @room.left}px"
    style.--lens-height="{@room.bottom - @room.top}px"
    style.--lens-right="{@room.right}px"
    style.--lens-bottom="{@room.bottom}px"
    ...
  >
    children()
  </main>
}
