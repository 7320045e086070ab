// Which part of the world the window shows. It can zoom in on any part of the whole view, but can't
// leave it, so the tower can't be lost.
import shading { Camera2d, Vec2, vec2 }
import extra/gestures { Motion, Placement }
import ../picture/space
import ../rules/worker { wing_columns }

// These are in CSS pixels, and have to agree with style.css.
const narrow_window = 760.0
const side_panel = 300.0
const top_bar = 80.0
const bottom_bar = 110.0

const most_pixels_per_floor = 90.0

// A rectangle of the window, in CSS pixels.
pub data Patch { left: F64, top: F64, right: F64, bottom: F64 }

pub fn Patch.around(x: F64, y: F64, width: F64, height: F64) -> Patch {
  Patch {
    left: x - width / 2.0,
    top: y - height / 2.0,
    right: x + width / 2.0,
    bottom: y + height / 2.0,
  }
}

pub fn Patch.holds(self, other: Patch) -> Bool {
  @left <= other.left and other.right <= @right and @top <= other.top and other.bottom <= @bottom
}

pub fn Patch.overlap(self, other: Patch) -> Patch? {
  (left, right) = (max(@left, other.left), min(@right, other.right))
  (top, bottom) = (max(@top, other.top), min(@bottom, other.bottom))
  if left < right and top < bottom { Patch { left, top, right, bottom } } else { none }
}

// `zoomed` is none while the whole view is shown, which then follows the window's size.
pub type Camera { width: F64, height: F64, zoomed: Placement? = none }

pub fn Camera.new(width: Int, height: Int) -> Camera {
  Camera { width: F64(max(width, 1)), height: F64(max(height, 1)) }
}

pub fn Camera.resize(edit self, width: Int, height: Int) {
  (@width, @height) = (F64(max(width, 1)), F64(max(height, 1)))
  if @zoomed is not none { @follow(Motion { x: 0.0, y: 0.0 }) }
}

// The tower stands clear of the controls, and leaves the rest of the sky to the weave.
fn Camera.whole(self) -> Placement {
  if @width < narrow_window {
    scale = max(min((@height - top_bar - bottom_bar) / 230.0, @width / 140.0), 0.5)
    return Placement { x: 52.0 * scale, y: @height - bottom_bar, scale }
  }

  scale = min(@height / 246.0, (@width - side_panel) / 170.0)
  Placement { x: side_panel + 70.0 * scale, y: @height - 14.0 * scale, scale }
}

// The part of the window that the panel and the bars leave clear.
pub fn Camera.clearing(self) -> Patch {
  if @width < narrow_window {
    Patch { left: 0.0, top: top_bar, right: @width, bottom: @height - bottom_bar }
  } else {
    Patch { left: side_panel, top: 0.0, right: @width, bottom: @height }
  }
}

// The room that the close-up has. It's in the sky to the right of the whole view's tower, and is
// narrower than usual if it has to be.
pub fn Camera.close_up_room(self) -> Patch {
  whole = Camera { ..self, zoomed: none }
  if @width < narrow_window {
    (top, right) = (top_bar + 4.0, @width - 6.0)
    bottom = min(top + 210.0, @height - bottom_bar - 4.0)
    return Patch { left: max(right - 176.0, whole.beside_wall(bottom)), top, right, bottom }
  }

  (right, lowest) = (@width - 14.0, @height - 14.0)
  left = max(right - (@width * 0.3).clamp(260.0, 520.0), whole.beside_wall(lowest))

  // The street's hall is wider than the floors above it.
  (wing_end, hall_roof) =
    whole.pixel_of(vec2(space.half_width + F32(wing_columns) * space.bay_width, -space.hall_height))
  Patch {
    left,
    top: 14.0,
    right,
    bottom: if left < wing_end + 2.0 { hall_roof - 4.0 } else { lowest },
  }
}

// Just clear of the right wall and its stairs, from this height up. No floor overhangs a lower one.
fn Camera.beside_wall(self, y: F64) -> F64 {
  floor = space.nearest_bay(@point_under(0.0, y)).floor
  @pixel_of(vec2(space.half_width_of(floor) + 2, 0)).0
}

fn Camera.placement(self) -> Placement { @zoomed else @whole() }

pub fn Camera.pixels_per_floor(self) -> F64 { @placement().scale }

pub fn Camera.is_zoomed(self) -> Bool { @zoomed is not none }

pub fn Camera.show_whole(edit self) { @zoomed = none }

pub fn Camera.follow(edit self, motion: Motion) {
  whole = @whole()
  var moved = @placement()
  moved.follow(motion, min_scale: whole.scale, max_scale: max(whole.scale, most_pixels_per_floor))
  zoom = moved.scale / whole.scale
  if zoom < 1.001 { return @show_whole() }

  moved.x = moved.x.clamp(@width - (@width - whole.x) * zoom, whole.x * zoom)
  moved.y = moved.y.clamp(@height - (@height - whole.y) * zoom, whole.y * zoom)
  @zoomed = moved
}

// A key zooms in on the tower's core, unless the view has been moved to put some other part of it
// in the window's middle. If the core is out of sight, it zooms in on the nearest wall that shows.
pub fn Camera.zoom_by_key(edit self, motion: Motion) {
  middle = @point_under(motion.x, motion.y)
  is_aimed = (@placement().x - @whole().x).abs() > 0.5 and space.is_on_tower(middle)
  if motion.scale > 1.0 and not is_aimed {
    nearest = space.middle_of(space.nearest_bay(middle))
    for pivot in [vec2(0, nearest.y), nearest] {
      (x, y) = @pixel_of(pivot)
      if @clearing().holds(Patch.around(x, y, 0.0, 0.0)) {
        return @follow(Motion { ..motion, x, y })
      }
    }
  }

  @follow(motion)
}

// Brings a point of the world to the middle of the window, at so many pixels to a floor.
pub fn Camera.look_at(edit self, point: Vec2, scale: F64) {
  (x, y) = (@width / 2.0 - F64(point.x) * scale, @height / 2.0 - F64(point.y) * scale)
  @zoomed = Placement { x, y, scale }
  @follow(Motion { x: 0.0, y: 0.0 })
}

pub fn Camera.point_under(self, x: F64, y: F64) -> Vec2 {
  (across, down) = @placement().point_under(x, y)
  vec2(F32(across), F32(down))
}

pub fn Camera.pixel_of(self, point: Vec2) -> (F64, F64) {
  place = @placement()
  (place.x + F64(point.x) * place.scale, place.y + F64(point.y) * place.scale)
}

pub fn Camera.view(self) -> Camera2d {
  top_left = @point_under(0.0, 0.0)
  Camera2d { top_left, size: @point_under(@width, @height) - top_left }
}

// Where the sky ends on the right, in the whole view.
pub fn Camera.horizon_end(self) -> F32 { F32(@whole().point_under(@width, 0.0).0) }
