// Which part of the world the window shows. It can zoom in on any part of the whole view, but can't
// leave it, so the tower can't be lost.
import shading { Camera2d, Vec2, vec2 }
import extra/gestures { Motion, Placement }
import ../picture/space
import ./frame { Frame, Patch }

const most_pixels_per_floor = 90.0

// `zoomed` is none while the whole view is shown, which then follows the window's size.
pub type Camera { pub readonly frame: Frame, zoomed: Placement? = none }

pub fn Camera.new(width: Int, height: Int) -> Camera { Camera { frame: Frame.new(width, height) } }

pub fn Camera.resize(edit self, width: Int, height: Int) {
  @frame = Frame.new(width, height)
  if @zoomed is not none { @follow(Motion { x: 0.0, y: 0.0 }) }
}

fn Camera.placement(self) -> Placement { @zoomed else @frame.whole_view() }

pub fn Camera.pixels_per_floor(self) -> F64 { @placement().scale }

pub fn Camera.is_zoomed(self) -> Bool { @zoomed is not none }

pub fn Camera.show_whole(edit self) { @zoomed = none }

pub fn Camera.follow(edit self, motion: Motion) {
  whole = @frame.whole_view()
  var moved = @placement()
  moved.follow(motion, min_scale: whole.scale, max_scale: max(whole.scale, most_pixels_per_floor))
  zoom = moved.scale / whole.scale
  if zoom < 1.001 { return @show_whole() }

  moved.x = moved.x.clamp(@frame.width - (@frame.width - whole.x) * zoom, whole.x * zoom)
  moved.y = moved.y.clamp(@frame.height - (@frame.height - whole.y) * zoom, whole.y * zoom)
  @zoomed = moved
}

// A key zooms in on the tower's core, unless the view has been moved to put some other part of it
// in the window's middle. If the core is out of sight, it zooms in on the nearest wall that shows.
pub fn Camera.zoom_by_key(edit self, motion: Motion) {
  middle = @point_under(motion.x, motion.y)
  is_aimed = (@placement().x - @frame.whole_view().x).abs() > 0.5 and space.is_on_tower(middle)
  if motion.scale > 1.0 and not is_aimed {
    nearest = space.middle_of(space.nearest_bay(middle))
    for pivot in [vec2(0, nearest.y), nearest] {
      (x, y) = @pixel_of(pivot)
      if @frame.clearing().holds(Patch.around(x, y, 0.0, 0.0)) {
        return @follow(Motion { ..motion, x, y })
      }
    }
  }

  @follow(motion)
}

// Brings a point of the world to the middle of the window, at so many pixels to a floor.
pub fn Camera.look_at(edit self, point: Vec2, scale: F64) {
  (x, y) = (@frame.width / 2.0 - F64(point.x) * scale, @frame.height / 2.0 - F64(point.y) * scale)
  @zoomed = Placement { x, y, scale }
  @follow(Motion { x: 0.0, y: 0.0 })
}

pub fn Camera.point_under(self, x: F64, y: F64) -> Vec2 { frame.point_under(@placement(), x, y) }

pub fn Camera.pixel_of(self, point: Vec2) -> (F64, F64) { frame.pixel_of(@placement(), point) }

pub fn Camera.view(self) -> Camera2d {
  top_left = @point_under(0.0, 0.0)
  Camera2d { top_left, size: @point_under(@frame.width, @frame.height) - top_left }
}

// Where the sky ends on the right, in the whole view.
pub fn Camera.horizon_end(self) -> F32 { F32(@frame.whole_view().point_under(@frame.width, 0.0).0) }
