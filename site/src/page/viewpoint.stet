// The stage's camera, and the ways to move it.
import browser
import shading { Vec2, vec2 }
import extra/gestures { Motion }
import ./camera { Camera }

pub var camera = Camera.new(Window.size().0, Window.size().1)

task follow_window {
  loop {
    await Window.wait_for(["resize"])
    (width, height) = Window.size()
    @camera.resize(width, height)
  }
}

pub fn follow(motion: Motion) { @camera.follow(motion) }

pub fn show_whole() { @camera.show_whole() }

// It aims a little above the street, or half of the window would be water.
pub fn zoom_to(point: Vec2) { @camera.look_at(vec2(point.x, min(point.y, -9)), 26.0) }

pub fn center_on(point: Vec2) { @camera.look_at(point, @camera.pixels_per_floor()) }

fn motion_for(key: KeyEvent) -> Motion? {
  (width, height) = Window.size()
  gestures.key(key, F64(width), F64(height))
}

pub fn pan_by_key(key: KeyEvent) {
  if motion_for(key) is some(motion) and motion.scale == 1.0 { @camera.follow(motion) }
}

// The keys that zoom work wherever the focus is, since nothing has it when the page opens. Returns
// whether this was one of them.
pub fn zoom_by_key(key: KeyEvent) -> Bool {
  motion = motion_for(KeyEvent { ..key, target_is_self: true }) else return false
  if motion.scale == 1.0 { return false }
  @camera.zoom_by_key(motion)
  true
}
