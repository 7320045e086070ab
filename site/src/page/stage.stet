// The main canvas, and what the pointer does on it.
import browser
import shading { Vec2 }
import extra/gestures { Pointers }
import ../picture/space
import ./camera { Camera }

pub var canvas: HTMLCanvasElement? = none
pub var camera = Camera.new(Window.size().0, Window.size().1)
var pointers = Pointers.new()

// Where the pointer is in the world, while it's over the tower.
pub var pointed_at: Vec2? = none

task follow_window {
  loop {
    await Window.wait_for(["resize"])
    (width, height) = Window.size()
    @camera.resize(width, height)
  }
}

pub fn show_whole() { @camera.show_whole() }

pub fn zoom_to(point: Vec2) { @camera.look_at(point, 26.0) }

fn move(event: PointerEvent) {
  if @pointers.move(event) is some(motion) { @camera.follow(motion) }
  point = @camera.point_under(event.x, event.y)
  @pointed_at = if space.is_on_tower(point) { point } else { none }
}

fn steer(event: KeyEvent) {
  (width, height) = Window.size()
  if gestures.key(event, F64(width), F64(height)) is some(motion) { @camera.follow(motion) }
}

pub view Stage() {
  <canvas
    id="stage"
    role="img"
    aria-label="A cutaway tower of two hundred floors. The arrow keys pan, and plus and minus zoom."
    tabindex="0"
    on.mount={@canvas = element}
    on.keydown={steer(event)}
    on.pointerdown={@pointers.press(event)}
    on.pointermove={move(event)}
    on.pointerup={@pointers.lift(event)}
    on.pointercancel={@pointers.cancel(event)}
    on.pointerleave={@pointed_at = none}
    on.wheel.prevent={@camera.follow(gestures.wheel(event, always_zooms: true))}
  ></canvas>
}
