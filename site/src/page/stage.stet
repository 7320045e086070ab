// The main canvas, and what the pointer does on it.
import browser
import extra/gestures { Pointers }
import ./camera { Camera }

pub var canvas: HTMLCanvasElement? = none
pub var camera = Camera.new(Window.size().0, Window.size().1)
var pointers = Pointers.new()

task follow_window {
  loop {
    await Window.wait_for(["resize"])
    (width, height) = Window.size()
    @camera.resize(width, height)
  }
}

fn move(event: PointerEvent) {
  if @pointers.move(event) is some(motion) { @camera.follow(motion) }
}

fn steer(event: KeyEvent) {
  (width, height) = Window.size()
  if gestures.key(event, F64(width), F64(height)) is some(motion) { @camera.follow(motion) }
}

pub view Stage() {
  <canvas
    id="stage"
    role="img"
    aria-label="A cutaway tower of two hundred floors. The arrow keys pan, and plus and minus zoom."
    tabindex="0"
    on.mount={@canvas = element}
    on.keydown={steer(event)}
    on.pointerdown={@pointers.press(event)}
    on.pointermove={move(event)}
    on.pointerup={@pointers.lift(event)}
    on.pointercancel={@pointers.cancel(event)}
    on.wheel.prevent={@camera.follow(gestures.wheel(event, always_zooms: true))}
  ></canvas>
}
