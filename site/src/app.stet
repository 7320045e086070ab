// The page.
import browser
import gpu
import graphics
import shading { Camera2d, vec2 }
import ./rules/blueprints { Blueprint }
import ./world { World }

var screen: HTMLCanvasElement? = none
var has_gpu: Bool? = none

// A browser may take its GPU away, as after a long sleep, and then have none for a while.
task find_gpu {
  loop {
    @has_gpu = await gpu.start()
    if @has_gpu == true {
      await gpu.lost()
      @has_gpu = none
    }

    await sleep(2s)
  }
}

task play {
  var world = World.new(Blueprint.sky_lobbies.layout())
  var last_frame = await Window.next_frame()
  loop {
    now = await Window.next_frame()

    // A hidden tab gets no frames, so the gap is limited.
    world.advance(min(now - last_frame, 250.0) / 1000.0 * 30.0)
    last_frame = now
    if @has_gpu == true and @screen is some(canvas) {
      graphics.resize_to_display(canvas)
      size = vec2(F32(canvas.width) / F32(max(canvas.height, 1)), 1) * 246
      world.draw(canvas, Camera2d { top_left: vec2(-150, -232), size }, F32(now / 1000.0))
    }
  }
}

view Page() {
  <main>
    <canvas role="img" aria-label="A cutaway tower" on.mount={@screen = element}></canvas>
    if @has_gpu == false { <p>"This page needs WebGPU."</p> }
  </main>
}
