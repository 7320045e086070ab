// The page.
import browser
import gpu
import ./page/stage { Stage }
import ./picture/painter { Painter }
import ./rules/blueprints { Blueprint }
import ./world { World }

var has_gpu: Bool? = none

// A browser may take its GPU away, as after a long sleep, and then have none for a while.
task find_gpu {
  loop {
    @has_gpu = await gpu.start()
    if @has_gpu == true {
      await gpu.lost()
      @has_gpu = none
    }

    await sleep(2s)
  }
}

task play {
  var world = World.new(Blueprint.sky_lobbies.layout())
  var painter: Painter? = none
  var last_frame = await Window.next_frame()
  loop {
    now = await Window.next_frame()

    // A hidden tab gets no frames, so the gap is limited.
    world.advance(min(now - last_frame, 250.0) / 1000.0 * 30.0)
    last_frame = now
    if @has_gpu != true { painter = none } else if painter is none { painter = Painter() }
    if edit painter is some(ready) and stage.canvas is some(canvas) {
      ready.prepare(world, stage.camera.horizon_end(), F32(now / 1000.0))
      ready.paint(world, canvas, stage.camera.view())
    }
  }
}

view Page() {
  <main>
    <Stage/>
    if @has_gpu == false { <p>"This page needs WebGPU."</p> }
  </main>
}
