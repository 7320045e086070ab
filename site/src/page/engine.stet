// The loop that runs the world and draws it. The world is far too big and busy to be one of the
// page's vars, so it belongs to this task, which reads the controls and publishes the figures.
import gpu
import ../picture/painter { Painter }
import ../world { World }
import ./board
import ./clock
import ./floor_colors
import ./lens
import ./overlay
import ./readings
import ./stage
import ./viewpoint

const milliseconds_between_readings = 150.0

// It's none until the browser has answered.
pub var has_gpu: Bool? = none

// A hidden tab may lose its GPU and get another between two frames, so the loss has to be noted.
var was_gpu_lost = false

// A browser may take its GPU away, as after a long sleep, and then have none for a while.
task find_gpu {
  loop {
    @has_gpu = await gpu.start()
    if @has_gpu == true {
      await gpu.lost()
      (@has_gpu, @was_gpu_lost) = (none, true)
    }

    await sleep(2s)
  }
}

task play {
  restart on clock.replays

  var world = World.new(board.layout), painter: Painter? = none
  readings.take_from(world.traffic)

  var last_frame = await Window.next_frame(), last_reading = last_frame
  loop {
    now = await Window.next_frame()

    // A hidden tab gets no frames, so the gap is limited.
    real_seconds = min(now - last_frame, 100.0) / 1000.0
    last_frame = now
    world.follow_plan(board.layout)
    world.advance(clock.tempo.seconds_in(real_seconds, world.traffic.now()))
    lens.move(world, F32(real_seconds))
    if now - last_reading >= milliseconds_between_readings {
      readings.take_from(world.traffic)
      lens.write_caption(world)
      last_reading = now
    }

    if replace(edit @was_gpu_lost, false) { painter = none }
    if @has_gpu == true and painter is none { painter = Painter() }
    if edit painter is some(ready) { draw(edit ready, world, F32(now / 1000.0)) }
  }
}

fn draw(edit painter: Painter, world: World, seconds: F32) {
  painter.prepare(world, floor_colors.shown, viewpoint.camera.horizon_end(), seconds)
  marks = overlay.outlines() + lens.rings(world)
  if stage.canvas is some(canvas) { painter.paint(world, canvas, viewpoint.camera.view(), marks) }
  if lens.canvas is some(canvas) { painter.paint(world, canvas, lens.view_for(canvas), marks) }
}
