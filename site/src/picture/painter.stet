// Draws the world, from back to front.
import browser
import gpu
import graphics { Frame, RenderPass }
import shading { Camera2d, transparent }
import ../rules/agenda { day, hour }
import ../world { World }
import ./banner { Banner, threads_end }
import ./cloth { Cloth }
import ./figures { Figure }
import ./film
import ./halls
import ./loom { Thread }
import ./marks { Mark }
import ./offices
import ./shafts
import ./shot { Light, Shot }
import ./sky
import ./threads
import ./tints { Tint }

// All that's kept on the GPU. If that's lost, a new Painter makes it again from the world.
pub type Painter {
  cloth: Cloth,
  bays: gpu.Buffer<u32>,
  figures: gpu.Buffer<Figure>,
  threads: gpu.Buffer<Thread>,
  tints: gpu.Buffer<Tint>,
  banner: Banner = Banner {},
}

pub fn Painter.new() -> Painter {
  Painter {
    cloth: Cloth(),
    bays: gpu.Buffer.of([]),
    figures: gpu.Buffer.of([]),
    threads: gpu.Buffer.of([]),
    tints: gpu.Buffer.of([]),
  }
}

// Sends this moment to the GPU. The weave reaches to `sky_end`, and `seconds` is real time.
pub fn Painter.prepare(edit self, world: World, floor_tints: [Tint], sky_end: F32, seconds: F32) {
  @cloth.catch_up(world.loom)
  @bays = gpu.Buffer.of(offices.survey(world.traffic))
  @figures = gpu.Buffer.of(world.figures)
  @threads = gpu.Buffer.of(world.loom.recent(threads_end, world.traffic.roll.lifts))
  @tints = gpu.Buffer.of(floor_tints)
  @banner = Banner { now: world.loom.now(F32(world.fraction)), reach: sky_end, seconds }
}

pub fn Painter.paint(
  self,
  world: World,
  canvas: HTMLCanvasElement,
  camera: Camera2d,
  overlay: [Mark],
) {
  graphics.resize_to_display(canvas)
  var frame = Frame.new(canvas)
  light = Light.at(F32(world.traffic.now() % day) / F32(hour))
  shot = Shot { camera, pixel: camera.size.y / F32(frame.height), seconds: @banner.seconds, light }
  scene = frame.render_to_texture(frame.width, frame.height, transparent, (edit pass) => {
    pass.camera = camera
    @paint_sky(edit pass, shot)
    @paint_tower(edit pass, shot, world)
    marks.draw(edit pass, shot, overlay)
  })

  film.develop(frame, shot, scene)
}

fn Painter.paint_sky(self, edit pass: RenderPass, shot: Shot) {
  pass.fill(pixel => sky.backdrop(shot, pixel.position_2d()))
  @cloth.draw(edit pass, shot, @banner)
  threads.draw(edit pass, shot, @banner, @threads)
}

fn Painter.paint_tower(self, edit pass: RenderPass, shot: Shot, world: World) {
  layout = world.traffic.building.layout
  offices.draw(edit pass, shot, @bays)
  tints.draw(edit pass, shot, @tints)
  halls.draw_walls(edit pass, shot, layout)
  shafts.draw_shafts(edit pass, shot, layout)
  halls.draw_floors(edit pass, shot, layout)
  shafts.draw_cars(edit pass, shot, world.traffic.roll.lifts, F32(world.fraction))
  figures.draw(edit pass, shot, @figures)
}
