// The running world: the tower's traffic, and the picture of it.
import browser
import gpu
import graphics { Frame }
import shading { Camera2d, transparent }
import ./picture/crowd { Crowd }
import ./picture/figures { Figure }
import ./picture/film
import ./picture/halls
import ./picture/offices
import ./picture/shafts
import ./picture/shot { Light, Shot }
import ./picture/sky
import ./rules/agenda { day, hour, minute }
import ./rules/layout { Layout }
import ./rules/traffic { Traffic }

const first_light = 5 * hour

// The page opens with the rush under way.
const opening_time = 8 * hour + 25 * minute

// The rules move in whole seconds, and `fraction` is how far the picture is into the latest one.
pub type World {
  pub readonly traffic: Traffic,
  fraction: F64 = 0.0,
  crowd: Crowd = Crowd(),
  figures: List<Figure> = [],
}

pub fn World.new(layout: Layout) -> World {
  var world = World { traffic: Traffic.new(layout, first_light) }
  world.advance(F64(opening_time - first_light))
  world
}

// Moves the tower's clock on by so many seconds.
pub fn World.advance(edit self, seconds: F64) {
  @fraction += seconds
  while @fraction >= 1.0 {
    @traffic.tick()
    @fraction -= 1.0
  }

  @figures = @crowd.arrange(@traffic, F32(@fraction), F32(seconds))
}

pub fn World.draw(self, canvas: HTMLCanvasElement, camera: Camera2d, seconds: F32) {
  var frame = Frame.new(canvas)
  light = Light.at(F32(@traffic.now() % day) / F32(hour))
  shot = Shot { camera, pixel: camera.size.y / F32(frame.height), seconds, light }
  bays = gpu.Buffer.of(offices.survey(@traffic))
  scene = frame.render_to_texture(frame.width, frame.height, transparent, (edit pass) => {
    pass.camera = camera
    pass.fill(pixel => sky.backdrop(shot, pixel.position_2d()))
    offices.draw(edit pass, shot, bays)
    halls.draw_walls(edit pass, shot, @traffic.building.layout)
    shafts.draw_shafts(edit pass, shot, @traffic.building.layout.banks)
    halls.draw_floors(edit pass, shot, @traffic.building.layout)
    shafts.draw_cars(edit pass, shot, @traffic.roll.lifts, F32(@fraction))
    figures.draw(edit pass, shot, gpu.Buffer.of(@figures))
  })

  film.develop(frame, shot, scene)
}
