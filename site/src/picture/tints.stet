// Colors the floors by their mean journeys, on a scale that's the same for every design.
import gpu
import graphics { RenderPass }
import shading { Quad, Rgb, Rgba, Vec2, rgb, srgb, vec2 }
import ../rules/outcome { FloorFigures }
import ./film
import ./shafts { Area }
import ./shot { Shot }
import ./space

// The color of journeys that take at least so many minutes.
pub data Band { key minutes: Int, color: Rgb }

pub const scale: List<Band> = [
  Band { minutes: 0, color: srgb(0x2f55b8) },
  Band { minutes: 1, color: srgb(0x2a8ac4) },
  Band { minutes: 2, color: srgb(0x2fb3a5) },
  Band { minutes: 3, color: srgb(0x7cc95e) },
  Band { minutes: 4, color: srgb(0xe3d84a) },
  Band { minutes: 5, color: srgb(0xeea032) },
  Band { minutes: 6, color: srgb(0xe8532b) },
  Band { minutes: 10, color: srgb(0xc81e5a) },
  Band { minutes: 15, color: srgb(0x9420a8) },
]

// A floor whose people all gave up has no mean, which is the worst.
pub fn color_for(mean_journey: Int?) -> Rgb {
  seconds = mean_journey else return scale[scale.size - 1].color
  scale[scale.partition_point(band => band.minutes * 60 <= seconds) - 1].color
}

pub data Tint { area: Area, light: Rgb, is_striped: Bool }

pub fn Tint.of(figures: FloorFigures) -> Tint {
  Tint {
    area: Area {
      center: vec2(0, -space.elevation(F32(figures.floor) + 0.5)),
      size: vec2(2 * space.half_width_of(figures.floor), 1),
    },
    light: film.light_for(color_for(figures.mean_journey)),
    is_striped: figures.gave_up > 0,
  }
}

pub fn draw(edit pass: RenderPass, shot: Shot, tints: gpu.Buffer<Tint>) {
  pass.draw_quads(
    tints,
    :replace,
    tint => tint.quad(shot),
    (pixel, tint) => tint.color_at(shot, pixel.position_2d()),
  )
}

// Up close, it draws up like a blind, to show the desks.
fn Tint.quad(self, shot: Shot) -> Quad {
  raised = vec2(0, shot.closeness() * 0.5)
  Quad.rectangle(@area.center - raised / 2, @area.size - raised, 0)
}

// It has no glow, which would spill onto the next floors and take them out of step with the key.
fn Tint.color_at(self, shot: Shot, at: Vec2) -> Rgba {
  stripe = if @is_striped { shot.stripes(at.x + at.y, 3, 0.3) } else { 0 }
  @light.mix(rgb(2, 2, 2), stripe).with_alpha(0)
}

expect [0, 59, 60, 388, 899, 900, 9999, none].map(color_for)
  == [0, 0, 1, 6, 7, 8, 8, 8].map(band => scale[band].color)
