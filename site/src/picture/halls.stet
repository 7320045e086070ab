// The lobbies: the entrance hall at the street, and the sky lobbies above it.
import gpu
import graphics { RenderPass }
import shading { Quad, Rgb, Rgba, Vec2, abs, exp, fract, rgb, smoothstep, step, vec2 }
import ../rules/layout { Layout }
import ../rules/tower { Floor, street }
import ./shot { Shot, box_distance }
import ./space { bay_width }

// A lobby is seen from a little above, so that its crowd can stand in rows. The back of its floor
// is this much higher than the front, as a share of its height.
pub const floor_rise: F32 = 0.33

data Hall { half_width: F32, bottom: F32, height: F32 }

pub fn height_of(level: Floor) -> F32 {
  if level == street { space.hall_height } else if level == tower.top_floor { 1 } else { 2 }
}

fn hall_at(level: Floor) -> Hall {
  Hall {
    half_width: space.half_width_of_lobby(level),
    bottom: space.elevation(F32(level)),
    height: height_of(level),
  }
}

fn halls_of(layout: Layout) -> gpu.Buffer<Hall> {
  var halls = layout.sky_lobbies.map(hall_at)
  halls.push(hall_at(street))
  gpu.Buffer.of(halls)
}

// The walls are behind the shafts.
pub fn draw_walls(edit pass: RenderPass, shot: Shot, layout: Layout) {
  pass.draw_quads(
    halls_of(layout),
    :alpha,
    hall => hall.quad(),
    (pixel, hall) => {
      at = hall.from_floor(pixel.position_2d())
      hall.with_cafe(shot, at, hall.wall(shot, at)).with_alpha(shot.coverage(hall.edge(at)))
    },
  )
}

// The floors and the brass trim are in front of them.
pub fn draw_floors(edit pass: RenderPass, shot: Shot, layout: Layout) {
  pass.draw_quads(
    halls_of(layout),
    :alpha,
    hall => hall.quad(),
    (pixel, hall) => {
      at = hall.from_floor(pixel.position_2d())
      trim = shot.coverage(-hall.edge(at))
      floor = shot.coverage(at.y - hall.height * floor_rise)
      color = hall.marble(shot, at).mix(rgb(1, 0.72, 0.42) * (1.5 - shot.closeness()), trim)
      color.with_alpha(max(floor, trim) * shot.coverage(hall.edge(at) - 0.14))
    },
  )
}

fn Hall.quad(self) -> Quad {
  Quad.rectangle(vec2(0, -@bottom - @height / 2), vec2(@half_width * 2 + 3, @height + 1.5), 0)
}

// The methods below take points whose y is measured up from the floor.
fn Hall.from_floor(self, point: Vec2) -> Vec2 { vec2(point.x, -point.y - @bottom) }

fn Hall.edge(self, at: Vec2) -> F32 {
  box_distance(at - vec2(0, @height / 2), @half_width + 0.45, @height / 2 - 0.08)
}

// Dark panels, washed by a row of hanging lamps.
fn Hall.wall(self, shot: Shot, at: Vec2) -> Rgb {
  from_lamp = vec2((fract(at.x / 2.4) - 0.5) * 2.4, at.y - @height + 0.42)
  globe = shot.coverage(from_lamp.length() - 0.07) * shot.closeness()
  cord = shot.line(from_lamp.x, 0.015) * step(0, from_lamp.y)
  panels = rgb(0.03, 0.02, 0.022) * (0.6 + 0.6 * shot.stripes(at.x, 0.3, 0.8))
  panels + rgb(1, 0.6, 0.28) * (exp(-from_lamp.length() * 2.6) * 0.3 + globe * 3 + cord * 0.1)
}

fn Hall.marble(self, shot: Shot, at: Vec2) -> Rgb {
  tiles = shot.stripes(at.x + at.y * 0.8, bay_width, 0.95) * shot.stripes(at.y, 0.22, 0.9)
  rgb(0.035, 0.03, 0.04) * ((0.6 + 0.4 * tiles) * (0.7 + at.y / @height * 3))
}

// Each end of a lobby has a café, with a striped awning and a row of trees.
fn Hall.with_cafe(self, shot: Shot, at: Vec2, room: Rgb) -> Rgb {
  inward = @half_width - abs(at.x)
  if inward > 13.2 or inward < 1.2 { return room }

  back = @height * floor_rise
  from_pot = vec2((fract(inward / 2.4) - 0.5) * 2.4, at.y - back)
  leaves = min(
    (from_pot - vec2(0, 0.5)).length() - 0.2,
    (vec2(abs(from_pot.x), from_pot.y) - vec2(0.14, 0.36)).length() - 0.14,
  )
  trunk = box_distance(from_pot - vec2(0, 0.14), 0.02, 0.16)
  green = rgb(0.02, 0.1, 0.04).mix(rgb(0.2, 0.4, 0.08), smoothstep(0.3, 0.8, from_pot.y))
  awning = rgb(0.45, 0.05, 0.04).mix(rgb(0.6, 0.5, 0.4), shot.stripes(inward, 0.6, 0.5))
  room
    .mix(awning, shot.line(from_pot.y - 0.82, 0.14))
    .mix(rgb(0.1, 0.05, 0.02), shot.coverage(trunk))
    .mix(green, shot.coverage(leaves))
}
