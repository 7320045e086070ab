// The tower's body: its offices, whose windows light as people sit down, and its crown.
import gpu
import graphics { RenderPass }
import shading {
  Quad, Rgb, Rgba, Vec2, abs, exp, floor, fract, mix, noise, rgb, sin, smoothstep, step, vec2,
}
import ../rules/tower { columns, desks_per_bay }
import ../rules/traffic { Traffic }
import ./shot { Shot, box_distance, chance }
import ./sky
import ./space { bay_width, roof }

// A bay is a number, with a bit for each desk that's in use, and this one if nobody can get there.
const stranded_bit: u32 = 16

const concrete = rgb(0.009, 0.01, 0.02)

// The bays of the whole grid, a floor at a time.
pub fn survey(traffic: Traffic) -> List<u32> {
  var bays = List.filled(tower.levels * columns, u32(0))
  for office, bay in tower.offices.bays {
    var bits: u32 = if traffic.building.offices[office] == :stranded { stranded_bit } else { 0 }
    for desk in 0..desks_per_bay {
      if traffic.roll.census.activities[office * desks_per_bay + desk] == :at_desk {
        bits |= 1 << desk
      }
    }

    bays[bay.floor * columns + bay.column] = bits
  }

  bays
}

data Tier { half_width: F32, bottom: F32, top: F32 }

const tiers: List<Tier> = List.filled_by(tower.top_floor / tower.floors_per_tier, tier => {
  lowest = tier * tower.floors_per_tier + 1
  bottom = space.elevation(F32(lowest))
  Tier { half_width: space.half_width_of(lowest), bottom, top: bottom + F32(tower.floors_per_tier) }
})

pub fn draw(edit pass: RenderPass, shot: Shot, bays: gpu.Buffer<u32>) {
  pass.draw_quads(
    gpu.Buffer.of([vec2(0, -roof - 13)]),
    :alpha,
    center => Quad.rectangle(center, vec2(40, 28), 0),
    (pixel, _) => crown(shot, pixel.position_2d()),
  )
  pass.draw_quads(
    gpu.Buffer.of(tiers),
    :alpha,
    tier => Quad.rectangle(
      vec2(0, -(tier.bottom + tier.top + 1) / 2),
      vec2(tier.half_width * 2 + 3, tier.top - tier.bottom + 1),
      0,
    ),
    (pixel, tier) => {
      at = pixel.position_2d()
      column = floor(space.column_at(at.x)).to_int_clamped(0, columns - 1)
      level = floor(space.level_at(at.y)).to_int_clamped(0, tower.top_floor)
      with_walls(
        shot,
        at,
        tier,
        office(shot, at, bays.items().get(level * columns + column) else 0),
      )
    },
  )
}

// The outer walls and the parapet are where the cutaway slices through, and catch the sky's light.
// The stairs zigzag down outside them.
fn with_walls(shot: Shot, at: Vec2, tier: Tier, inside: Rgb) -> Rgba {
  outside = max(abs(at.x) - tier.half_width, -at.y - tier.top)
  wall = sky.air(shot, -at.y * 0.4) * 0.6 + rgb(0.05, 0.055, 0.09)
  stairs_x = tier.half_width + space.stairs_reach(-at.y)
  stairs = shot.line(abs(at.x) - stairs_x, 0.12) * step(-at.y, tier.top) * shot.closeness()
  inside.mix(wall, shot.coverage(-outside)).with_alpha(max(shot.coverage(outside - 0.3), stairs))
}

fn office(shot: Shot, at: Vec2, bits: u32) -> Rgb {
  (column, level) = (space.column_at(at.x), space.level_at(at.y))
  is_here = F32((bits >> floor(fract(column) * 4).to_int_clamped(0, 3)) & 1)
  fullness = F32((bits & 1) + ((bits >> 1) & 1) + ((bits >> 2) & 1) + ((bits >> 3) & 1)) / 4
  in_cubicle = vec2((fract(column * 4) - 0.5) * bay_width / 4, fract(level))

  light = if bits & stranded_bit == 0 {
    lighting(shot, column, level)
  } else {
    rgb(0.4, 0.035, 0.05)
  }

  var room = dark_glass(shot, at, bits) + light * brightness(shot, in_cubicle, is_here, fullness)
  if shot.closeness() > 0 {
    room = room.mix(furnished(shot, in_cubicle, is_here, room), shot.closeness())
  }

  pane = shot.stripes(at.x + space.half_width - 0.05, bay_width, 0.9)
    * shot.stripes(-at.y, 1, 0.7 + 0.12 * shot.closeness())
  concrete.mix(room, pane)
}

// An empty window mirrors the sky in broad slanting streaks, and a stranded one is hatched in red.
fn dark_glass(shot: Shot, at: Vec2, bits: u32) -> Rgb {
  sheen = 0.12 + 0.25 * noise(vec2((at.x + at.y * 0.5) / 16, 3))
  glass = sky.air(shot, -at.y * 0.4 + 55) * sheen + rgb(0.004, 0.006, 0.012)
  if bits & stranded_bit == 0 { return glass }
  glass * 0.7 + rgb(0.075, 0.004, 0.012) * (0.5 + shot.stripes(at.x + at.y, 4, 0.5))
}

// From afar a window is as bright as it's full. Up close, each desk has its own pool of light.
fn brightness(shot: Shot, at: Vec2, is_here: F32, fullness: F32) -> F32 {
  pool = is_here * smoothstep(0.55, 0.1, abs(at.x) * 3.3 + (at.y - 0.3).powi(2))
  shading.mix(fullness * (0.15 + 0.85 * fullness), fullness * 0.3 + pool * 0.42, shot.closeness())
    * (0.55 + 0.7 * at.y)
}

// Each tenant has a few floors, and its own taste in lamps. In broad daylight, a window that's in
// use has its blinds open in place of its lamps on.
fn lighting(shot: Shot, column: F32, level: F32) -> Rgb {
  tenant = chance(level / 3, floor(column / 32) + 9)
  warm = rgb(1, 0.4, 0.08).mix(rgb(1, 0.6, 0.22), tenant)
  lamps = if tenant > 0.94 { rgb(0.6, 0.75, 0.8) } else { warm }
  color = lamps.mix(rgb(0.22, 0.42, 0.5), smoothstep(0.2, 0.36, shot.light.sun))
  color * (0.42 + 0.3 * chance(column, level) + 0.35 * fract(tenant * 17))
}

// A desk with a screen on it, and its worker. `at` is measured up from the middle of the carpet.
fn furnished(shot: Shot, at: Vec2, is_here: F32, room: Rgb) -> Rgb {
  desktop = box_distance(at - vec2(0.05, 0.2), 0.08, 0.012)
  leg = box_distance(at - vec2(0.1, 0.1), 0.01, 0.1)
  head = (at - vec2(-0.06, 0.39)).length() - 0.045
  body = box_distance(at - vec2(-0.07, 0.18), 0.02, 0.12) - 0.025
  shadow = max(shot.coverage(min(desktop, leg)), shot.coverage(min(head, body)) * is_here)
  screen = shot.coverage(box_distance(at - vec2(0.07, 0.3), 0.035, 0.04))
  room.mix(concrete, shadow * 0.85).mix(concrete.mix(rgb(0.5, 0.9, 1.2), is_here), screen)
}

// Stepped fins and a spire, floodlit from below, with a beacon on top.
fn crown(shot: Shot, at: Vec2) -> Rgba {
  (across, height) = (abs(at.x), -at.y - roof)
  fin = floor(across / 1.2 + 0.5)
  fins = max(height - 12 * exp(-fin * 0.24) - 0.6, across - 17.4)
  mast = max(across - 0.5 + height * 0.016, -at.y - space.spire)
  body = shot.coverage(min(fins, mast))

  floodlight = rgb(1, 0.62, 0.28) * (exp(-height / 4.5) * (0.25 + shot.light.night * 0.7))
  metal = (sky.air(shot, 70) + floodlight + rgb(0.05, 0.055, 0.08))
    * (0.25 + shot.stripes(at.x + 0.3, 1.2, 0.5))
  beacon = exp(-(at + vec2(0, space.spire)).length_squared() * 2.5)
    * smoothstep(-0.3, 0.6, sin(shot.seconds * 2.5))
  metal.mix(rgb(5, 0.25, 0.15), beacon).with_alpha(max(body, beacon))
}
