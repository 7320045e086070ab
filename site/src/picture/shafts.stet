// The shafts, with a lit door at each floor that they serve, and the cars that run in them.
import gpu
import graphics { RenderPass }
import shading {
  Quad, Rgb, Rgba, Vec2, abs, exp, floor, fract, rgb, saturate, smoothstep, step, vec2,
}
import ../rules/bank { Bank, Footprint }
import ../rules/car { Kind, floor_height }
import ../rules/layout { Layout }
import ../rules/lift { Lift }
import ../rules/tower { levels }
import ./palette
import ./shot { Shot, box_distance }
import ./space { bay_width }

// A rectangle of the picture.
pub data Area { center: Vec2, size: Vec2 }

pub fn area_of(footprint: Footprint) -> Area {
  bottom_left = vec2(space.column_x(F32(footprint.left)), -space.elevation(F32(footprint.bottom)))
  top_right =
    vec2(space.column_x(F32(footprint.right + 1)), -space.elevation(F32(footprint.top + 1)))
  Area { center: (bottom_left + top_right) / 2, size: (top_right - bottom_left).abs() }
}

// ## Shafts

// `first_door` is where its floors begin, in the list of every bank's doors.
data Well { area: Area, color: Rgb, first_door: u32 }

pub fn draw_shafts(edit pass: RenderPass, shot: Shot, layout: Layout) {
  banks = layout.banks
  if banks.is_empty() { return }
  doors = gpu.Buffer.of(banks.flat_map(bank => bank.doors.map(is_door => if is_door {
    F32(1)
  } else {
    F32(0)
  })))

  // A lobby has a floor of its own.
  gangways = gpu.Buffer.of(List.filled_by(levels, level => F32(Int(layout.has_offices_on(level)))))
  wells = List.filled_by(banks.size, k => Well {
    area: area_of(banks[k].footprint),
    color: palette.color_of(banks[k]),
    first_door: u32(k * levels),
  })

  pass.draw_quads(
    gpu.Buffer.of(wells),
    :alpha,
    well => Quad.rectangle(well.area.center, well.area.size + shot.pixel * 2, 0),
    (pixel, well) => {
      at = pixel.position_2d()
      level = floor(space.level_at(at.y)).to_int_clamped(0, tower.top_floor)
      well.color_at(
        shot,
        at,
        doors.items().get(Int(well.first_door) + level) else 0,
        gangways.items().get(level) else 0,
      )
    },
  )
}

fn Well.color_at(self, shot: Shot, at: Vec2, has_door: F32, has_gangway: F32) -> Rgba {
  across = (fract(space.column_at(at.x)) - 0.5) * bay_width
  up = -at.y - space.elevation(floor(space.level_at(at.y)))
  rails = 1 - shot.stripes(at.x + space.half_width - 0.03, bay_width, 0.95)
  landing = shot.coverage(box_distance(vec2(across, up - 0.4), 0.42, 0.38)) * 0.03
    + shot.line(up - 0.86, 0.05) * shot.line(across, 0.4) * 0.5
  doorway = shading.mix(0.045, landing, shot.closeness()) * has_door
  beam = rgb(0.014, 0.015, 0.024) * shot.stripes(0.08 - at.y, 1, 0.12)
  shaft = rgb(0.002, 0.003, 0.008) + beam + @color * (0.006 + rails * 0.16 + doorway)

  // The gangway is seen from a little above, and is deep enough for the back row's feet.
  deck = rgb(0.13, 0.115, 0.11) * (1 - up * 2.8)
  color = shaft.mix(deck, shot.coverage(up - 0.18) * has_gangway * shot.closeness())
  edge = box_distance(at - @area.center, @area.size.x / 2, @area.size.y / 2)
  color.with_alpha(shot.coverage(edge))
}

// ## Cars

// An express has two decks.
pub fn decks_of(kind: Kind) -> Int {
  if kind == :express { 2 } else { 1 }
}

// The middle of a car's floor, `fraction` of the way through the latest second.
pub fn car_position(lift: Lift, fraction: F32) -> Vec2 {
  height = shading.mix(F32(lift.last_height), F32(lift.car.height), fraction)
  vec2(space.column_x(F32(lift.column) + 0.5), -space.elevation(height / F32(floor_height)))
}

// `trail` is how far its streak of light reaches, in y. `load` and `openness` run from 0 to 1.
data Cabin {
  at: Vec2,
  height: F32,
  color: Rgb,
  trail: F32,
  load: F32,
  openness: F32,
  pulley_y: F32,
}

fn cabin_of(lift: Lift, fraction: F32) -> Cabin {
  kind = lift.car.kind
  Cabin {
    at: car_position(lift, fraction),
    height: F32(decks_of(kind)) - 0.1,
    color: palette.color_of(lift.bank),
    trail: F32(lift.car.height - lift.last_height) / F32(floor_height) * 2.2,
    load: F32(lift.car.aboard.size) / F32(kind.capacity),
    openness: F32(lift.doors) / F32(kind.door_seconds),
    pulley_y: -space.elevation(F32(lift.bank.footprint.top + 1)),
  }
}

pub fn draw_cars(edit pass: RenderPass, shot: Shot, lifts: [Lift], fraction: F32) {
  cabins = gpu.Buffer.of(lifts.map(lift => cabin_of(lift, fraction)))
  pass.draw_quads(
    cabins,
    :add,
    cabin => Quad.stroke(vec2(cabin.at.x, cabin.pulley_y), cabin.at, 0.1 + shot.pixel),
    (pixel, cabin) => cabin.cable_at(shot, pixel.position_2d()),
  )
  pass.draw_quads(
    cabins,
    :add,
    cabin => Quad.rectangle(
      cabin.middle() + vec2(0, cabin.trail / 2),
      vec2(5, abs(cabin.trail) + 6),
      0,
    ),
    (pixel, cabin) => cabin.glow_at(shot, pixel.position_2d()),
  )
  pass.draw_quads(
    cabins,
    :alpha,
    cabin => Quad.rectangle(cabin.middle(), vec2(bay_width, cabin.height) + shot.pixel * 2, 0),
    (pixel, cabin) => cabin.color_at(shot, pixel.position_2d()),
  )
}

fn Cabin.middle(self) -> Vec2 { @at - vec2(0, @height / 2) }

fn Cabin.cable_at(self, shot: Shot, at: Vec2) -> Rgba {
  rgb(0.2, 0.22, 0.3).with_alpha(
    shot.line(abs(at.x - @at.x) - 0.05, 0.015) * step(@pulley_y, at.y) * step(at.y, @at.y)
  )
}

fn Cabin.glow_at(self, shot: Shot, at: Vec2) -> Rgba {
  offset = at - @middle()
  behind = offset.y * @trail / (@trail * @trail + 0.001)
  streak = step(0.001, behind) * saturate(1 - behind).powi(2) * shot.line(offset.x, 0.8) * 1.5
  halo = smoothstep(2.5, 0, offset.length()).powi(3) * (1.6 - shot.closeness() * 1.1)
  @color.with_alpha((streak + halo) * (0.5 + @load * 0.5) * (1 - shot.closeness() * 0.8))
}

// From afar a car is a spark that's brighter the fuller it is. Up close, it's a frame with glass
// doors, in which its passengers are drawn later.
fn Cabin.color_at(self, shot: Shot, at: Vec2) -> Rgba {
  offset = at - @middle()
  edge = box_distance(offset, 0.5, @height / 2 - 0.04) - 0.05
  spark = (@color + 0.12 + @load * 0.3) * (1.6 + @load * 2)

  up = fract(@at.y - at.y)
  frame = max(shot.coverage(-edge - 0.05), shot.line(@at.y - at.y - 0.96, 0.08))
  glass = shot.coverage(@openness * 0.5 - abs(offset.x))
  room = rgb(0.03, 0.026, 0.03)
    + rgb(1, 0.85, 0.6) * (exp((up - 0.9) * 9) * 0.7)
    + @color * (glass * 0.1)
  spark.mix(room.mix(@color * 1.7, frame), shot.closeness()).with_alpha(shot.coverage(edge))
}
