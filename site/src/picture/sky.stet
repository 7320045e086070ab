// The sky, with its sun, stars and clouds, and the city that the tower stands over.
import shading {
  Rgb, Vec2, abs, exp, floor, fract, noise, rgb, saturate, sin, smoothstep, step, vec2,
}
import ./shot { Shot, chance }

pub fn backdrop(shot: Shot, at: Vec2) -> Rgb {
  var color = with_clouds(shot, at, air(shot, -at.y) + sun(shot, at) + stars(shot, at))
  if at.y > 0 { return quay(shot, at) }
  if at.y > -48 {
    for row in 0..3 { color = with_city(shot, at, F32(row), color) }
  }

  color
}

pub fn air(shot: Shot, height: F32) -> Rgb {
  light = shot.light
  light.middle
    .mix(light.zenith, smoothstep(20, 210, height))
    .mix(light.horizon, exp(-max(height, 0) / 27))
}

fn quay(shot: Shot, at: Vec2) -> Rgb {
  stones = shot.stripes(at.x + floor(at.y / 0.4) * 0.6, 1.2, 0.96) * shot.stripes(at.y, 0.4, 0.9)
  (shot.light.middle * 0.12 + 0.006) * (0.4 + stones * exp(-at.y))
}

// The sun keeps to the left, where it doesn't outshine the weave.
fn sun(shot: Shot, at: Vec2) -> Rgb {
  light = shot.light
  distance = (at - vec2(-48 - abs(light.hour - 12.9) * 1.6, -22 - light.sun * 330)).length()
  color = rgb(1, 0.42, 0.14).mix(rgb(1, 0.85, 0.6), saturate(light.sun * 2.5))
  color * (shot.coverage(distance - 3.6) * 4 + exp(-distance / 9) * 0.6 + exp(-distance / 45) * 0.1)
}

fn stars(shot: Shot, at: Vec2) -> Rgb {
  cell = at / 6
  (luck, other) = (chance(cell.x, cell.y), chance(cell.y, cell.x + 57))
  offset = (cell.map(fract) - vec2(0.15 + 0.7 * other, 0.15 + 0.7 * fract(luck * 37))) * 6
  twinkle = 0.75 + 0.25 * sin(shot.seconds * 2 + luck * 90)
  darkness = smoothstep(0.2, -0.3, shot.light.sun) * smoothstep(40, 170, -at.y)
  rgb(0.7, 0.8, 1)
    * (smoothstep(1.3, 0, offset.length() / shot.pixel) * luck.powi(7) * twinkle * darkness)
}

// The clouds are lit from below, by the glow on the horizon.
fn with_clouds(shot: Shot, at: Vec2, behind: Rgb) -> Rgb {
  drifted = vec2(at.x / 75 + shot.light.hour * 0.9, at.y / 11)
  puffs = noise(drifted) * 0.62 + noise(drifted * vec2(2.9, 2.2)) * 0.26 + noise(drifted * 7) * 0.12
  cover = smoothstep(0.52, 0.85, puffs) * smoothstep(190, 40, -at.y)
  behind.mix(shot.light.horizon * 0.5 + shot.light.middle * 0.7, cover * 0.5)
}

// Row 0 is the farthest, and the most lost in the haze.
fn with_city(shot: Shot, at: Vec2, row: F32, behind: Rgb) -> Rgb {
  width = 4.3 + row * 2.1
  along = at.x / width + row * 17.3
  (luck, offset) = (chance(along, row + 3), abs(fract(along) - 0.5) * width)
  downtown = 0.45 + 0.55 * noise(vec2(floor(along) * 0.22, row * 5))
  height = (9 - row * 2.5 + luck.powi(3) * (30 - row * 6)) * downtown
  block = max(offset - width * 0.47, -at.y - height)
  penthouse = max(offset - width * 0.3 * fract(luck * 13), -at.y - height * 1.16)

  haze = (0.5 - row * 0.21) * (0.6 + 0.4 * exp(at.y / 9))
  wall = (shot.light.zenith * 0.5).mix(shot.light.horizon * 0.55 + shot.light.middle * 0.6, haze)
  pane = 0.6 + row * 0.15
  is_lit = step(0.93 - shot.light.night * 0.14, chance(at.x / pane, at.y / pane + row * 71))
  windows =
    shot.stripes(at.x, pane, 0.55) * shot.stripes(at.y, pane, 0.5) * is_lit * step(block, -0.3)
  lamps = rgb(1, 0.6, 0.25) * (windows * smoothstep(0.45, 0, shot.light.sun) * (0.35 + row * 0.25))
  behind.mix(wall + lamps, shot.coverage(min(block, penthouse)))
}
