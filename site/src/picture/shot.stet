// What every shader needs to know: the part of the world that's shown, and the light of the hour.
import shading { Camera2d, Rgb, Vec2, abs, clamp, floor, fract, rgb, saturate, smoothstep }

// `pixel` is the size of one pixel. `seconds` is real time, for things that twinkle and ripple.
pub data Shot { camera: Camera2d, pixel: F32, seconds: F32, light: Light }

// `sun` is the sun's height, from -1 at midnight to 1 at noon. `night` runs from 0 to 1.
pub data Light { hour: F32, sun: F32, night: F32, zenith: Rgb, middle: Rgb, horizon: Rgb }

// It's midwinter, so both rushes are in twilight, when the windows and the weave show best.
pub fn Light.at(hour: F32) -> Light {
  sun = ((hour - 12.9) / 12 * 3.1416).cos() * 0.8 - 0.3
  (night, day) = (smoothstep(-0.05, -0.42, sun), smoothstep(0.05, 0.42, sun))
  glow = if hour < 12.9 { rgb(0.95, 0.36, 0.17) } else { rgb(1.0, 0.24, 0.1) }
  Light {
    hour,
    sun,
    night,
    zenith: rgb(0.008, 0.014, 0.06)
      .mix(rgb(0.008, 0.04, 0.15), day)
      .mix(rgb(0.001, 0.002, 0.01), night),
    middle: rgb(0.055, 0.035, 0.14)
      .mix(rgb(0.025, 0.11, 0.3), day)
      .mix(rgb(0.004, 0.007, 0.028), night),
    horizon: glow.mix(rgb(0.3, 0.48, 0.62), day).mix(rgb(0.04, 0.03, 0.075), night),
  }
}

// How much of this pixel is inside a shape, given the distance to its edge, which is negative
// inside.
pub fn Shot.coverage(self, distance: F32) -> F32 { saturate(0.5 - distance / @pixel) }

// How much of this pixel is covered by a line, which fades when it's thinner than a pixel.
pub fn Shot.line(self, offset: F32, width: F32) -> F32 {
  saturate((min(offset + @pixel / 2, width / 2) - max(offset - @pixel / 2, -width / 2)) / @pixel)
}

// How much of this pixel is covered by stripes that fill the first `duty` of each period. From afar
// it's their average, so fine patterns fade out and don't shimmer.
pub fn Shot.stripes(self, at: F32, period: F32, duty: F32) -> F32 {
  (middle, reach) = (at / period, @pixel / period * 0.6)
  (striped_length(middle + reach, duty) - striped_length(middle - reach, duty)) / (2 * reach)
}

fn striped_length(periods: F32, duty: F32) -> F32 {
  floor(periods) * duty + min(fract(periods), duty)
}

// It's 0 from afar, and 1 when furniture is large enough to make out.
pub fn Shot.closeness(self) -> F32 { smoothstep(0.16, 0.07, @pixel) }

// The distance to a box around the origin, which is negative inside it.
pub fn box_distance(at: Vec2, half_width: F32, half_height: F32) -> F32 {
  max(abs(at.x) - half_width, abs(at.y) - half_height)
}

// A number from 0 to 1 that looks random, for the square of the plane that these numbers are in.
pub fn chance(x: F32, y: F32) -> F32 {
  across = fract(floor(x) * 0.1031)
  down = fract(floor(y) * 0.0973)
  stirred = across * (down + 33.33) * 2 + down * (across + 19.19)
  fract((across + down + 2 * stirred) * (across + stirred))
}

test "noon is bright, both rushes are in twilight, and midnight is dark" {
  expect Light.at(12.5).sun > 0.4 and Light.at(12.5).night == 0
  expect Light.at(F32(each(8.5, 17.5))).sun.abs() < 0.1
  expect Light.at(0).night == 1 and Light.at(23.9).night == 1
}
