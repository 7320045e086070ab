// The shape of the weave. Each car's height is traced against time, and streams from the tower like
// a banner. Time is squeezed more and more along it, so the last hour is separate threads, and the
// rest of the day is cloth.
import shading { Vec2, exp, ln, mix, saturate, sin, smoothstep, vec2 }
import ./space

// Threads give way to cloth between these ages, and the cloth frays away at the last.
pub const cloth_begins = 1200
pub const threads_end = 4200
pub const cloth_ends = 56_000

// Time is half as stretched at this age as it is at the tower's wall.
const stretch_seconds: F32 = 150

// `now` is the loom's time. `reach` is the x at which the banner ends, and `seconds` is real time.
pub data Banner { now: F32 = 0, reach: F32 = 0, seconds: F32 = 0 }

// How far along the banner something of this age is, from 0 to 1.
fn along_at(age: F32) -> F32 {
  ln(1 + age / stretch_seconds) / ln(1 + cloth_ends / stretch_seconds)
}

pub fn age_at(along: F32) -> F32 {
  stretch_seconds * (exp(along * ln(1 + cloth_ends / stretch_seconds)) - 1)
}

// How much of the banner's length one second takes, at this age.
pub fn Banner.second_width(self, age: F32) -> F32 {
  (@reach - space.half_width) / (ln(1 + cloth_ends / stretch_seconds) * (stretch_seconds + age))
}

pub fn cloth_share(age: F32) -> F32 { smoothstep(cloth_begins, threads_end, age) }

// The banner is fixed to a smooth line that's just inside the tower's stepped wall.
fn hoist_x(y: F32) -> F32 {
  space.half_width - 1.5 - 21 * saturate(-y / space.roof).pow(1.45)
}

fn Banner.ripple(self, along: F32) -> F32 { along * (9 + along * 9) - @seconds * 0.5 }

// It rises, narrows and ripples toward its free end.
fn Banner.rise(self, along: F32) -> F32 { along * along * (sin(@ripple(along)) * 5 - 56) }

fn narrowing(along: F32) -> F32 { 1 - along * along * 0.27 }

// The ripples catch the light on one side.
pub fn Banner.sheen(self, along: F32) -> F32 { 1 + along * 0.5 * sin(@ripple(along) + 1.9) }

pub fn Banner.place(self, age: F32, y: F32) -> Vec2 {
  along = along_at(max(age, 0))
  vec2(mix(hoist_x(y), @reach, along), y * narrowing(along) + @rise(along))
}

// The reverse of `place`, as the distance along the banner and the y in the tower.
pub fn Banner.unplace(self, at: Vec2) -> Vec2 {
  var y = at.y, along: F32 = 0
  for _ in 0..3 {
    along = (at.x - hoist_x(y)) / (@reach - hoist_x(y))
    y = (at.y - @rise(along)) / narrowing(along)
  }

  vec2(along, y)
}

test "the cloth lines up with the threads" {
  banner = Banner { reach: 230, seconds: 7 }
  (age, y) = (F32(each(0, 100, 3000, 50_000)), F32(each(-1, -100, -200)))
  flat = banner.unplace(banner.place(age, y))
  expect (flat.x - along_at(age)).abs() < 0.002 and (flat.y - y).abs() < 0.3
  expect (age_at(along_at(age)) - age).abs() < 1
}
