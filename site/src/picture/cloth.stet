// The older part of the weave. There are too many threads in a day to draw each one in every frame,
// so they're added up in a texture, which the whole loop of time runs across.
import gpu
import graphics { RenderPass, Sampler, Texture }
import shading {
  Camera2d, Quad, Rgba, Vec2, abs, exp, noise, saturate, smoothstep, transparent, vec2,
}
import ./banner { Banner, age_at, cloth_ends, cloth_share }
import ./loom { Loom, Thread, memory }
import ./shot { Shot }
import ./space { roof }

const width = 4096
const height = 640
const texel = vec2(F32(memory) / width, roof / height)

// Weaving takes a pass of its own, so threads are saved up until there are this many.
const batch = 48

// `woven` counts the loom's threads that are in the texture.
pub type Cloth { texture: Texture, woven: Size = 0, cleared_until: Size = 0 }

pub fn Cloth.new() -> Cloth {
  sampler = Sampler { mipmaps: false }
  Cloth {
    texture: graphics.create_texture_by_drawing(
      width,
      height,
      transparent,
      (edit _) => {},
      sampler: sampler,
    ),
  }
}

// ## Weaving

// Adds the newest threads, after clearing yesterday's from their way.
pub fn Cloth.catch_up(edit self, loom: Loom) {
  fresh = loom.threads[max(@woven - loom.forgotten, 0)..]
  if fresh.size < batch { return }

  until = loom.clock + 512
  (left, span) = (F32(@cleared_until % memory), F32(until - @cleared_until))
  @texture.redraw(none, (edit pass) => {
    pass.camera = Camera2d { top_left: vec2(0, -roof), size: vec2(memory, roof) }
    pass.draw_quads(
      gpu.Buffer.of([left, left - memory]),
      :replace,
      edge => Quad.rectangle(vec2(edge + span / 2, 0), vec2(span, 3 * roof), 0),
      (_, _) => transparent,
    )
    pass.draw_quads(
      gpu.Buffer.of(fresh),
      :sum,
      thread => bounds(thread),
      (pixel, thread) => yarn(thread, pixel.position_2d()),
    )
  })

  (@woven, @cleared_until) = (loom.forgotten + loom.threads.size, until)
}

fn bounds(thread: Thread) -> Quad {
  center = vec2(thread.start + (thread.flight - thread.rest) / 2, (thread.from_y + thread.to_y) / 2)
  size = vec2(thread.rest + thread.flight, abs(thread.to_y - thread.from_y))
  Quad.rectangle(center, size + texel * 2, 0)
}

// Flights are the warp and rests are the weft. Alpha adds up how much yarn there is.
fn yarn(thread: Thread, at: Vec2) -> Rgba {
  time = at.x - thread.start
  climbed = saturate((at.y - thread.from_y) / (thread.to_y - thread.from_y))
  warp = saturate(1 - abs(time - climbed * thread.flight) / texel.x)
  weft = saturate(1 - abs(at.y - thread.from_y) / texel.y) * saturate(0.5 - time / texel.x)
  thread.color.opaque() * (warp + weft * 4)
}

// ## Drawing

pub fn Cloth.draw(self, edit pass: RenderPass, shot: Shot, banner: Banner) {
  texture = @texture
  pass.draw_quads(
    gpu.Buffer.of([banner.reach]),
    :premultiplied,
    reach => Quad.rectangle(vec2(reach / 2, -roof / 2 - 6), vec2(reach, roof + 12), 0),
    (pixel, _) => color_at(texture, shot, banner, pixel.position_2d()),
  )
}

fn color_at(texture: Texture, shot: Shot, banner: Banner, at: Vec2) -> Rgba {
  flat = banner.unplace(at)
  if flat.x < 0 or flat.y > 0 or flat.y < -roof { return transparent }
  age = age_at(flat.x)

  // Each floor's strand runs out at a slightly different age.
  fray = smoothstep(cloth_ends, cloth_ends * 0.55, age * (1 + noise(vec2(flat.y * 0.9, 0)) * 0.7))
  yarn_here = average(texture, banner.now - age, shot.pixel / banner.second_width(age), flat.y)
  light = vivid(yarn_here) * (cloth_share(age) * banner.sheen(flat.x))

  // The sky is dimmed behind the whole banner, so that its colors show against the dawn.
  yarn_around = average(texture, banner.now - age - 500, 500, flat.y)
  shade =
    (1 - exp(-(yarn_around.a + yarn_here.a * cloth_share(age)) * 2)) * (0.85 + flat.y / roof * 0.45)
  light.with_alpha(shade) * fray
}

fn average(texture: Texture, time: F32, span: F32, y: F32) -> Rgba {
  var sum = transparent
  for tap in 0..6 {
    sum += texture.sample(vec2((time + span * (F32(tap) / 5 - 0.5)) / memory, 1 + y / roof))
  }

  sum / 6
}

// Yarns of many colors add up to gray, so this brings out whichever is strongest.
fn vivid(sum: Rgba) -> shading.Rgb {
  strongest = max(max(sum.r, sum.g), max(sum.b, 0.001))
  (sum.rgb() / strongest).map(share => share * share) * (1 - exp(-strongest * 0.2)).pow(0.75) * 0.85
}
