// The last pass, which adds the glow around lights and the harbor's reflection.
import graphics { Frame, Texture }
import shading { Rgb, Vec2, black, exp, ln, noise, rgb, transparent, vec2 }
import ./shot { Shot }

// The quay is this far below the street, and the water begins there.
const waterline: F32 = 1.2

const exposure: F32 = 1.6
const contrast: F32 = 1.14

pub fn develop(take frame: Frame, shot: Shot, scene: Texture) {
  (width, height) = (max(frame.width / 4, 1), max(frame.height / 4, 1))
  texel = vec2(1 / F32(width), 1 / F32(height))
  bright = frame.render_to_texture(
    width,
    height,
    transparent,
    (edit pass) => pass.fill(pixel => highlights(scene, pixel.uv, texel)),
  )
  streaked = frame.render_to_texture(
    width,
    height,
    transparent,
    (edit pass) => pass.fill(pixel => blur(bright, pixel.uv, vec2(texel.x, 0))),
  )
  glow = frame.render_to_texture(
    width,
    height,
    transparent,
    (edit pass) => pass.fill(pixel => blur(streaked, pixel.uv, vec2(0, texel.y))),
  )

  frame.render_to_screen(black, (edit pass) => {
    pass.camera = shot.camera
    pass.fill(pixel => {
      at = pixel.position_2d()
      color = if at.y > waterline {
        harbor(shot, scene, at)
      } else {
        scene.sample(pixel.uv).rgb() + glow.sample(pixel.uv).rgb() * 0.45
      }

      color.map(amount => (1 - exp(max(amount, 0) * -exposure)).pow(contrast))
    })
  })
}

// The light that the scene needs, to come out in this color.
pub fn light_for(shown: Rgb) -> Rgb {
  shown.map(share => -ln(1 - share.pow(1 / contrast)) / exposure)
}

// Four smooth samples cover all sixteen of the scene's pixels, so small lights don't flicker.
// A pixel whose alpha is 0 gives no glow.
fn highlights(scene: Texture, uv: Vec2, texel: Vec2) -> Rgb {
  var sum = black
  for corner in [vec2(-1, -1), vec2(1, -1), vec2(-1, 1), vec2(1, 1)] {
    light = scene.sample(uv + corner * texel / 4)
    sum += (light.rgb() - 0.22).max(black) * min(light.a, 1)
  }

  sum / 4
}

fn blur(source: Texture, uv: Vec2, step: Vec2) -> Rgb {
  var sum = black
  for tap in -4..=4 {
    sum += source.sample(uv + step * (F32(tap) * 1.4)).rgb() * (exp(F32(tap * tap) * -0.16) * 0.226)
  }

  sum
}

fn harbor(shot: Shot, scene: Texture, at: Vec2) -> Rgb {
  depth = at.y - waterline
  ripple = noise(vec2(at.x * 0.5, at.y * 4.5 - shot.seconds * 0.8)) - 0.5
  mirrored = vec2(at.x + ripple * (0.3 + depth * 0.22), -depth * 1.7 + ripple * 0.3)
  reflection = scene.sample((mirrored - shot.camera.top_left) / shot.camera.size).rgb()
  reflection * (exp(-depth / 14) * (0.36 + ripple * 0.25))
    + shot.light.middle * 0.14
    + rgb(0, 0.002, 0.005)
}
