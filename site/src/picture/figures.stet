// The tiny figures themselves.
import gpu
import graphics { RenderPass }
import shading { Quad, Rgba, Vec2, abs, fract, rgb, sin, vec2 }
import ./palette
import ./shot { Shot, box_distance }

pub const height: F32 = 0.52

// `at` is between the feet, and `floor` chooses the coat's color. `gait` is how long they've been
// walking, and is 0 for someone who's standing still.
pub data Figure {
  at: Vec2,
  floor: F32,
  worker: u32,
  gait: F32 = 0,
  light: F32 = 1,
  is_seated: Bool = false,
}

pub fn draw(edit pass: RenderPass, shot: Shot, figures: gpu.Buffer<Figure>) {
  pass.draw_quads(
    figures,
    :alpha,
    figure => Quad.rectangle(
      figure.at - vec2(0, height / 2),
      vec2(0.3, height * 1.2) + shot.pixel * 2,
      0,
    ),
    (pixel, figure) => figure.color_at(shot, pixel.position_2d()),
  )
}

fn Figure.color_at(self, shot: Shot, point: Vec2) -> Rgba {
  luck = fract(F32(@worker % 997) * 0.618034)
  slump: F32 = if @is_seated { 0.12 } else { 0 }
  at = vec2(point.x - @at.x, (@at.y - point.y) / (0.92 + luck * 0.16) + slump)
  swing = sin(@gait * 3) * (0.2 - at.y) * 0.35
  legs = box_distance(
    vec2(abs(abs(at.x) - abs(swing) - 0.024), at.y - 0.11 - slump / 2),
    0.018,
    0.11 - slump / 2,
  )
  coat = box_distance(at - vec2(0, 0.29), 0.035, 0.075) - 0.025
  head = (at - vec2(0, 0.455)).length() - 0.05

  // From afar, a figure is swollen to a speck of its coat's color, so that crowds still show.
  swelling = (1 - shot.closeness()) * shot.pixel * 0.22
  cloth = palette.floor_color(@floor) * 1.25
  skin = rgb(0.95, 0.6, 0.4).mix(rgb(0.3, 0.13, 0.06), fract(luck * 7))
  color =
    (cloth * 0.3).mix(cloth, shot.coverage(coat - swelling * 3)).mix(skin, shot.coverage(head))
  (color * @light).with_alpha(shot.coverage(min(min(legs, coat), head) - swelling))
}
