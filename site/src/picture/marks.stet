// Outlines that are drawn over the world, to pick something out or to show what a drag would build.
import gpu
import graphics { RenderPass }
import shading { Quad, Rgb, Rgba, Vec2, abs }
import ./shafts { Area }
import ./shot { Shot, box_distance }

// `fill` is how opaque its inside is. A ring is never so small that it can't be seen.
pub data Mark { area: Area, color: Rgb, fill: F32 = 0, is_ring: Bool = false }

pub fn draw(edit pass: RenderPass, shot: Shot, marks: [Mark]) {
  pass.draw_quads(
    gpu.Buffer.of(marks),
    :alpha,
    mark => Quad.rectangle(mark.area.center, mark.area.size + shot.pixel * 20, 0),
    (pixel, mark) => mark.color_at(shot, pixel.position_2d() - mark.area.center),
  )
}

fn Mark.color_at(self, shot: Shot, offset: Vec2) -> Rgba {
  half = @area.size / 2
  edge = if @is_ring {
    offset.length() - max(half.x, shot.pixel * 7)
  } else {
    box_distance(offset, half.x, half.y)
  }

  @color.with_alpha(max(shot.coverage(abs(edge) - shot.pixel * 0.7), shot.coverage(edge) * @fill))
}
