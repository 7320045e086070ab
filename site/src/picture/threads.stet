// The recent part of the weave, in which each flight is drawn as a curved ribbon.
import gpu
import graphics { RenderPass }
import shading { Rgba, Vec2, Vec4, abs, mix, modulo, smoothstep, vec2 }
import ./banner { Banner, cloth_share }
import ./loom { Thread }
import ./shot { Shot }

// A ribbon passes through this many points. The first is where its car's rest began.
const points = 10

// `side` runs from -1 to 1 across a ribbon.
data Strand { color: Rgba, side: F32 }

pub fn draw(edit pass: RenderPass, shot: Shot, banner: Banner, threads: gpu.Buffer<Thread>) {
  pass.draw(
    :triangle_strip,
    points * 2,
    threads.size,
    :alpha,
    (vertex, instance) => corner(shot, banner, try threads.items().get(instance), vertex),
    (_, strand, _) => strand.color.rgb().with_alpha(strand.color.a * (1 - abs(strand.side))),
  )
}

fn corner(shot: Shot, banner: Banner, thread: Thread, vertex: Size) -> (Vec4, Strand) {
  age = modulo(banner.now - thread.start, loom.memory)
  (point, side) = (F32(vertex / 2), F32(vertex % 2) * 2 - 1)
  here = point_on(thread, point, age)
  (before, after) = (point_on(thread, point - 0.3, age + 1), point_on(thread, point + 0.3, age + 1))
  heading = banner.place(age - after.x, after.y) - banner.place(age - before.x, before.y)
  across = heading.normalize_or_zero().perpendicular() * (shot.pixel * 1.05)

  // Threads grow fainter as they crowd together, so that none hides the rest.
  room = banner.second_width(age - here.x) / shot.pixel
  opacity = min((room * 2.2).pow(0.65), 1) * (1 - cloth_share(age - here.x))
  at = banner.place(age - here.x, here.y) + across * side
  (shot.camera.project(at), Strand { color: thread.color.with_alpha(opacity), side })
}

// The seconds since the car moved off, and its y, at one of a thread's points. A flight that's
// still under way is cut short at `until`.
fn point_on(thread: Thread, point: F32, until: F32) -> Vec2 {
  time = (point - 1) * (if point < 1 { thread.rest } else { thread.flight / (points - 2) })
  reached = min(time, until)
  vec2(reached, mix(thread.from_y, thread.to_y, smoothstep(0, thread.flight, reached)))
}
