import ../picture/space

test "the whole tower fits any usual window" {
  (width, height) = each((1280, 800), (390, 800), (800, 390), (800, 1200), (3000, 900))
  view = Camera.new(width, height).view()
  corner = view.top_left + view.size
  expect view.top_left.x < -space.half_width and corner.x > space.half_width + 40
  expect view.top_left.y < -space.spire and corner.y > 0
}

test "zooming keeps what's under the pointer in place, and zooming out comes home" {
  var camera = Camera.new(1280, 800)
  before = camera.point_under(500.0, 300.0)
  camera.follow(Motion { x: 500.0, y: 300.0, scale: 6.0 })
  expect camera.is_zoomed() and (camera.point_under(500.0, 300.0) - before).length() < 0.01

  camera.follow(Motion { x: 90.0, y: 700.0, scale: 0.01 })
  expect camera.view() == Camera.new(1280, 800).view()
}

test "dragging can't leave the whole view" {
  var camera = Camera.new(1280, 800)
  whole = camera.view()
  camera.follow(Motion { x: 500.0, y: 300.0, scale: 3.0 })
  camera.follow(Motion { x: 500.0, y: 300.0, dx: 9000.0, dy: 9000.0 })
  expect (camera.view().top_left - whole.top_left).length() < 0.01
}

// How many of a hundred points, spread over the clear part of the window, are on the tower.
fn percent_of_tower(camera: Camera) -> Int {
  clear = camera.frame.clearing()
  List
    .filled_by(
      100,
      k => camera.point_under(
        clear.left + (clear.right - clear.left) * (F64(k % 10) + 0.5) / 10.0,
        clear.top + (clear.bottom - clear.top) * (F64(k / 10) + 0.5) / 10.0,
      ),
    )
    .count(space.is_on_tower)
}

test "from the whole view, the plus key keeps the tower in view, in a window of any shape" {
  for width in 320..=3440 by 40 {
    for height in [390, 720, 844, 1440] {
      var camera = Camera.new(width, height)
      for presses in 1..=14 {
        camera.zoom_by_key(Motion { x: F64(width) / 2.0, y: F64(height) / 2.0, scale: 2.0 })
        if presses >= 6 { expect percent_of_tower(camera) >= 10 }
        expect camera.frame.clearing().left
          < camera.pixel_of(vec2(0, 0)).0
          < camera.frame.clearing().right
      }
    }
  }
}

test "the keys still zoom about the window's middle when that's on the tower, or the tower's been left" {
  var camera = Camera.new(1280, 720)
  subject = each(vec2(12, -60), vec2(150, -100))
  camera.look_at(subject, 20.0)
  camera.zoom_by_key(Motion { x: 640.0, y: 360.0, scale: 2.0 })
  expect (camera.point_under(640.0, 360.0) - subject).length() < 0.01
}
