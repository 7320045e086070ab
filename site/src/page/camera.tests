import ../picture/space

test "the whole tower fits any usual window" {
  (width, height) = each((1280, 800), (390, 800), (800, 390), (800, 1200), (3000, 900))
  view = Camera.new(width, height).view()
  corner = view.top_left + view.size
  expect view.top_left.x < -space.half_width and corner.x > space.half_width + 40
  expect view.top_left.y < -space.spire and corner.y > 0
}

test "zooming keeps what's under the pointer in place, and zooming out comes home" {
  var camera = Camera.new(1280, 800)
  before = camera.point_under(500.0, 300.0)
  camera.follow(Motion { x: 500.0, y: 300.0, scale: 6.0 })
  expect camera.is_zoomed() and (camera.point_under(500.0, 300.0) - before).length() < 0.01

  camera.follow(Motion { x: 90.0, y: 700.0, scale: 0.01 })
  expect camera.view() == Camera.new(1280, 800).view()
}

test "dragging can't leave the whole view" {
  var camera = Camera.new(1280, 800)
  whole = camera.view()
  camera.follow(Motion { x: 500.0, y: 300.0, scale: 3.0 })
  camera.follow(Motion { x: 500.0, y: 300.0, dx: 9000.0, dy: 9000.0 })
  expect (camera.view().top_left - whole.top_left).length() < 0.01
}
