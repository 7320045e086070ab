// These look at what the GPU draws. The tower's day is the same every time, so they hold the page
// at its opening moment, and ask a world of their own where things should be.
import json
import shading { Rgb, Vec2, vec2 }
import test_tabs { BrowserTab, TestColor, css, wait }
import extra/gestures { Motion }
import ./page/camera { Camera }
import ./page/words
import ./picture/banner { Banner }
import ./picture/figures { Figure }
import ./picture/palette
import ./picture/shafts
import ./picture/space
import ./picture/tints
import ./rules/blueprints { Blueprint }
import ./rules/tower { Bay }
import ./rules/samples { with_two_car_local }
import ./standings { finish_trials }
import ./visitor { choose_blueprint, click_at, drag, middle_of, open_page, picture, whole_view }
import ./world { World }

with test_tabs

fn opening_world() -> World { World.new(Blueprint.sky_lobbies.layout()) }

fn open_paused(has_gpu: Bool = true) -> BrowserTab {
  tab = open_page(has_gpu: has_gpu)
  tab.click("Pause")
  tab
}

// Drawing is slow without a real GPU, so it's off until now.
fn draw_opening(tab: BrowserTab) {
  tab.set_gpu_drawing(true)
  tab.click("Replay the first morning")
  wait(300ms)
}

fn color_in(tab: BrowserTab, camera: Camera, point: Vec2) -> TestColor {
  (x, y) = camera.pixel_of(point)
  tab.color_at(picture, x, y)
}

fn color_of(tab: BrowserTab, point: Vec2) -> TestColor { color_in(tab, whole_view(tab), point) }

fn brightness(color: TestColor) -> Int { color.r + color.g + color.b }

fn is_mint(color: TestColor) -> Bool { color.g > color.r + 40 and color.g > color.b }

// ## The first screen

test "the first screen has the sky, the windows, the shafts, the cars and the weave" {
  set_time_limit(300s)
  (tab, world) = (open_paused(), opening_world())
  draw_opening(tab)

  (zenith, horizon) = (color_of(tab, vec2(-60, -220)), color_of(tab, vec2(-44, -45)))
  expect zenith.b > zenith.r and horizon.r > 2 * zenith.r
  expect_windows(tab, world)
  expect_shafts(tab)
  expect_cars(tab, world)
  expect_weave(tab, world)
}

// Some bays in the upper left of the tower, in which so many people are at their desks.
fn bays_with(world: World, seated: Int) -> List<Bay> {
  var bays = List<Bay>()
  for office, bay in tower.offices.bays {
    desks = world.traffic.roll.census.activities[office * 4..office * 4 + 4]
    is_in_corner = bay.floor > 152 and 17 < bay.column < 23
    if is_in_corner and desks.count(activity => activity == :at_desk) == seated { bays.push(bay) }
  }

  bays[..3]
}

fn expect_windows(tab: BrowserTab, world: World) {
  for bay in bays_with(world, 4) {
    expect brightness(color_of(tab, middle_of(bay.column, bay.floor))) > 380
  }

  for bay in bays_with(world, 0) {
    expect brightness(color_of(tab, middle_of(bay.column, bay.floor))) < 220
  }
}

// The darkest of a few floors is one that no car or person happens to be near.
fn color_of_shaft(tab: BrowserTab, floors: [Int]) -> TestColor {
  floors.map(floor => color_of(tab, middle_of(45, floor))).min_by(brightness)
    else panic("no floors")
}

// Local E is violet, and runs past the first 25 floors without stopping.
fn expect_shafts(tab: BrowserTab) {
  (served, passed) = (color_of_shaft(tab, [28, 35, 42, 47]), color_of_shaft(tab, [6, 14, 22]))
  expect served.b > served.r > served.g
  expect brightness(served) > brightness(passed) + 30
}

// An empty car has no passengers to hide its color.
fn expect_cars(tab: BrowserTab, world: World) {
  lifts = world.traffic.roll.lifts.filter(
    lift => lift.car.aboard.is_empty() and not lift.car.is_standing()
  )
  expect lifts.size >= 4
  for lift in lifts[..4] {
    seen = color_of(tab, shafts.car_position(lift, 0) - vec2(0, 0.45))
    wanted = palette.color_of(lift.bank)
    expect brightness(seen) > 520 and (seen.r > seen.b) == (wanted.r > wanted.b)
  }
}

fn expect_weave(tab: BrowserTab, world: World) {
  shape = Banner { reach: whole_view(tab).horizon_end() }
  now = world.loom.now(0)

  // The thread of a flight to the very top is mint, and there's nothing above it.
  flight = world.loom.threads.last_where(
    thread => thread.from_y < -185 and thread.to_y > -160 and now - thread.start > 100
  ) else panic("no car has come down from the top")
  halfway = shape.place(now - flight.start - flight.flight / 2, (flight.from_y + flight.to_y) / 2)
  expect is_mint(color_of(tab, halfway))
  expect not is_mint(color_of(tab, vec2(halfway.x, -210)))
  expect not is_mint(color_of(tab, vec2(-halfway.x, halfway.y)))

  // An hour and a quarter back, the threads have given way to cloth.
  expect is_mint(color_of(tab, shape.place(4500, -160)))
}

// ## Up close

// Those who stand clear of everyone else, in the middle of the street's hall.
fn lone_figures(world: World) -> List<Figure> {
  nearby = world.figures.filter(figure => figure.at.y > -2 and -9 < figure.at.x < 3)
  nearby.filter(
    figure => nearby.count(
      other => (other.at.x - figure.at.x).abs() < 0.16 and (other.at.y - figure.at.y).abs() < 0.45
    ) == 1
  )
}

fn expect_coat(seen: TestColor, figure: Figure) {
  coat = palette.floor_color(figure.floor)
  expect max(seen.r, max(seen.g, seen.b)) > 170
  expect coat.r < coat.g * 2 or seen.r > seen.g
  expect coat.g < coat.b * 2 or seen.g > seen.b
  expect coat.b < coat.r * 2 or seen.b > seen.r
}

test "the close-up shows the street's hall, and zooming in shows each person in their floor's color" {
  set_time_limit(300s)
  (tab, world) = (open_paused(), opening_world())
  click_at(tab, middle_of(29, 0))
  tab.click("Zoom in here")
  draw_opening(tab)

  var camera = whole_view(tab)
  camera.look_at(vec2(middle_of(29, 0).x, -9), 26.0)
  people = lone_figures(world)
  expect people.size >= 6
  for figure in people[..6] {
    expect_coat(color_in(tab, camera, figure.at - vec2(0, 0.29)), figure)
  }

  // The hall's brass ceiling crosses the close-up, a little above its middle.
  box = tab.bounding_box(css("#lens"))
  ceiling = tab.color_at(css("#lens"), 20.0, box.height * (0.5 - 0.47 / 7.0))
  expect ceiling.r > 150 and ceiling.r > ceiling.g > ceiling.b

  // A lamp hangs in the hall, between two banks.
  expect brightness(color_in(tab, camera, vec2(-8.4, -2.58))) > 600

  // Someone who is followed is in the middle of the close-up, with a white ring around them.
  tab.click("Follow someone")
  wait(100ms)
  ring = tab.color_at(css("#lens"), box.width / 2.0, box.height * (0.5 - 0.4 / 7.0))
  expect min(ring.r, min(ring.g, ring.b)) > 200
}

test "zoomed in, there's a floor under the feet of those who are crossing a shaft" {
  set_time_limit(300s)
  (tab, world) = (open_paused(), opening_world())
  for _ in 0..4 { tab.press("+") }
  draw_opening(tab)

  var camera = whole_view(tab)
  for _ in 0..4 {
    camera.zoom_by_key(Motion { x: 500.0, y: 369.0, scale: 2.0 })
  }

  // These are how far above the carpet people's feet are drawn, on the floors of offices.
  rises = world.figures
    .filter(figure => figure.gait > 0 and 2 < space.level_at(figure.at.y) < 50)
    .map(figure => shading.fract(-figure.at.y))
  (carpet, air) = (middle_of(32, 107) + vec2(0.3, 0.5), middle_of(32, 107) + vec2(0.3, 0))
  for rise in [rises.min(), rises.max()] {
    feet = carpet - vec2(0, rise else panic("nobody is walking"))
    expect brightness(color_in(tab, camera, feet)) > brightness(color_in(tab, camera, air)) + 120
  }
}

// ## Drawing on the tower

test "a stranded office is red, a drag is previewed, and letting go leaves a shaft" {
  set_time_limit(300s)
  tab = open_paused()
  choose_blueprint(tab, "Empty shell")
  tab.click("Express")
  draw_opening(tab)
  drag(tab, middle_of(30, 0), middle_of(34, 150))
  wait(200ms)
  (office, preview) = (color_of(tab, middle_of(20, 80)), color_of(tab, middle_of(32, 80)))
  expect office.r > 2 * office.g and office.r > office.b
  expect preview.r > 200 and preview.g > 170

  tab.pointer_up()
  wait(200ms)
  expect brightness(color_of(tab, middle_of(32, 80))) < 150
  expect color_of(tab, middle_of(22, 151)).g > office.g + 30
}

fn is_near(seen: TestColor, wanted: Rgb) -> Bool {
  shown = wanted.to_srgb()
  [(seen.r, shown.r), (seen.g, shown.g), (seen.b, shown.b)].all(
    ((got, share)) => (F32(got) - share * 255).abs() < 10
  )
}

// Drawing is slow, so it's off while the trial runs.
fn draw_after_trial(tab: BrowserTab) {
  tab.set_gpu_drawing(false)
  finish_trials(tab)
  tab.set_gpu_drawing(true)
  wait(200ms)
}

fn has_white_stripes(tab: BrowserTab, floor: Int) -> Bool {
  y = middle_of(0, floor).y
  seen = color_of(tab, vec2(-24 + shading.modulo(0.45 - y, 3), y))
  min(seen.r, min(seen.g, seen.b)) > 215
}

test "the floors take the key's colors, lose them at a change, and are striped where people gave up" {
  set_time_limit(600s)
  tab = open_paused()
  tab.click("Color floors")
  draw_after_trial(tab)
  expect is_near(color_of(tab, middle_of(12, 113)), tints.color_for(6 * 60 + 28))
  expect is_near(color_of(tab, middle_of(12, 121)), tints.color_for(5 * 60 + 53))
  expect not has_white_stripes(tab, 113)

  tab.store(:local, "layout", json.encode(with_two_car_local(:empty, 30, 0, 40)))
  wait(200ms)
  expect not is_near(color_of(tab, middle_of(12, 121)), tints.color_for(5 * 60 + 53))
  expect not has_white_stripes(tab, 24)
  out_of_reach = color_of(tab, middle_of(12, 121))

  draw_after_trial(tab)
  expect has_white_stripes(tab, 24) and color_of(tab, middle_of(12, 121)) == out_of_reach
}

test "the weave comes back after the GPU is lost, even if that happens while the tab is hidden" {
  set_time_limit(300s)
  (tab, world) = (open_paused(), opening_world())
  tab.click("Replay the first morning")
  wait(300ms)
  tab.hide()
  tab.lose_gpu(missing_for: 1s)
  wait(5s)
  tab.set_gpu_drawing(true)
  tab.show()
  wait(300ms)
  expect_weave(tab, world)
}

// ## The figures

test "the ledger accounts for every desk, and for everyone who came in" {
  (tab, traffic) = (open_paused(has_gpu: false), opening_world().traffic)
  tab.click("Replay the first morning")
  wait(300ms)
  expect visitor.figures(tab, "Desks") == ["30,820", "0", "9,180"]
  expect visitor.figures(tab, "Service today") == [
    words.duration(traffic.today.waits.seconds()),
    words.duration(traffic.today.journeys.seconds()),
    "0",
  ]

  counts = visitor.figures(tab, "Whereabouts").map(text => visitor.number_in(text))
  expect counts[1] == traffic.roll.lifts.sum(lift => lift.waiting.size) > 100
  expect counts[2] == traffic.roll.lifts.sum(lift => lift.car.aboard.size) > 100

  expect visitor.number_in(tab.texts(css(".chart b"))[0]) == traffic.today.queues.max()

  inside = counts.sum().with_commas()
  expect tab.texts(css(".turnstiles")) == ["{inside} in − 0 out = {inside} inside"]
}
