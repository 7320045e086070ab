import random
import test_tabs { BoundingBox, BrowserTab, css, wait }
import ../rules/worker { wing_columns }
import ../visitor { middle_of, open_card, open_page, tap_at }
import ./camera { Camera }
import ./frame { Patch }

with test_tabs

// The floors that this part of the window covers in the whole view. The street has its wings, and
// the top floor its spire.
fn floors_under(patch: Patch, width: Int, height: Int) -> List<Int> {
  whole = Camera.new(width, height)
  List.filled_by(tower.levels, floor => floor).filter(floor => {
    wing = if floor == street { F32(wing_columns) * space.bay_width } else { 0 }
    ceiling = if floor == tower.top_floor { space.spire } else { space.elevation(F32(floor + 1)) }
    (left, top) = whole.pixel_of(vec2(-space.half_width_of(floor) - wing, -ceiling))
    (right, bottom) =
      whole.pixel_of(vec2(space.half_width_of(floor) + wing, -space.elevation(F32(floor))))
    patch.overlap(Patch { left, top, right, bottom }) is not none
  })
}

fn patch_of(box: BoundingBox) -> Patch {
  Patch { left: box.x, top: box.y, right: box.x + box.width, bottom: box.y + box.height }
}

test "on a tablet held upright, the close-up leaves the whole tower to be seen and tapped" {
  set_time_limit(120s)
  (width, height) = each((768, 1024), (820, 1180), (960, 1080))
  tab = open_page(width, height, is_touch: true)
  expect tab.texts(css(".lens strong")) == ["Street lobby"]
  expect floors_under(patch_of(tab.bounding_box(css(".lens"))), width, height) == []
  for (name, column, floor) in [("Express C", 37, 25), ("Local E", 45, 30)] {
    tap_at(tab, middle_of(column, floor))
    expect tab.texts(css(".inspector h2")) == [name]
  }
}

test "in any window, the close-up and its key are in sight, and clear of the tower and the toolbox" {
  set_time_limit(300s)
  var dice = random.new(4)
  var windows: List<(Int, Int)> = [(360, 640), (360, 800), (390, 844), (450, 760)]
  for _ in 0..16 { windows.push((360 + dice.below(700), 640 + dice.below(800))) }
  tab = open_page(390, 844, is_touch: each(false, true))

  // A worker's caption is the longest, and a trial adds to the key.
  for control in ["Pause", "Follow someone", "Color floors"] { tab.click(control) }
  for (short, long) in windows {
    for (width, height) in [(short, long), (long, short)] {
      tab.resize(width, height)
      wait(100ms)
      window = Patch { left: 0.0, top: 0.0, right: F64(width), bottom: F64(height) }
      for box in tab.bounding_boxes(css(".lens, .trial-card")) {
        expect (width, height, floors_under(patch_of(box), width, height)) == (width, height, [])
        expect window.holds(patch_of(box)) and not box.overlaps(tab.bounding_box(css(".toolbox")))
      }

      close_up = patch_of(tab.bounding_box(css(".lens")))
      for box in tab.bounding_boxes(css(".lens :is(canvas, button)")) {
        expect close_up.holds(patch_of(box)) and min(box.width, box.height) >= 30.0
      }
    }
  }
}

test "the close-up's room is clear of the tower at every size, and is the same when zoomed in" {
  for short in 360..=1600 by 31 {
    for long in 640..=3440 by 40 {
      for (width, height) in [(short, long), (long, short)] {
        var camera = Camera.new(width, height)
        room = camera.frame.close_up_room()
        expect floors_under(room, width, height) == [] and camera.frame.clearing().holds(room)
        expect room.right - room.left >= 135.0 and room.bottom - room.top >= 160.0

        camera.look_at(vec2(0, -100), 26.0)
        expect camera.frame.close_up_room() == room
      }
    }
  }
}

test "the bars give way to the panel at 760 pixels, and the close-up and a card have their places" {
  set_time_limit(120s)
  tab = open_page(759, 700)
  open_card(tab, "Local H")
  card = tab.bounding_box(css(".inspector"))
  expect tab.is_visible(css(".reach")) and not tab.is_visible(css("h1"))
  expect tab.bounding_box(css(".lens"))
    == BoundingBox { x: 577.0, y: 84.0, width: 176.0, height: 210.0 }
  expect (card.x, card.y, card.width) == (6.0, 84.0, 747.0)

  tab.resize(760, 700)
  wait(100ms)
  beside = tab.bounding_box(css(".inspector"))
  expect tab.is_visible(css("h1")) and not tab.is_visible(css(".reach"))
  expect (beside.x, beside.y, beside.width) == (456.0, 14.0, 290.0)

  tab.resize(640, 360)
  wait(100ms)
  expect tab.bounding_box(css(".lens"))
    == BoundingBox { x: 458.0, y: 84.0, width: 176.0, height: 162.0 }
  expect tab.bounding_box(css(".inspector"))
    == BoundingBox { x: 6.0, y: 84.0, width: 628.0, height: 162.0 }
}
