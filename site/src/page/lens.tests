import test_tabs { BoundingBox, BrowserTab, css, wait }
import ../rules/worker { wing_columns }
import ../visitor { open_window, pixel_of, tap_at }
import ./camera { Camera, Patch }

with test_tabs

// The floors that this part of the window covers in the whole view. The street has its wings, and
// the top floor its spire.
fn floors_under(patch: Patch, width: Int, height: Int) -> List<Int> {
  whole = Camera.new(width, height)
  List.filled_by(tower.levels, floor => floor).filter(floor => {
    wing = if floor == street { F32(wing_columns) * space.bay_width } else { 0 }
    ceiling = if floor == tower.top_floor { space.spire } else { space.elevation(F32(floor + 1)) }
    (left, top) = whole.pixel_of(vec2(-space.half_width_of(floor) - wing, -ceiling))
    (right, bottom) =
      whole.pixel_of(vec2(space.half_width_of(floor) + wing, -space.elevation(F32(floor))))
    patch.overlap(Patch { left, top, right, bottom }) is not none
  })
}

fn patch_of(box: BoundingBox) -> Patch {
  Patch { left: box.x, top: box.y, right: box.x + box.width, bottom: box.y + box.height }
}

test "on a tablet held upright, the close-up leaves the whole tower to be seen and tapped" {
  set_time_limit(120s)
  (width, height) = each((768, 1024), (820, 1180), (960, 1080))
  tab = open_window(width, height, is_touch: true)
  expect tab.texts(css(".lens strong")) == ["Street lobby"]
  expect floors_under(patch_of(tab.bounding_box(css(".lens"))), width, height) == []
  for (name, column, floor) in [("Express C", 37, 25), ("Local E", 45, 30)] {
    tap_at(tab, pixel_of(tab, column, floor))
    expect tab.texts(css(".inspector h2")) == [name]
  }
}
