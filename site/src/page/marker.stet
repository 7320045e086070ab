// The marker, which is the keyboard's pointer. It's always in one bay of the tower.
import ../picture/space
import ../rules/tower { Bay, columns, street, top_floor }
import ./aim
import ./board
import ./camera { Camera }
import ./viewpoint

const stride_with_shift = 10

// Returns whether the key was one of the marker's.
pub fn steer(key: KeyEvent) -> Bool {
  if key.key == "Enter" {
    if not key.repeat { press_enter() }
    return true
  }

  bay = aim.marked else return false
  aim.mark(moved(bay, key) else return false)
  true
}

pub fn keep_in_view() {
  if aim.marked is some(bay) { viewpoint.center_on(space.middle_of(bay)) }
}

// Enter brings the marker out. After that it clicks, or sets one end of a stroke.
fn press_enter() {
  if aim.marked is none {
    aim.mark(first_place(viewpoint.camera))
  } else if board.tool == :look {
    aim.inspect()
    aim.put_marker_away()
  } else if board.tool.is_dragged() and not aim.is_drawing {
    aim.begin_stroke()
  } else {
    aim.make_draft()
    aim.end_stroke()
  }
}

fn first_place(camera: Camera) -> Bay {
  if not camera.is_zoomed() { return Bay { floor: street, column: columns / 2 } }
  view = camera.view()
  space.nearest_bay(view.top_left + view.size / 2)
}

// It's none if the key isn't an arrow, or is part of one of the browser's shortcuts.
fn moved(from: Bay, key: KeyEvent) -> Bay? {
  if key.ctrl or key.alt or key.meta { return none }
  stride = if key.shift { stride_with_shift } else { 1 }
  (across, up) = match key.key {
    "ArrowLeft" => (-stride, 0)
    "ArrowRight" => (stride, 0)
    "ArrowUp" => (0, stride)
    "ArrowDown" => (0, -stride)
    else => return none
  }

  floor = (from.floor + up).clamp(street, top_floor)
  setback = tower.setback(floor)
  Bay { floor, column: (from.column + across).clamp(setback, columns - 1 - setback) }
}

test "the marker stops at the street, the roof and the walls" {
  (corner, summit) = (Bay { floor: 3, column: 0 }, Bay { floor: 195, column: 46 })
  expect moved(corner, KeyEvent { key: "ArrowDown", shift: true }) == Bay { floor: 0, column: 0 }
  expect moved(summit, KeyEvent { key: "ArrowUp", shift: true }) == Bay { floor: 200, column: 46 }
  expect moved(summit, KeyEvent { key: "ArrowRight" }) == summit
  expect moved(Bay { floor: 25, column: 0 }, KeyEvent { key: "ArrowUp" })
    == Bay { floor: 26, column: 1 }
  expect moved(corner, KeyEvent { key: "ArrowLeft", alt: true }) is none
}
