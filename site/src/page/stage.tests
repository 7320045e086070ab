import json
import random { Rng }
import shading { vec2 }
import test_tabs { BrowserTab, css, wait }
import ../rules/blueprints { Blueprint }
import ../rules/tower { Bay }
import ../visitor {
  choose_blueprint, click_at, drag, figures, let_go, middle_of, number_in, open_on_phone, open_page,
  picture, point_at, press_keys, swipe, tap_at, tap_pixel,
}
import ./tools { Stroke, Tool }

with test_tabs

test "a dragged shaft shows its price, takes those desks, and can be undone or kept" {
  set_time_limit(120s)
  tab = open_page()
  choose_blueprint(tab, "Empty shell")
  expect figures(tab, "Desks") == ["0", "40,000", "0"]

  tab.click("Local")
  drag(tab, middle_of(30, 1), middle_of(32, 20))
  expect tab.texts(css(".stage-note")) == ["3 cars from the street to 20: takes 240 desks"]
  let_go(tab)
  expect figures(tab, "Desks") == ["4,880", "34,880", "240"]

  drag(tab, middle_of(31, 5), middle_of(31, 40))
  expect tab.texts(css(".stage-note")) == ["Start in an office, and drag up or down"]
  let_go(tab)

  tab.click("Undo")
  wait(300ms)
  expect figures(tab, "Desks") == ["0", "40,000", "0"]

  tab.click("Redo")
  tab.reload()
  wait(300ms)
  expect figures(tab, "Desks") == ["4,880", "34,880", "240"]
}

test "a bank that's clicked can be widened, given other stops and demolished" {
  set_time_limit(120s)
  tab = open_page()
  click_at(tab, middle_of(45, 30))
  expect tab.texts(css(".inspector h2")) == ["Local E"]
  expect figures(tab, "Selected bank")[0] == "street, 26–49"

  tab.click("Add a car")
  wait(300ms)
  expect tab.is_visible("6 cars of 20 people")
  expect figures(tab, "Desks") == ["30,624", "0", "9,376"]

  // Floors 26 to 49 are 62 bays wide, of which 15 are now shafts.
  tab.click("Lower half")
  wait(300ms)
  expect figures(tab, "Selected bank")[0] == "street, 1–24"
  expect number_in(figures(tab, "Desks")[1]) == 24 * 47 * 4

  tab.click("Demolish Local E")
  expect tab.count(css(".inspector")) == 0
}

test "clicking a window follows its worker, and clicking a lobby watches it" {
  tab = open_page()
  click_at(tab, middle_of(2, 1) + vec2(0.1, 0))
  expect tab.texts(css(".lens strong")) == ["Worker 11, of floor 1"]
  click_at(tab, middle_of(10, 101))
  expect tab.texts(css(".lens strong")) == ["Sky lobby 100"]
}

test "keys choose tools, cancel a drag, undo and ask for help" {
  set_time_limit(120s)
  tab = open_page()
  tab.press("2")
  drag(tab, middle_of(5, 0), middle_of(5, 20))
  tab.press("escape")
  let_go(tab)
  expect tab.is_disabled("Undo")

  drag(tab, middle_of(5, 0), middle_of(5, 20))
  let_go(tab)
  expect figures(tab, "Desks")[0] == "30,740"
  tab.press("delete")
  wait(300ms)
  expect figures(tab, "Desks")[0] == "30,820"
  tab.press("control+z")
  wait(300ms)
  expect figures(tab, "Desks")[0] == "30,740"

  tab.press("?")
  expect tab.is_visible("How the tower works")
  expect tab.has_text(css(".help"), "Anyone who is quoted a wait of over twenty minutes gives up.")
}

test "on a phone, one finger draws and two fingers zoom, clear of the controls" {
  set_time_limit(120s)
  tab = open_page(390, 800, is_touch: true)
  boxes = [".clock", ".lens", ".toolbox"].map(part => tab.bounding_box(css(part)))
  expect boxes.all(
    box => box.x >= 0.0 and box.x + box.width <= 390.0 and box.y + box.height <= 800.0
  )
  expect not boxes[0].overlaps(boxes[1]) and not boxes[1].overlaps(boxes[2])

  tab.tap("Local")
  tab.finger_down(picture, 60.0, 680.0)
  tab.finger_move(picture, 60.0, 640.0)
  tab.finger_down(picture, 100.0, 640.0, finger: 2)
  tab.finger_move(picture, 160.0, 640.0, finger: 2)
  tab.finger_up(finger: 2)
  tab.finger_up()
  expect tab.is_disabled("Undo")

  tab.tap("Show the whole tower")
  swipe(tab, (60.0, 680.0), (60.0, 640.0))
  expect tab.texts(css(".inspector h2")) == ["Local L"]
}

test "a tap on a shaft only opens its card, and the very next tap can press a button there" {
  set_time_limit(120s)
  (width, height, taps) = each(
    (390, 844, [("Local H", 19, 106), ("Local I", 44, 118)]),
    (360, 640, [("Local H", 19, 114), ("Express A", 32, 70)]),
  )
  tab = open_page(width, height, is_touch: true)
  for (name, column, floor) in taps {
    tap_at(tab, middle_of(column, floor))
    wait(300ms)
    expect tab.texts(css(".inspector h2, .reach")) == ["30,820 desks in reach", name]
    expect tab.is_disabled("Undo")
    tab.tap("Close")
  }

  tap_at(tab, middle_of(19, 106))
  tab.tap("Demolish Local H")
  wait(300ms)
  expect tab.texts(css(".reach")) == ["26,980 desks in reach"]
}

test "a tap with Stops closes one door, and one Undo opens it again" {
  set_time_limit(120s)
  tab = open_on_phone()
  tab.tap("Stops")
  tap_pixel(tab, (103.0, 432.0))
  wait(300ms)
  expect tab.texts(css(".reach")) == ["30,660 desks in reach"]
  expect figures(tab, "Selected bank")[0] == "100, 102–105, 107–125"

  tab.tap("Undo")
  expect tab.stored(:local, "layout") == json.encode(Blueprint.sky_lobbies.layout())
  expect tab.is_disabled("Undo")
}

// What a press has led to. The page is then put back as it was.
fn take_back_press(tab: BrowserTab) -> (Text?, List<Text>, Bool) {
  wait(200ms)
  effects = (
    tab.stored(:local, "layout"),
    tab.texts(css(".inspector h2, .lens strong, .tools [aria-pressed='true']")),
    tab.is_focused(picture),
  )
  tab.press("escape")
  while not tab.is_disabled("Undo") { tab.click("Undo") }
  effects
}

test "with any tool, a tap on the tower does just what a click there does" {
  set_time_limit(300s)
  (width, height) = each((360, 640), (390, 844), (667, 375), (1024, 768))
  var dice = random.new(width)
  banks = Blueprint.sky_lobbies.layout().banks
  tab = open_page(width, height, is_touch: true)
  tab.click("Pause")
  for tool in Tool.all[..] + [Tool.look, Tool.stops, Tool.look, Tool.stops] {
    shafts = banks[dice.below(banks.size)].footprint
    floor = shafts.bottom + dice.below(shafts.top - shafts.bottom + 1)
    point = middle_of(shafts.left + dice.below(shafts.width() + 1), floor)

    tab.click(tool.title)
    click_at(tab, point)
    clicked = take_back_press(tab)

    tab.click(tool.title)
    tap_at(tab, point)
    expect take_back_press(tab) == clicked
  }
}

test "the tower can still be changed when the browser won't save it" {
  tab = open_page()
  tab.set_storage_full(true)
  choose_blueprint(tab, "No transfers")
  expect figures(tab, "Desks") == ["21,000", "0", "19,000"]
}

test "with only a keyboard, a shaft can be drawn, a lobby made and a worker followed" {
  set_time_limit(120s)
  tab = open_page()
  choose_blueprint(tab, "Empty shell")
  press_keys(tab, ["2", "enter", "enter", "shift+up", "shift+up", "right", "right"])
  expect tab.texts(css(".stage-note")) == ["3 cars from the street to 20: takes 240 desks"]
  press_keys(tab, ["enter"])
  expect figures(tab, "Desks") == ["4,880", "34,880", "240"]

  press_keys(tab, ["4", "enter"])
  expect figures(tab, "Desks") == ["4,636", "34,624", "740"]
  expect tab.texts(css(".lens strong")) == ["Sky lobby 20"]

  // Escape drops a stroke, and then puts the marker away.
  press_keys(tab, ["2", "shift+left", "enter", "shift+down", "escape", "down"])
  expect tab.texts(css(".lens strong")) == ["Floor 9"] and tab.count(css(".stage-note")) == 0
  press_keys(tab, ["escape"])
  expect tab.texts(css(".lens strong")) == ["Street lobby"]
  expect figures(tab, "Desks") == ["4,636", "34,624", "740"]

  press_keys(tab, ["1", "enter", "up", "left", "enter"])
  expect tab.texts(css(".lens strong")) == ["Worker 127, of floor 1"]
}

fn steer_marker(tab: BrowserTab, from: Bay, to: Bay) {
  press_arrows(tab, to.column - from.column, "right", "left")
  press_arrows(tab, to.floor - from.floor, "up", "down")
}

fn press_arrows(tab: BrowserTab, distance: Int, forward: Str, back: Str) {
  arrow = if distance > 0 { forward } else { back }
  for _ in 0..distance.abs() / 10 { tab.press("shift+{arrow}") }
  for _ in 0..distance.abs() % 10 { tab.press(arrow) }
}

// These columns are inside the tower all the way up.
fn any_bay(edit dice: Rng) -> Bay { Bay { floor: dice.below(201), column: 17 + dice.below(30) } }

test "the keys can make any stroke of any tool, whether or not the view is zoomed" {
  set_time_limit(300s)
  var dice = random.new(7), layout = Blueprint.sky_lobbies.layout()
  var marker = Bay { floor: 0, column: 32 }
  tab = open_page()
  tab.click("Pause")
  press_keys(tab, ["1", "enter"])
  for round in 0..2 {
    for tool in Tool.all[1..] {
      var stroke = Stroke { tool, from: marker, to: marker }
      while stroke.from == stroke.to or stroke.change(layout) is none {
        stroke = Stroke { tool, from: any_bay(edit dice), to: any_bay(edit dice) }
      }

      tab.press("{Int(tool) + 1}")
      steer_marker(tab, marker, stroke.from)
      if tool is :local | :express | :stops { tab.press("enter") }
      if round == 1 { tab.press("+") }
      steer_marker(tab, stroke.from, stroke.to)
      tab.press("enter")

      marker = stroke.to
      _ = stroke.change(layout)?.apply(edit layout)
      expect tab.stored(:local, "layout") == json.encode(layout)
    }
  }

  expect tab.is_visible("Show the whole tower")
}

test "the price of a low shaft isn't hidden behind the close-up" {
  set_time_limit(120s)
  tab = open_page()
  tab.click("Local")
  drag(tab, middle_of(55, 0), middle_of(56, 20))
  expect tab.texts(css(".stage-note")) == ["2 cars from the street to 20: takes 160 desks"]
  expect not tab.bounding_box(css(".stage-note")).overlaps(tab.bounding_box(css(".lens")))

  // Where there's room, it's beside the pointer.
  tab.point_at(picture, 320.0, 400.0)
  note = tab.bounding_box(css(".stage-note"))
  expect note.x == 336.0 and 380.0 < note.y + note.height < 400.0
}

test "wherever a drag goes, its price is in the window and clear of the controls" {
  set_time_limit(300s)
  tab = open_page()
  click_at(tab, middle_of(45, 30))
  tab.click("Local")
  drag(tab, middle_of(22, 0), middle_of(22, 20))
  for (width, height) in [(760, 700), (1000, 738), (1800, 900)] {
    tab.resize(width, height)
    controls = [".panel", ".lens", ".inspector"].map(part => tab.bounding_box(css(part)))
    for spot in 0..20 {
      tab.point_at(
        picture,
        F64((width - 2) * (spot % 5) / 4 + 1),
        F64((height - 2) * (spot / 5) / 3 + 1),
      )
      note = tab.bounding_box(css(".stage-note"))
      expect controls.count(box => box.overlaps(note)) == 0
      expect 0.0 <= note.x <= F64(width) - note.width and 0.0 <= note.y <= F64(height) - note.height
    }
  }
}

test "six presses of plus from the opening view end on the tower, wherever the focus is" {
  set_time_limit(120s)
  tab = open_page(1280, 720)
  if each(false, true) { tab.focus(picture) }
  press_keys(tab, ["+"; 6])
  tab.point_at(picture, 640.0, 360.0)
  wait(300ms)
  expect tab.is_visible("Show the whole tower") and tab.texts(css(".lens strong")) == ["Floor 107"]

  press_keys(tab, ["-"; 6])
  expect not tab.is_visible("Show the whole tower")
}

test "a click near a lobby goes to the lobby" {
  set_time_limit(120s)
  tab = open_page(1280, 800)
  tab.click("Stops")
  click_at(tab, middle_of(18, 2))
  expect tab.texts(css(".inspector h2")) == ["Local D"]
  expect figures(tab, "Selected bank")[0] == "1–25"
  expect figures(tab, "Desks") == ["26,220", "4,600", "9,180"]

  for button in ["Undo", "Lobby"] { tab.click(button) }
  point_at(tab, middle_of(10, 48))
  expect tab.texts(css(".stage-note")) == ["Remove the lobby on floor 50: gives back 356 desks"]
  click_at(tab, middle_of(10, 48))
  expect figures(tab, "Desks") == ["22,552", "8,624", "8,824"]
}

test "a marker's stroke ends with the marker, when the pointer moves or the focus leaves" {
  set_time_limit(120s)
  tab = open_page()
  choose_blueprint(tab, "Empty shell")
  press_keys(tab, ["2", "enter", "enter", "shift+up"])
  expect tab.texts(css(".stage-note")) == ["1 car from the street to 10: takes 40 desks"]
  if each(true, false) { point_at(tab, middle_of(20, 30)) } else { tab.focus("Report") }
  expect tab.count(css(".stage-note")) == 0

  // This brings the marker out again, and doesn't finish the stroke.
  press_keys(tab, ["2", "enter"])
  expect tab.texts(css(".lens strong")) == ["Street lobby"] and tab.count(css(".stage-note")) == 0
  expect figures(tab, "Desks") == ["0", "40,000", "0"]
}

test "a drag is dropped if the touch is interrupted, or if Enter brings out the marker" {
  set_time_limit(120s)
  tab = open_on_phone()
  tab.tap("Local")
  tab.focus(picture)
  tab.finger_down(picture, 60.0, 720.0)
  tab.finger_move(picture, 60.0, 680.0)
  expect tab.has_text(css(".stage-note"), "1 car from ")
  if each(true, false) {
    tab.cancel_touch()
  } else {
    tab.press("enter")
    tab.finger_up()
  }

  wait(300ms)
  expect tab.count(css(".stage-note")) == 0 and tab.is_disabled("Undo")
}
