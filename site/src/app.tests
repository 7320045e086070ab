import shading { Vec2, vec2 }
import test_tabs { BrowserTab, TestColor, becomes_true, css, open_blank_tab, role, wait }
import ./page/camera { Camera }
import ./picture/space

with test_tabs

const picture = css("#stage")
const window_width = 1000
const window_height = 738

// Drawing is slow without a real GPU, so it's off except in `take_picture`.
fn open_with_gpu() -> BrowserTab {
  tab = open_blank_tab()
  tab.add_gpu()
  tab.resize(window_width, window_height)
  tab.set_frame_rate(10)
  tab.set_gpu_drawing(false)
  tab.visit("/")
  wait(300ms)
  tab
}

fn take_picture(tab: BrowserTab) {
  tab.set_gpu_drawing(true)
  wait(200ms)
}

// Where a point of the world is in the window, in the whole view.
fn on_screen(point: Vec2) -> (F64, F64) {
  view = Camera.new(window_width, window_height).view()
  share = (point - view.top_left) / view.size
  (F64(share.x) * F64(window_width), F64(share.y) * F64(window_height))
}

fn middle_of(column: Int, floor: Int) -> Vec2 {
  vec2(space.column_x(F32(column) + 0.5), -space.elevation(F32(floor) + 0.5))
}

fn point_at(tab: BrowserTab, point: Vec2) {
  (x, y) = on_screen(point)
  tab.point_at(picture, x, y)
}

fn color_of(tab: BrowserTab, point: Vec2) -> TestColor {
  (x, y) = on_screen(point)
  tab.color_at(picture, x, y)
}

fn brightness(color: TestColor) -> Int { color.r + color.g + color.b }

test "the tower stands in a dawn sky" {
  set_time_limit(120s)
  tab = open_with_gpu()
  take_picture(tab)
  (zenith, horizon) = (color_of(tab, vec2(-60, -220)), color_of(tab, vec2(-48, -40)))
  expect zenith.b > zenith.r and horizon.r > 2 * zenith.r
}

test "a shaft is lit in its bank's color where it stops, and dark where it doesn't" {
  set_time_limit(120s)
  tab = open_with_gpu()
  take_picture(tab)
  (served, passed) = (color_of(tab, middle_of(45, 40)), color_of(tab, middle_of(45, 12)))
  expect served.b > served.r > served.g
  expect brightness(served) > brightness(passed) + 30
}

fn colors_along(tab: BrowserTab, from: Vec2, to: Vec2, count: Int) -> List<TestColor> {
  List.filled_by(count, k => color_of(tab, from.mix(to, F32(k) / F32(count - 1))))
}

fn is_mint(color: TestColor) -> Bool { color.g > color.r + 40 and color.g > color.b }

test "the top zone's threads are in the sky on the right, and not on the left" {
  set_time_limit(120s)
  tab = open_with_gpu()
  take_picture(tab)
  expect colors_along(tab, vec2(50, -165), vec2(60, -165), 12).count(is_mint) >= 3
  expect not colors_along(tab, vec2(-40, -165), vec2(-50, -165), 12).any(is_mint)
}

fn open_without_gpu() -> BrowserTab {
  tab = open_blank_tab()
  tab.resize(window_width, window_height)
  tab.set_frame_rate(10)
  tab.visit("/")
  wait(300ms)
  tab
}

fn figures(tab: BrowserTab, group: Str) -> List<Text> {
  tab.texts(css("[aria-label='{group}'] dd"))
}

fn number_in(text: Str) -> Int {
  text.replace(",", "").to_int() else panic("{text} isn't a number")
}

test "the clock runs at the chosen speed, pauses and skips" {
  set_time_limit(120s)
  tab = open_without_gpu()
  expect tab.texts(role(:timer)) == ["8:25"] and tab.has_text(css(".clock"), "Morning rush")
  tab.click("120×")
  wait(5s)
  tab.click("Pause")
  wait(5s)
  expect tab.texts(role(:timer)) == ["8:35"]

  tab.click("Skip to lunch")
  wait(8s)
  expect tab.texts(role(:timer)) == ["11:50"] and tab.is_visible("Skip to evening rush")
}

test "the ledger accounts for every desk, and for everyone who came in" {
  tab = open_without_gpu()
  expect figures(tab, "Desks") == ["30,820", "0", "9,180"]

  inside = figures(tab, "Whereabouts").sum(text => number_in(text))
  expect inside > 8000
  expect tab.texts(css(".turnstiles"))
    == ["{inside.with_commas()} in − 0 out = {inside.with_commas()} inside"]
}

test "the close-up steps through the lobbies, follows someone, and describes what's pointed at" {
  tab = open_without_gpu()
  title = css(".lens strong")
  var seen = List<Text>()
  for _ in 0..5 {
    seen.extend(tab.texts(title))
    tab.click("Next lobby")
    wait(300ms)
  }

  expect seen == ["Street lobby", "Sky lobby 50", "Sky lobby 100", "Sky lobby 150", "Street lobby"]
  tab.click("Follow someone")
  wait(300ms)
  expect tab.has_text(title, "Worker ") and tab.has_text(css(".lens span"), ", then ")

  point_at(tab, middle_of(20, 137))
  wait(300ms)
  expect tab.texts(title) == ["Floor 137"]
}

fn drag(tab: BrowserTab, from: Vec2, to: Vec2) {
  point_at(tab, from)
  tab.pointer_down()
  point_at(tab, to)
}

fn let_go(tab: BrowserTab) {
  tab.pointer_up()
  wait(300ms)
}

fn choose_blueprint(tab: BrowserTab, title: Str) {
  tab.click("Blueprints")
  tab.click(title)
  wait(300ms)
}

test "a dragged shaft shows its price, takes those desks, and can be undone or kept" {
  set_time_limit(120s)
  tab = open_without_gpu()
  choose_blueprint(tab, "Empty shell")
  expect figures(tab, "Desks") == ["0", "40,000", "0"]

  tab.click("Local")
  drag(tab, middle_of(30, 1), middle_of(32, 20))
  expect tab.texts(css(".price")) == ["3 cars from the street to 20: takes 240 desks"]
  let_go(tab)
  expect figures(tab, "Desks") == ["4,880", "34,880", "240"]

  drag(tab, middle_of(31, 5), middle_of(31, 40))
  expect tab.texts(css(".price")) == ["Start in an office, and drag up or down"]
  let_go(tab)

  tab.click("Undo")
  wait(300ms)
  expect figures(tab, "Desks") == ["0", "40,000", "0"]

  tab.click("Redo")
  tab.reload()
  wait(300ms)
  expect figures(tab, "Desks") == ["4,880", "34,880", "240"]
}

fn click_at(tab: BrowserTab, point: Vec2) {
  point_at(tab, point)
  tab.pointer_down()
  let_go(tab)
}

test "a bank that's clicked can be widened, given other stops and demolished" {
  set_time_limit(120s)
  tab = open_without_gpu()
  click_at(tab, middle_of(45, 30))
  expect tab.texts(css(".inspector h2")) == ["Local E"]
  expect figures(tab, "Selected bank")[0] == "street, 26–49"

  tab.click("Add a car")
  wait(300ms)
  expect tab.is_visible("6 cars of 20 people")
  expect figures(tab, "Desks") == ["30,624", "0", "9,376"]

  // Floors 26 to 49 are 62 bays wide, of which 15 are now shafts.
  tab.click("Lower half")
  wait(300ms)
  expect figures(tab, "Selected bank")[0] == "street, 1–24"
  expect number_in(figures(tab, "Desks")[1]) == 24 * 47 * 4

  tab.click("Demolish Local E")
  expect tab.count(css(".inspector")) == 0
}

test "clicking a window follows its worker, and clicking a lobby watches it" {
  tab = open_without_gpu()
  click_at(tab, middle_of(2, 1) + vec2(0.1, 0))
  expect tab.texts(css(".lens strong")) == ["Worker 11, of floor 1"]
  click_at(tab, middle_of(10, 101))
  expect tab.texts(css(".lens strong")) == ["Sky lobby 100"]
}

test "the report lists each day and each bank, and leads to a bank's card" {
  set_time_limit(300s)
  tab = open_without_gpu()
  for rush in ["lunch", "evening rush", "morning rush"] { tab.click("Skip to {rush}") }
  expect becomes_true(
    40s,
    () => tab.has_text(css(".toasts"), "Day 1 is over. 30,820 got to a desk"),
  )

  tab.click("Report")
  days = tab.texts(css(".days tbody td"))
  expect days[..5] == ["2, so far", "0", "–", "–", "0"]
  expect (days[5], days[6], days[9]) == ("1", "30,820", "0")
  expect tab.texts(css(".banks tbody td"))[..5] == ["Express A", "street, 150", "3", "0", "–"]

  tab.click("Local K")
  expect tab.texts(css(".inspector h2")) == ["Local K"] and tab.count(role(:dialog)) == 0
}

test "a replay runs the first morning again, in the tower as it now is" {
  set_time_limit(120s)
  tab = open_without_gpu()
  at_first = figures(tab, "Whereabouts")
  choose_blueprint(tab, "Empty shell")
  expect number_in(figures(tab, "Whereabouts")[4]) > 8000

  tab.click("Replay the first morning")
  wait(300ms)
  expect tab.texts(css(".turnstiles")) == ["0 in − 0 out = 0 inside"]

  tab.click("Undo")
  tab.click("Replay the first morning")
  wait(300ms)
  expect figures(tab, "Whereabouts") == at_first
}

test "keys choose tools, cancel a drag, undo and ask for help" {
  set_time_limit(120s)
  tab = open_without_gpu()
  tab.press("2")
  drag(tab, middle_of(5, 0), middle_of(5, 20))
  tab.press("escape")
  let_go(tab)
  expect tab.is_disabled("Undo")

  drag(tab, middle_of(5, 0), middle_of(5, 20))
  let_go(tab)
  expect figures(tab, "Desks")[0] == "30,740"
  tab.press("delete")
  wait(300ms)
  expect figures(tab, "Desks")[0] == "30,820"
  tab.press("control+z")
  wait(300ms)
  expect figures(tab, "Desks")[0] == "30,740"

  tab.press("?")
  expect tab.is_visible("How the tower works")
}

test "on a phone, one finger draws and two fingers zoom, clear of the controls" {
  set_time_limit(120s)
  tab = open_blank_tab()
  tab.add_touch_screen()
  tab.resize(390, 800)
  tab.set_frame_rate(10)
  tab.visit("/")
  boxes = [".clock", ".lens", ".toolbox"].map(part => tab.bounding_box(css(part)))
  expect boxes.all(
    box => box.x >= 0.0 and box.x + box.width <= 390.0 and box.y + box.height <= 800.0
  )
  expect not boxes[0].overlaps(boxes[1]) and not boxes[1].overlaps(boxes[2])

  tab.tap("Local")
  tab.finger_down(picture, 60.0, 680.0)
  tab.finger_move(picture, 60.0, 640.0)
  tab.finger_down(picture, 100.0, 640.0, finger: 2)
  tab.finger_move(picture, 160.0, 640.0, finger: 2)
  tab.finger_up(finger: 2)
  tab.finger_up()
  expect tab.is_disabled("Undo")

  tab.tap("Show the whole tower")
  tab.finger_down(picture, 60.0, 680.0)
  tab.finger_move(picture, 60.0, 640.0)
  tab.finger_up()
  expect tab.texts(css(".inspector h2")) == ["Local L"]
}

test "the tower can still be changed when the browser won't save it" {
  tab = open_without_gpu()
  tab.set_storage_full(true)
  choose_blueprint(tab, "No transfers")
  expect figures(tab, "Desks") == ["21,000", "0", "19,000"]
}

test "a browser without WebGPU is told so" {
  tab = open_without_gpu()
  expect tab.is_visible("This page needs WebGPU.")
}
