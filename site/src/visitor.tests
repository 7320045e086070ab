// Helpers for tests that open the page and use it as a visitor would.
import shading { Vec2 }
import test_tabs { BrowserTab, css, open_blank_tab, wait }
import ./page/camera { Camera }
import ./picture/space
import ./rules/tower { Bay }

pub const picture = css("#stage")

// ## Opening the page

// A GPU draws nothing until the test asks it to, since drawing is slow without a real one.
pub fn open_page(
  width: Int = 1000,
  height: Int = 738,
  is_touch: Bool = false,
  has_gpu: Bool = false,
) -> BrowserTab {
  tab = open_blank_tab()
  if is_touch { tab.add_touch_screen() }
  if has_gpu {
    tab.add_gpu()
    tab.set_gpu_drawing(false)
  }

  tab.resize(width, height)
  tab.set_frame_rate(10)
  tab.visit("/")
  wait(300ms)
  tab
}

pub fn open_on_phone() -> BrowserTab { open_page(390, 844, is_touch: true) }

// ## The tower, in the whole view of a window of any size

pub fn middle_of(column: Int, floor: Int) -> Vec2 { space.middle_of(Bay { floor, column }) }

pub fn whole_view(tab: BrowserTab) -> Camera {
  window = tab.bounding_box(picture)
  Camera.new(window.width.to_int_clamped(0, 9999), window.height.to_int_clamped(0, 9999))
}

pub fn point_at(tab: BrowserTab, point: Vec2) {
  (x, y) = whole_view(tab).pixel_of(point)
  tab.point_at(picture, x, y)
}

pub fn drag(tab: BrowserTab, from: Vec2, to: Vec2) {
  point_at(tab, from)
  tab.pointer_down()
  point_at(tab, to)
}

pub fn let_go(tab: BrowserTab) {
  tab.pointer_up()
  wait(300ms)
}

pub fn click_at(tab: BrowserTab, point: Vec2) {
  point_at(tab, point)
  tab.pointer_down()
  let_go(tab)
}

// This doesn't wait afterward, so that a test can tap again at once.
pub fn tap_at(tab: BrowserTab, point: Vec2) { tap_pixel(tab, whole_view(tab).pixel_of(point)) }

pub fn draw_local(tab: BrowserTab, from: Vec2, to: Vec2) {
  tab.click("Local")
  drag(tab, from, to)
  let_go(tab)
}

// ## Whatever is at a place in the window

pub fn click_pixel(tab: BrowserTab, pixel: (F64, F64)) {
  tab.point_at(css("body"), pixel.0, pixel.1)
  tab.pointer_down()
  tab.pointer_up()
}

pub fn tap_pixel(tab: BrowserTab, pixel: (F64, F64)) {
  tab.finger_down(css("body"), pixel.0, pixel.1)
  wait(80ms)
  tab.finger_up()
}

pub fn swipe(tab: BrowserTab, from: (F64, F64), to: (F64, F64)) {
  tab.finger_down(css("body"), from.0, from.1)
  tab.finger_move(css("body"), to.0, to.1)
  tab.finger_up()
}

// ## The controls

pub fn press_keys(tab: BrowserTab, keys: [Str]) {
  for key in keys { tab.press(key) }
  wait(300ms)
}

pub fn choose_blueprint(tab: BrowserTab, title: Str) {
  tab.click("Blueprints")
  tab.click(title)
  wait(300ms)
}

pub fn open_card(tab: BrowserTab, name: Str) {
  tab.click("Report")
  tab.click(name)
}

pub fn figures(tab: BrowserTab, group: Str) -> List<Text> {
  tab.texts(css("[aria-label='{group}'] dd"))
}

pub fn number_in(text: Str) -> Int {
  text.replace(",", "").to_int() else panic("{text} isn't a number")
}
