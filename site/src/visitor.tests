// Helpers for tests that open the page and use it as a visitor would.
import shading { Vec2, vec2 }
import test_tabs { BrowserTab, css, open_blank_tab, wait }
import ./page/camera { Camera }
import ./picture/space

pub const picture = css("#stage")
pub const window_width = 1000
pub const window_height = 738

pub fn open_page(has_gpu: Bool) -> BrowserTab {
  tab = open_blank_tab()
  if has_gpu {
    tab.add_gpu()
    tab.set_gpu_drawing(false)
  }

  tab.resize(window_width, window_height)
  tab.set_frame_rate(10)
  tab.visit("/")
  tab
}

pub fn open_without_gpu() -> BrowserTab {
  tab = open_page(has_gpu: false)
  wait(300ms)
  tab
}

pub fn open_on_phone() -> BrowserTab { open_window(390, 844, is_touch: true) }

pub fn open_window(width: Int, height: Int, is_touch: Bool) -> BrowserTab {
  tab = open_blank_tab()
  if is_touch { tab.add_touch_screen() }
  tab.resize(width, height)
  tab.set_frame_rate(10)
  tab.visit("/")
  wait(300ms)
  tab
}

pub fn whole_view() -> Camera { Camera.new(window_width, window_height) }

// Where a point of the world is in the window.
pub fn on_screen(camera: Camera, point: Vec2) -> (F64, F64) {
  view = camera.view()
  share = (point - view.top_left) / view.size
  (F64(share.x) * F64(window_width), F64(share.y) * F64(window_height))
}

pub fn middle_of(column: Int, floor: Int) -> Vec2 {
  vec2(space.column_x(F32(column) + 0.5), -space.elevation(F32(floor) + 0.5))
}

pub fn point_at(tab: BrowserTab, point: Vec2) {
  (x, y) = on_screen(whole_view(), point)
  tab.point_at(picture, x, y)
}

pub fn drag(tab: BrowserTab, from: Vec2, to: Vec2) {
  point_at(tab, from)
  tab.pointer_down()
  point_at(tab, to)
}

pub fn let_go(tab: BrowserTab) {
  tab.pointer_up()
  wait(300ms)
}

pub fn click_at(tab: BrowserTab, point: Vec2) {
  point_at(tab, point)
  tab.pointer_down()
  let_go(tab)
}

// Where a bay is in the whole view, whatever the window's size.
pub fn pixel_of(tab: BrowserTab, column: Int, floor: Int) -> (F64, F64) {
  window = tab.bounding_box(picture)
  (width, height) = (window.width.to_int_clamped(0, 9999), window.height.to_int_clamped(0, 9999))
  Camera.new(width, height).pixel_of(middle_of(column, floor))
}

// Unlike `tab.tap`, this presses whatever is at that place in the window.
pub fn tap_at(tab: BrowserTab, place: (F64, F64)) {
  tab.finger_down(css("body"), place.0, place.1)
  wait(80ms)
  tab.finger_up()
}

pub fn choose_blueprint(tab: BrowserTab, title: Str) {
  tab.click("Blueprints")
  tab.click(title)
  wait(300ms)
}

pub fn figures(tab: BrowserTab, group: Str) -> List<Text> {
  tab.texts(css("[aria-label='{group}'] dd"))
}

pub fn number_in(text: Str) -> Int {
  text.replace(",", "").to_int() else panic("{text} isn't a number")
}
