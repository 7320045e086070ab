// These check that style.css arranges the window as frame.stet says.
import test_tabs { css }
import ../visitor { open_page }

with test_tabs

const least_wide = narrow_window.to_int_clamped(0, 9999)

test "the narrowest wide window has the panel, and it ends where the clearing begins" {
  set_time_limit(120s)
  tab = open_page(least_wide, 700)
  panel = tab.bounding_box(css(".panel"))
  expect panel.x + panel.width == Frame.new(least_wide, 700).clearing().left
  expect not tab.is_visible(css(".reach"))
}

test "any narrower window has the bars, and they fill the room that they get" {
  set_time_limit(120s)
  (width, is_touch) = (each(360, least_wide - 1), each(false, true))
  tab = open_page(width, 700, is_touch: is_touch)
  clearing = Frame.new(width, 700).clearing()
  (clock, reach) = (tab.bounding_box(css(".clock")), tab.bounding_box(css(".reach")))
  expect clock.y == 0.0 and reach.y == clock.height
  expect 0.0 <= clearing.top - (reach.y + reach.height) <= 2.0

  // The commands are shorter with a mouse.
  spare = tab.bounding_box(css(".toolbox")).y - clearing.bottom
  expect spare >= 0.0 and (spare <= 2.0 or not is_touch)
}

test "Compare's buttons are set off from its figures just in a wide window" {
  set_time_limit(120s)
  width = each(least_wide - 1, least_wide)
  tab = open_page(width, 700)
  tab.click("Compare")
  cell = tab.bounding_boxes(css(".standings td.buttons"))[0]
  buttons = tab.bounding_boxes(css(".standings td.buttons .row"))[0]
  expect (buttons.x - cell.x == 16.0) == (width == least_wide)
}
