import json
import test_tabs { BrowserTab, becomes_true, css, role, wait }
import ../rules/samples { with_two_car_local }
import ../standings { figures_of, finish_trials }
import ../visitor {
  choose_blueprint, drag, let_go, middle_of, open_on_phone, open_page, point_at, press_keys, tap_at,
}

with test_tabs

fn note_at(tab: BrowserTab, floor: Int) -> Text {
  point_at(tab, middle_of(22, floor))
  tab.texts(css(".stage-note")).join("")
}

test "at noon on day 2, a change clears the floors' figures, and they come back for the new tower" {
  set_time_limit(300s)
  tab = open_page()
  tab.click("Pause")
  for rush in ["lunch", "evening rush", "morning rush", "lunch"] { tab.click("Skip to {rush}") }
  wait(45s)
  tab.click("120×")
  expect becomes_true(10s, () => tab.texts(role(:timer)) == ["12:00"]) and tab.is_visible("Day 2")
  expect note_at(tab, 113) == "" and not tab.is_visible("People gave up")

  tab.click("Color floors")
  finish_trials(tab)
  expect note_at(tab, 113) == "Floor 113: mean journey 6m 28s, and 0 gave up"
  expect note_at(tab, 101) == "Floor 101: nobody came in" and tab.is_visible("People gave up")

  tab.click("Local")
  drag(tab, middle_of(34, 100), middle_of(35, 125))
  expect tab.texts(css(".stage-note")) == ["2 cars from floor 100 to 125: takes 192 desks"]
  let_go(tab)
  expect note_at(tab, 200) == "Floor 200: still on trial"
    and tab.is_visible("On trial: the present tower")
  finish_trials(tab)
  expect note_at(tab, 200) == "Floor 200: mean journey 5m 22s, and 0 gave up"
  tab.click("Compare")
  present = figures_of(tab, "Present tower")
  expect present.starts_with("30,628 | ") and present.ends_with(" | 2m 58s")

  tab.click("Back to the tower")
  tab.click("Undo")
  expect note_at(tab, 113) == "Floor 113: mean journey 6m 28s, and 0 gave up"
  tab.click("Compare")
  tab.click("Worst floors of the present tower")
  expect tab.texts(css(".worst-floors td"))[0] == "113"
}

test "a trial that's overtaken by a change doesn't lend its figures to the new tower" {
  set_time_limit(120s)
  tab = open_page()
  tab.click("Local")
  tab.click("Color floors")
  wait(500ms)
  expect note_at(tab, 200) == "Floor 200: still on trial"
  drag(tab, middle_of(34, 100), middle_of(35, 125))
  let_go(tab)
  finish_trials(tab)
  expect note_at(tab, 200) == "Floor 200: mean journey 5m 22s, and 0 gave up"

  tab.click("Undo")
  finish_trials(tab)
  expect note_at(tab, 113) == "Floor 113: mean journey 6m 28s, and 0 gave up"
}

test "a floor's figures can be had by a tap on a phone, or with the keyboard's marker" {
  set_time_limit(120s)
  tab = open_on_phone()
  tab.store(:local, "layout", json.encode(with_two_car_local(:empty, 30, 0, 40)))
  tab.tap("Color floors")
  finish_trials(tab)
  tap_at(tab, middle_of(10, 17))
  wait(300ms)
  expect tab.texts(css(".stage-note")) == ["Floor 17: mean journey 14m 35s, and 203 gave up"]
  expect not tab.bounding_box(css(".stage-note")).overlaps(tab.bounding_box(css(".color-key")))

  for key in ["1", "enter", "shift+up", "shift+up", "up", "up", "up"] { tab.press(key) }
  expect tab.texts(css(".stage-note")) == ["Floor 23: mean journey 12m 44s, and 203 gave up"]

  tab.press_in("Color floors", "space")
  expect tab.count(css(".stage-note, .color-key")) == 0
}

test "a tapped floor's figures outlast the marker, and go with Escape" {
  set_time_limit(120s)
  tab = open_on_phone()
  choose_blueprint(tab, "Empty shell")
  tab.tap("Color floors")
  finish_trials(tab)
  tap_at(tab, middle_of(10, 17))
  press_keys(tab, ["enter", "up"])
  expect tab.texts(css(".stage-note")) == ["Floor 1: nobody came in"]
  press_keys(tab, ["enter"])
  expect tab.texts(css(".stage-note")) == ["Floor 17: nobody came in"]
  press_keys(tab, ["escape"])
  expect tab.count(css(".stage-note")) == 0
}
