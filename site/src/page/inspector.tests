import json
import random { Rng }
import test_tabs { BrowserTab, becomes_true, css, role, wait }
import ../rules/bank { Footprint }
import ../rules/blueprints { Blueprint }
import ../rules/layout { Layout }
import ../rules/samples { with_two_car_local }
import ../standings { compare, figures_of, keep_as, names, raised_f }
import ../visitor {
  choose_blueprint, click_at, click_pixel, draw_local, figures, middle_of, open_card, open_on_phone,
  open_page, picture, swipe, tap_pixel,
}

with test_tabs

const raise = "Raise the top"
const lower = "Lower the top"

// The open card's title and its top floor.
fn card(tab: BrowserTab) -> List<Text> { tab.texts(css(".inspector h2, .inspector .top output")) }

fn press(tab: BrowserTab, button: Str) {
  tab.click(button)
  wait(300ms)
}

fn trial_figures(tab: BrowserTab) -> Text {
  tab.click("Compare")
  expect becomes_true(60s, () => not figures_of(tab, "Present tower").contains("…"))
  shown = figures_of(tab, "Present tower")
  tab.click("Back to the tower")
  shown
}

test "Local H keeps its card and its record when it's raised at 9:00, and through Undo and Redo" {
  set_time_limit(300s)
  tab = open_page()
  tab.click("120×")
  expect becomes_true(30s, () => tab.texts(role(:timer)) == ["9:00"])
  press(tab, "Pause")
  open_card(tab, "Local H")
  (record, waiting_and_riding) =
    (figures(tab, "Selected bank")[1..], figures(tab, "Whereabouts")[1..3])
  expect record[0] != "0" and card(tab) == ["Local H", "Top floor 125"]

  for (button, top, desks) in [
    (raise, 126, "30,808"),
    ("Undo", 125, "30,820"),
    ("Redo", 126, "30,808"),
  ] {
    press(tab, button)
    expect card(tab) == ["Local H", "Top floor {top}"] and figures(tab, "Desks")[0] == desks
    expect figures(tab, "Selected bank") == ["100, 102–{top}"] + record
    expect figures(tab, "Whereabouts")[1..3] == waiting_and_riding
  }

  expect trial_figures(tab).ends_with(" | 16m 33s | 3m 18s")
}

test "handing floor 125 from Local H to Local I cuts the longest wait, and two Undos take it back" {
  set_time_limit(300s)
  tab = open_page(has_gpu: true)
  for rush in ["lunch", "evening rush", "morning rush"] { tab.click("Skip to {rush}") }
  expect becomes_true(40s, () => tab.is_visible("Day 2"))
  tab.click("Pause")
  open_card(tab, "Local H")
  press(tab, lower)
  expect card(tab) == ["Local H", "Top floor 124"]
  expect figures(tab, "Desks") == ["30,660", "172", "9,168"]

  tab.click("Stops")
  click_at(tab, middle_of(44, 125))
  expect figures(tab, "Selected bank")[0] == "100, 125–149"
  expect figures(tab, "Desks") == ["30,832", "0", "9,168"]
  shown = trial_figures(tab)
  expect shown.starts_with("30,832 | 0 | 1m 07s | ") and shown.ends_with(" | 11m 17s | 3m 15s")

  tab.click("Undo")
  tab.click("Undo")
  expect tab.stored(:local, "layout") == json.encode(Blueprint.sky_lobbies.layout())
  expect tab.is_disabled("Undo")
}

test "a top can't be raised into another bank or past the roof, and an express's can't be moved" {
  set_time_limit(120s)
  tab = open_page()
  for name in ["Local E", "Local K"] {
    open_card(tab, name)
    expect tab.is_disabled(raise) and not tab.is_disabled(lower)
  }

  open_card(tab, "Local D")
  for _ in 0..24 { tab.click(raise) }
  expect card(tab) == ["Local D", "Top floor 49"] and tab.is_disabled(raise)
  tab.click("Undo")
  expect card(tab) == ["Local D", "Top floor 48"] and not tab.is_disabled(raise)

  open_card(tab, "Express A")
  expect card(tab) == ["Express A"] and not tab.is_visible(raise) and not tab.is_visible(lower)
}

test "a top can't be raised past a setback, or lowered to the bank's bottom floor" {
  set_time_limit(120s)
  tab = open_page()
  choose_blueprint(tab, "Empty shell")
  draw_local(tab, middle_of(0, 0), middle_of(1, 25))
  expect card(tab) == ["Local A", "Top floor 25"]
  expect tab.is_disabled(raise) and not tab.is_disabled(lower)

  // A pointer's end would be drawn down to the street, so this uses the keys.
  for key in ["2", "enter", "left", "left", "enter", "up", "enter"] { tab.press(key) }
  expect card(tab) == ["Local B", "Top floor 1"]
  expect tab.is_disabled(lower) and not tab.is_disabled(raise)
}

test "a local that's raised to 40 is the one that's drawn to 40, in its trial and after a reload" {
  set_time_limit(120s)
  tab = open_page()
  choose_blueprint(tab, "Empty shell")
  draw_local(tab, middle_of(30, 0), middle_of(31, 39))
  tab.click(raise)
  expect trial_figures(tab).starts_with("3,137 | 7,185 | ")
  expect tab.stored(:local, "layout") == json.encode(with_two_car_local(:empty, 30, 0, 40))

  tab.reload()
  open_card(tab, "Local A")
  expect card(tab) == ["Local A", "Top floor 40"]
}

fn redraw_local(tab: BrowserTab, name: Str, shafts: Footprint) {
  open_card(tab, name)
  tab.click("Demolish {name}")
  draw_local(tab, middle_of(shafts.left, shafts.bottom), middle_of(shafts.right, shafts.top))
  expect card(tab) == [name, "Top floor {shafts.top}"]
}

test "Local F is one design with one trial, whether it's raised to 76 or drawn again" {
  set_time_limit(300s)
  tab = open_page()
  open_card(tab, "Local F")
  for button in [raise, "Every floor", "Compare"] { tab.click(button) }
  keep_as(tab, "Raised")
  tab.click("Open Sky lobbies")
  redraw_local(tab, "Local F", Footprint { left: 17, right: 20, bottom: 50, top: 76 })
  compare(tab)
  expect ["Raised", "Present tower"].map(name => figures_of(tab, name)) == [raised_f, raised_f]
  expect tab.texts(css("tr:has(.beaten) b")) == ["Empty shell"]

  tab.click("Open Relay")
  tab.click("Compare")
  expect names(tab)[5..] == ["Raised"]
}

test "Local J has one trial, whether it's raised to 176 or drawn again" {
  set_time_limit(120s)
  tab = open_page()
  if each(true, false) {
    open_card(tab, "Local J")
    for button in [raise, "Every floor"] { tab.click(button) }
  } else {
    redraw_local(tab, "Local J", Footprint { left: 26, right: 28, bottom: 150, top: 176 })
  }

  shown = trial_figures(tab).split_text(" | ").list()
  expect (shown[0], shown[3]) == ("30,808", "5m 11s")
}

test "pressing the pattern that's already lit changes nothing" {
  tab = open_page()
  open_card(tab, "Express C")
  tab.click("Lobbies only")
  expect tab.is_disabled("Undo")
}

test "a local that stops at odd floors also stops at the even one that it's raised to" {
  set_time_limit(120s)
  tab = open_page()
  choose_blueprint(tab, "Empty shell")
  draw_local(tab, middle_of(30, 0), middle_of(30, 9))
  tab.click("Odd floors")
  press(tab, raise)
  expect figures(tab, "Selected bank")[0] == "street, 1, 3 … 9–10"

  saved = tab.stored(:local, "layout") else panic("nothing is saved")
  expect json.decode<Layout>(saved).banks[0].stops() == [0, 1, 3, 5, 7, 9, 10]
}

test "a top can be moved by keyboard, and the keys go on working when it can go no further" {
  set_time_limit(120s)
  tab = open_page()
  open_card(tab, "Local E")
  tab.focus(lower)
  for key in ["enter", "space"] { tab.press(key) }
  expect card(tab) == ["Local E", "Top floor 47"] and tab.is_focused(lower)

  for key in ["tab", "enter", "space", "enter"] { tab.press(key) }
  expect card(tab) == ["Local E", "Top floor 49"] and tab.is_disabled(raise)
  for key in ["shift+tab", "enter"] { tab.press(key) }
  expect card(tab) == ["Local E", "Top floor 48"]
}

test "on a phone, a top can be moved by a tap, and the card is clear of the controls" {
  set_time_limit(120s)
  tab = open_on_phone()
  open_card(tab, "Local H")
  for button in [raise, raise, lower] { tab.tap(button) }
  wait(300ms)
  expect card(tab) == ["Local H", "Top floor 126"]
  expect tab.texts(css(".reach")) == ["30,808 desks in reach"]
  for part in [".clock", ".reach", ".toolbox"] {
    expect not tab.bounding_box(css(".inspector")).overlaps(tab.bounding_box(css(part)))
  }
}

test "the close-up doesn't cover the card's buttons, whichever way a phone is held" {
  set_time_limit(120s)
  tab = open_on_phone()
  (width, height) = each((360, 640), (844, 390))
  tab.resize(width, height)
  tab.tap("Follow someone")
  open_card(tab, "Local H")
  wait(300ms)
  for button in [raise, raise, lower] { tab.tap(button) }
  expect card(tab) == ["Local H", "Top floor 126"]
  tab.tap("Close")
  expect card(tab) == []
}

// ## Buttons that stay put

const warning = "It stops at no lobby, so nobody can change to it."

fn place_of(tab: BrowserTab, button: Str) -> (F64, F64) {
  box = tab.bounding_box(role(:button, button))
  (box.x + box.width / 2.0, box.y + box.height / 2.0)
}

// A person pauses between presses for longer than a double click.
fn press_at(tab: BrowserTab, place: (F64, F64), is_touch: Bool) {
  if is_touch { tap_pixel(tab, place) } else { click_pixel(tab, place) }
  wait(600ms)
}

test "three presses in one place move a top by three floors, though a warning comes or goes" {
  set_time_limit(120s)
  (width, height, is_touch) = each((1280, 800, false), (390, 844, true))
  tab = open_page(width, height, is_touch: is_touch)
  draw_local(tab, middle_of(8, 30), middle_of(10, 50))
  (down, up) = (place_of(tab, lower), place_of(tab, raise))

  for _ in 0..3 { press_at(tab, down, is_touch) }
  expect tab.texts(css(".inspector output")) == ["3 cars of 20 people", "Top floor 47"]
  expect tab.is_visible(warning)
  expect tab.texts(css(".reach b, .desks-open dd")) == ["30,604"]

  for _ in 0..3 { press_at(tab, up, is_touch) }
  expect tab.texts(css(".inspector output")) == ["3 cars of 20 people", "Top floor 50"]
  expect not tab.is_visible(warning)
}

// Local A, with floors of three digits. It has so many runs of stops, and may have a lobby at one.
fn any_local(runs: Int, edit dice: Rng) -> Layout {
  var layout = Layout()
  shafts = Footprint {
    left: 17,
    right: 17 + dice.below(30),
    bottom: 100,
    top: 130 + dice.below(71),
  }

  _ = layout.build(:local, shafts) catch _ { panic("the tower is empty") }
  layout.set_doors(0, bank.doors_where(floor => floor < 100 + 4 * runs and floor % 4 < 2))
  layout.set_lobby(100, dice.below(2) == 0)
  layout
}

fn show_layout(tab: BrowserTab, layout: Layout) {
  tab.store(:local, "layout", json.encode(layout))
  wait(100ms)
}

test "a card's buttons stay put, whatever becomes of its bank, and its words stay clear of them" {
  set_time_limit(300s)
  (width, height) = each((360, 640), (640, 360), (844, 390), (1280, 800))
  var dice = random.new(width)
  tab = open_page(width, height, is_touch: each(false, true))
  show_layout(tab, any_local(1, edit dice))
  open_card(tab, "Local A")
  tab.scroll_by(css(".inspector h2"), 0.0, 1000.0)
  wait(600ms)
  buttons = tab.bounding_boxes(css(".inspector button"))
  for step in 0..14 {
    show_layout(tab, any_local(step % 7, edit dice))
    expect tab.bounding_boxes(css(".inspector button")) == buttons
    for words in tab.bounding_boxes(css(".inspector :is(dd, .caution)")) {
      expect buttons.count(button => button.overlaps(words)) == 0
    }
  }
}

// ## Buttons in reach

// Swipes the card, as a person has to, until the button is wholly inside it.
fn swipe_to(tab: BrowserTab, button: Str) {
  sheet = tab.bounding_box(css(".inspector"))
  bottom = min(sheet.y + sheet.height, tab.bounding_box(picture).height)
  for _ in 0..8 {
    box = tab.bounding_box(role(:button, button))
    if sheet.y <= box.y and box.y + box.height <= bottom { return }
    (x, middle) = (sheet.x + sheet.width / 2.0, (sheet.y + bottom) / 2.0)
    swipe(tab, (x, middle), (x, if box.y < sheet.y { middle + 75.0 } else { middle - 75.0 }))
    wait(300ms)
  }

  panic("{button} is out of reach")
}

test "on a phone held sideways, a card scrolls to its last buttons, and Undo works beside it" {
  set_time_limit(120s)
  (width, height) = each((667, 375), (640, 360))
  tab = open_page(width, height, is_touch: true)
  open_card(tab, "Local H")
  swipe_to(tab, "Lower half")
  press_at(tab, place_of(tab, "Lower half"), is_touch: true)
  expect figures(tab, "Selected bank")[0] == "100–112"

  press_at(tab, place_of(tab, "Undo"), is_touch: true)
  expect figures(tab, "Selected bank")[0] == "100, 102–125"

  swipe_to(tab, "Demolish Local H")
  press_at(tab, place_of(tab, "Demolish Local H"), is_touch: true)
  expect tab.texts(css(".reach")) == ["26,980 desks in reach"]
}

test "in any window, every button of a card can be reached, and it's clear of the other controls" {
  set_time_limit(300s)
  var dice = random.new(each(0..2)), windows: List<(Int, Int)> = [(360, 640)]
  for _ in 0..3 { windows.push((360 + dice.below(200), 640 + dice.below(300))) }
  tab = open_on_phone()
  tab.click("Pause")
  for (short, long) in windows {
    for (width, height) in [(short, long), (long, short)] {
      tab.resize(width, height)
      open_card(tab, "Local H")
      sheet = tab.bounding_box(css(".inspector"))
      expect sheet.x >= 0.0 and sheet.x + sheet.width <= F64(width)
      expect tab.bounding_boxes(css(".clock, .reach, .toolbox")).count(box => box.overlaps(sheet))
        == 0

      unworded: List<Text> = ["Close", "Remove a car", "Add a car", lower, raise]
      buttons = unworded + tab.texts(css(".inspector button:not([aria-label])"))
      expect buttons.size == tab.count(css(".inspector button"))
      for button in buttons {
        swipe_to(tab, button)

        // This fails if anything else is at that point.
        tab.point_at(role(:button, button), 10.0, 10.0)
      }
    }
  }
}
