import random
import test_tabs { css, wait }
import ../rules/bank { Footprint }
import ../rules/blueprints { Blueprint }
import ../visitor { choose_blueprint, open_on_phone, open_page }

fn letters(signs: [Sign]) -> List<Text> {
  signs.filter(sign => sign.color is not none).map(sign => sign.text).sorted()
}

test "the whole view has every tenth floor, and every letter of every blueprint" {
  (width, height) = each((1280, 720), (390, 844), (360, 640))
  (camera, layout) = (Camera.new(width, height), each(Blueprint.all).layout())
  expect floor_numbers(camera).map(sign => sign.text) == List.filled_by(20, k => "{k * 10 + 10}")
  expect letters(signs_for(camera, layout)) == layout.banks.map(bank => bank.letter())
}

test "the numbers come closer together on zooming in" {
  var camera = Camera.new(1280, 720)
  (scale, step) = each((4.0, 5), (9.0, 2), (17.0, 1), (90.0, 1))
  camera.look_at(vec2(0, -112), scale)
  numbers = floor_numbers(camera).map(sign => sign.text)
  expect numbers[(numbers.find("110") else panic("110 isn't shown")) + 1] == "{110 + step}"
}

fn are_apart(one: Patch, other: Patch) -> Bool {
  one.right < other.left
    or other.right < one.left
    or one.bottom < other.top
    or other.bottom < one.top
}

test "however crowded the tower, signs are in the clear, apart, and on what they name" (seed: u32) {
  check_crowded_tower(seed)
}

test "a letter that makes way for another isn't pushed off the end of its bank" {
  check_crowded_tower(4_227_795_574)
}

fn check_crowded_tower(seed: u32) {
  var dice = random.new(seed), layout = Layout()
  for _ in 0..dice.below(150) {
    (left, bottom) = (dice.below(62), dice.below(200))
    footprint = Footprint {
      left,
      right: left + dice.below(2),
      bottom,
      top: min(bottom + 1 + dice.below(60), 200),
    }

    if layout.refusal(footprint) is none { _ = layout.build(:local, footprint) }
  }

  var camera = Camera.new(320 + dice.below(1700), 200 + dice.below(1000))
  camera.look_at(
    vec2(F32(dice.below(100) - 50), -F32(dice.below(210))),
    F64(1 + dice.below(9).pow(2)),
  )
  signs = signs_for(camera, layout)
  for place, sign in signs {
    patch = sign.patch
    expect camera.frame.clearing().holds(patch)
    expect signs[..place].all(other => are_apart(other.patch, patch))

    bay = space.nearest_bay(
      camera.point_under((patch.left + patch.right) / 2.0, (patch.top + patch.bottom) / 2.0)
    )
    if sign.color is none {
      expect sign.text == "{bay.floor}"
    } else {
      expect layout.bank_at(bay)?.letter() == sign.text
    }
  }
}

test "the page shows the signs whole and apart, and they follow the zoom and the layout"
    with test_tabs {
  set_time_limit(120s)
  tab = if each(false, true) { open_on_phone() } else { open_page(1280, 720) }
  expect tab.texts(css(".signs .letter")).sorted().join("") == "ABCDEFGHIJK"
  boxes = tab.bounding_boxes(css(".signs span"))
  expect boxes.size == 31 and boxes.all(box => boxes.count(other => other.overlaps(box)) == 1)
  expect boxes.all(box => box.height == sign_height)
  for text in ["200", "H"] {
    expect not tab.overflows_horizontally(css(".signs span", text: text))
  }

  for _ in 0..6 { tab.press("+") }
  wait(100ms)
  expect tab.texts(css(".signs .floor")).join(" ").contains("107 108 109")
  choose_blueprint(tab, "Empty shell")
  expect tab.count(css(".signs .letter")) == 0
}
