import random
import ./blueprints { Blueprint }
import ./tinkering { tinker }

const low_rise = Footprint { left: 30, right: 32, bottom: 0, top: 20 }

// This counts bay by bay, and checks that the quicker count by floors agrees.
fn desk_count(layout: Layout) -> Int {
  desks = tower.offices.bays.count(bay => layout.has_office(bay)) * 4
  expect layout.desk_count() == desks
  desks
}

test "a shaft takes four desks from each floor that it passes, even if it doesn't stop" {
  var layout = Layout()
  expect desk_count(layout) == 40_000

  number = layout.build(:local, low_rise)
  layout.set_doors(number, bank.doors_where(floor => floor == 0 or floor == 20))
  expect desk_count(layout) == 40_000 - 240

  layout.demolish(number)
  expect desk_count(layout) == 40_000
}

test "a sky lobby takes two whole floors" {
  var layout = Layout()
  layout.set_lobby(100, true)
  expect desk_count(layout) == 40_000 - (54 + 50) * 4

  layout.set_lobby(100, false)
  layout.set_lobby(street, false)
  expect desk_count(layout) == 40_000 and layout.is_lobby(street)
}

test "an express makes lobbies of its ends, and stops only at lobbies" {
  var layout = Layout()
  layout.set_lobby(40, true)
  _ = layout.build(:express, Footprint { left: 30, right: 30, bottom: 0, top: 90 })
  expect layout.sky_lobbies == [40, 90]
  expect layout.banks[0].stops() == [0, 40, 90]
}

test "banks can be stacked or touch, but can't overlap or stick out" {
  var layout = Layout()
  _ = layout.build(:local, low_rise)
  expect layout.refusal(Footprint { ..low_rise, bottom: 21, top: 40 }) is none
  expect layout.refusal(Footprint { ..low_rise, left: 33, right: 35 }) is none
  expect layout.build(:local, Footprint { ..low_rise, bottom: 20, top: 40 }) fails Refusal.blocked
  expect layout.refusal(Footprint { left: 0, right: 0, bottom: 0, top: 26 }) == :outside_tower
  expect layout.refusal(Footprint { left: 0, right: 0, bottom: 5, top: 5 }) == :too_short
}

test "a bank can grow until it meets another" {
  var layout = Layout()
  number = layout.build(:local, low_rise)
  _ = layout.build(:local, Footprint { ..low_rise, left: 34, right: 34 })
  layout.reshape(number, Footprint { ..low_rise, right: 33 })
  expect layout.reshape(number, Footprint { ..low_rise, right: 34 }) fails Refusal.blocked
  expect layout.banks[0].footprint.width() == 4
}

test "a saved layout reads back, unless it has been made to break a rule" {
  var layout = Layout()
  _ = layout.build(:local, low_rise)
  _ = layout.build(:express, Footprint { left: 40, right: 40, bottom: 0, top: 90 })
  text = json.encode(layout)
  expect json.try_decode<Layout>(text) == layout

  (good, bad) = each(
    (`"left":40`, `"left":32`),
    (`"right":40`, `"right":63`),
    (`"number":1`, `"number":0`),
    (`"sky_lobbies":[90]`, `"sky_lobbies":[0,90]`),
  )
  expect text.contains(good) and json.try_decode<Layout>(text.replace(good, bad)) is none
}

test "a layout reads back the same in any order, and whatever doors it has beyond its shafts" (
  seed: u32,
) {
  var dice = random.new(seed), layout = Blueprint.sky_lobbies.layout(), previous = Layout()
  for _ in 0..dice.below(20) { tinker(edit layout, edit previous, edit dice) }

  var banks = copy layout.banks, lobbies = layout.sky_lobbies + layout.sky_lobbies
  dice.shuffle(edit banks)
  dice.shuffle(edit lobbies)
  for edit saved in banks {
    for floor in 0..tower.levels {
      if not saved.footprint.spans(floor) { saved.doors[floor] = dice.below(2) == 0 }
    }
  }

  text = json.fill(`{"banks": ?, "sky_lobbies": ?}`, banks, lobbies)
  expect json.try_decode<Layout>(text) == layout
}

test "a new bank takes the first free letter" {
  var layout = Layout()
  for column in 0..27 {
    _ = layout.build(:local, Footprint { ..low_rise, left: column, right: column })
  }

  layout.demolish(1)
  _ = layout.build(:express, low_rise)
  expect [1, 26].map(place => layout.banks[place].name()) == ["Express B", "Local A2"]
}
