import random
import ../rules/blueprints { Blueprint }
import ../rules/building { Building }

fn stroke(tool: Tool, from: (Int, Int), to: (Int, Int), snap: Int = 0) -> Stroke {
  Stroke {
    tool,
    from: Bay { column: from.0, floor: from.1 },
    to: Bay { column: to.0, floor: to.1 },
    snap,
  }
}

// Makes the stroke's change, and returns its description.
fn draw(edit layout: Layout, stroke: Stroke) -> Text? {
  change = try stroke.change(layout)
  description = change.describe(layout)
  _ = change.apply(edit layout)
  description
}

test "a drag in any direction draws a bank, and says what it costs" {
  var layout = Layout()
  expect draw(edit layout, stroke(:local, (12, 30), (10, 2), snap: 2))
    == "3 cars from the street to 30: takes 360 desks"

  // The express's lobby takes floors 60 and 61, which are 58 bays wide.
  expect draw(edit layout, stroke(:express, (20, 0), (20, 60)))
    == "1 car from the street to 60: takes 700 desks"
  expect draw(edit layout, stroke(:demolish, (11, 5), (11, 5)))
    == "Demolish Local A: gives back 360 desks"
}

test "a bank stops growing at the tower's wall, and at other banks" {
  var layout = Layout()
  expect stroke(:local, (1, 0), (2, 90)).change(layout)
    == :build(:local, Footprint { left: 1, right: 2, bottom: 0, top: 50 })

  _ = draw(edit layout, stroke(:local, (30, 50), (33, 99)))
  expect stroke(:local, (31, 0), (32, 70)).change(layout)
    == :build(:local, Footprint { left: 31, right: 32, bottom: 0, top: 49 })
  expect stroke(:local, (28, 40), (40, 70)).change(layout)
    == :build(:local, Footprint { left: 28, right: 29, bottom: 40, top: 70 })
  expect stroke(:local, (31, 60), (31, 120)).change(layout) is none
  expect stroke(:local, (10, 10), (14, 10)).change(layout) is none
}

test "painting stops closes open doors, and opens closed ones" {
  var layout = Layout()
  _ = draw(edit layout, stroke(:local, (30, 0), (30, 9)))
  expect draw(edit layout, stroke(:stops, (30, 3), (35, 90))) == "Skip floor 3 to 9"
  expect draw(edit layout, stroke(:stops, (30, 7), (30, 7))) == "Stop at floor 7"
  expect layout.banks[0].stops() == [0, 1, 2, 7]
}

test "either of a lobby's two floors removes it, and the street can't be removed" {
  var layout = Layout()
  expect draw(edit layout, stroke(:lobby, (30, 10), (30, 10)))
    == "A lobby on floor 10: takes 512 desks"
  expect draw(edit layout, stroke(each(Tool.lobby, Tool.demolish), (30, 11), (30, 11)))
    == "Remove the lobby on floor 10: gives back 512 desks"
  expect stroke(each(Tool.lobby, Tool.demolish), (30, 0), (30, 0)).change(layout) is none
}

const furnished = Blueprint.sky_lobbies.layout()

test "whatever is previewed changes the layout" (
  tool: Tool,
  from: Bay,
  to: Bay,
  is_snapping: Bool,
) {
  var layout = copy furnished
  description = draw(edit layout, Stroke { tool, from, to, snap: if is_snapping { 2 } else { 0 } })
  expect (description is none) == (layout == furnished)
}

fn lost_in_ledger(layout: Layout) -> Int { Building.new(layout).desks(:demolished) }

test "the price that's shown is what the ledger then loses or gains" (seed: u32) {
  set_time_limit(120s)
  var dice = random.new(seed), layout = copy furnished
  for _ in 0..4 {
    tool = [Tool.local, :express, :lobby, :demolish][dice.below(4)]
    from = (dice.below(64), dice.below(201))
    to = (dice.below(64), dice.below(201))
    before = lost_in_ledger(layout)
    description = draw(edit layout, stroke(tool, from, to)) else continue
    lost = lost_in_ledger(layout) - before
    verb = if lost < 0 { "gives back" } else { "takes" }
    expect description.ends_with(": {verb} {lost.abs().with_commas()} desks")
  }
}

test "a shaft pays nothing for floors that a lobby has already taken" {
  var layout = copy furnished
  expect draw(edit layout, stroke(:local, (11, 49), (11, 52)))
    == "1 car from floor 49 to 52: takes 8 desks"

  layout.set_lobby(52, true)
  expect draw(edit layout, stroke(:local, (10, 50), (10, 52)))
    == "1 car from floor 50 to 52: takes 0 desks"
}
