import ./blueprints { Blueprint }
import ./samples { outcome_of, with_two_car_local }

const shafts = Footprint { left: 62, right: 63, bottom: 0, top: 6 }

test "each pattern picks its floors, and keeps the lobbies" {
  var layout = Layout()
  layout.set_lobby(5, true)
  number = layout.build(:local, shafts)
  var lists = List<List<Floor>>()
  for pattern in Pattern.all {
    layout.set_doors(number, pattern.doors(shafts, layout))
    lists.push(layout.banks[0].stops())
    expect Pattern.all.filter(other => other.is_used_by(layout.banks[0], layout)) == [pattern]
  }

  expect lists
    == [[0, 1, 2, 3, 4, 5, 6], [0, 1, 3, 5], [0, 4, 5, 6], [0, 5], [0, 2, 4, 5, 6], [0, 1, 2, 3, 5]]
}

test "a bank against the wall widens the other way, until that's blocked too" {
  var layout = Layout()
  _ = layout.build(:local, shafts)
  expect widened(shafts, layout) == Footprint { ..shafts, left: 61 }

  _ = layout.build(:local, Footprint { left: 61, right: 61, bottom: 6, top: 9 })
  expect widened(shafts, layout) is none
  expect narrowed(shafts).map(one => narrowed(one)) == some(none)
}

// ## Moving a top

fn shafts_of(layout: Layout, number: Size) -> Footprint {
  layout.bank(number)?.footprint else panic("there's no such bank")
}

fn raise(edit layout: Layout, number: Size) {
  layout.reshape(number, raised(shafts_of(layout, number), layout) else panic("there's no room"))
}

fn lower(edit layout: Layout, number: Size) {
  layout.reshape(number, lowered(shafts_of(layout, number)) else panic("it's too short"))
}

test "a top stops at the roof, under another bank, and where either wall steps in" {
  sky = Blueprint.sky_lobbies.layout()
  expect sky.banks[3..].filter(bank => raised(bank.footprint, sky) is none).map(it => it.letter())
    == ["E", "G", "K"]

  for (left, has_room) in [(0, false), (1, true), (61, true), (62, false)] {
    tier = Footprint { left, right: left + 1, bottom: 0, top: 25 }
    expect (raised(tier, Layout()) is not none) == has_room
  }
}

test "a bank can be lowered until it spans two floors" {
  expect lowered(Footprint { ..shafts, bottom: 4 }) == Footprint { ..shafts, bottom: 4, top: 5 }
  expect lowered(Footprint { ..shafts, bottom: 5 }) is none
}

test "a floor that's gained has a door, whatever the pattern, and the other doors stay" {
  var layout = Layout()
  layout.set_lobby(5, true)
  number = layout.build(:local, shafts)
  layout.set_doors(number, each(Pattern.all).doors(shafts, layout))
  stops = layout.banks[0].stops()
  raise(edit layout, number)
  raise(edit layout, number)
  expect layout.banks[0].stops() == stops + [7, 8]

  // The lobby stays though the bank no longer reaches it, and a door that was closed comes back
  // open.
  for _ in 0..5 { lower(edit layout, number) }
  raise(edit layout, number)
  expect layout.banks[0].stops() == stops.filter(floor => floor <= 3) + [4]
  expect layout.sky_lobbies == [5]
}

test "a bank that's brought to a height has the trial of one that's drawn there with those stops" {
  set_time_limit(120s)
  top = each(3, 9)
  var brought = with_two_car_local(:empty, 30, 0, 6), drawn = with_two_car_local(:empty, 30, 0, top)
  brought.set_doors(0, Pattern.odd_floors.doors(shafts_of(brought, 0), brought))
  while shafts_of(brought, 0).top < top { raise(edit brought, 0) }
  while shafts_of(brought, 0).top > top { lower(edit brought, 0) }
  drawn.set_doors(0, bank.doors_where(floor => floor is not 2 | 4 | 6))

  (one, other) = (outcome_of(brought), outcome_of(drawn))
  expect one.figures == other.figures and one.floors == other.floors
  expect brought == drawn and one.figures.reached_desk > 400
}
