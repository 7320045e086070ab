import random
import ./bank { Footprint }
import ./blueprints { Blueprint }
import ./car { Kind }

fn stops_on_the_way(routes: Routes, from: Floor, to: Floor) -> List<Floor> {
  routes.journey(from, to).map(leg => leg.trip.to)
}

test "a rider takes an express to a sky lobby, and changes to a local" {
  routes = Routes.new(Blueprint.sky_lobbies.layout())
  expect stops_on_the_way(routes, street, 12) == [12]
  expect stops_on_the_way(routes, street, 137) == [100, 137]
  expect stops_on_the_way(routes, 190, 60) == [150, street, 50, 60]
  expect stops_on_the_way(Routes.new(Blueprint.relay.layout()), street, 190) == [50, 100, 150, 190]
}

test "riders can only change cars at a lobby" {
  var layout = Layout()
  _ = layout.build(:local, Footprint { left: 30, right: 30, bottom: 0, top: 20 })
  _ = layout.build(:local, Footprint { left: 31, right: 31, bottom: 20, top: 40 })
  expect not Routes.new(layout).connects(street, 30)

  layout.set_lobby(20, true)
  expect stops_on_the_way(Routes.new(layout), street, 30) == [20, 30]
}

test "a rider goes past their floor and comes back down, if that's quicker" {
  var layout = Layout()
  _ = layout.build(:local, Footprint { left: 30, right: 33, bottom: 0, top: 100 })
  _ = layout.build(:express, Footprint { left: 34, right: 37, bottom: 0, top: 100 })
  routes = Routes.new(layout)
  expect stops_on_the_way(routes, street, 95) == [100, 95]
  expect stops_on_the_way(routes, street, 5) == [5]
}

test "each blueprint but the empty one reaches every office, by rides that exist" {
  blueprint = each(Blueprint.sky_lobbies, Blueprint.relay, Blueprint.direct)
  layout = blueprint.layout()
  routes = Routes.new(layout)
  for floor in 1..levels {
    if not layout.has_offices_on(floor) { continue }
    legs = routes.journey(street, floor)
    expect legs.last()?.trip.to == floor
    expect legs.all(leg => layout.bank(leg.bank)?.serves(leg.trip) == true)
  }
}

const low_floors = 13

// Up to five banks and some lobbies, on so few floors that they often meet.
fn jumble(seed: u32) -> Layout {
  var dice = random.new(seed), layout = Layout()
  for number in 0..=dice.below(5) {
    bottom = dice.below(low_floors - 1)
    top = bottom + 1 + dice.below(low_floors - 1 - bottom)
    shafts = Footprint { left: number * 3, right: number * 3 + dice.below(3), bottom, top }
    _ = layout.build(Kind.all[dice.below(2)], shafts)
    layout.set_doors(number, List.filled_by(levels, _ => dice.below(4) > 0))
    layout.set_lobby(dice.below(low_floors), dice.below(3) > 0)
  }

  layout
}

// The usual wait, which is a run over the whole bank shared among its cars, and then the ride.
fn usual_seconds(used: Bank, from: Floor, to: Floor) -> Int {
  stops = used.stops()
  stop_seconds = 2 * used.kind.door_seconds + 8
  whole_run = car.flight_seconds(used.kind, stops[0], stops[stops.size - 1])
    + (stops.size - 1) * stop_seconds / 3
  passed = stops.count(floor => min(from, to) < floor <= max(from, to))
  whole_run / used.footprint.width()
    + car.flight_seconds(used.kind, from, to)
    + passed * stop_seconds / 3
}

// The slow model: it tries every further ride, as often as there are floors.
fn quickest_from(layout: Layout, start: Floor) -> Map<Floor, Int> {
  var quickest = Map<Floor, Int>()
  quickest[start] = 0
  for _ in 0..low_floors {
    for used in layout.banks {
      for from in used.stops().filter(floor => floor == start or layout.is_lobby(floor)) {
        so_far = (quickest.get(from) else continue) + (if from == start { 0 } else { 30 })
        for to in used.stops() {
          seconds = so_far + usual_seconds(used, from, to)
          quickest[to] = min(seconds, quickest.get(to) else seconds)
        }
      }
    }
  }

  quickest
}

test "a journey is the quickest that there is, and is missing only if there's none" (seed: u32) {
  set_time_limit(120s)
  layout = jumble(seed)
  routes = Routes.new(layout)
  for from in 0..low_floors {
    quickest = quickest_from(layout, from)
    for to in 0..low_floors {
      expect routes.connects(from, to) == quickest.has(to)
      legs = routes.journey(from, to)
      if legs.is_empty() { continue }
      riding = legs.sum(leg => {
        usual_seconds(layout.bank(leg.bank) else panic("no such bank"), leg.trip.from, leg.trip.to)
      })

      expect legs.last()?.trip.to == to and riding + 30 * (legs.size - 1) == quickest[to]
    }
  }
}
