import ./bank { Footprint }
import ./blueprints { Blueprint }

fn stops_on_the_way(routes: Routes, from: Floor, to: Floor) -> List<Floor> {
  routes.journey(from, to).map(leg => leg.trip.to)
}

test "a rider takes an express to a sky lobby, and changes to a local" {
  routes = Routes.new(Blueprint.sky_lobbies.layout())
  expect stops_on_the_way(routes, street, 12) == [12]
  expect stops_on_the_way(routes, street, 137) == [100, 137]
  expect stops_on_the_way(routes, 190, 60) == [150, street, 50, 60]
  expect stops_on_the_way(Routes.new(Blueprint.relay.layout()), street, 190) == [50, 100, 150, 190]
}

test "riders can only change cars at a lobby" {
  var layout = Layout()
  _ = layout.build(:local, Footprint { left: 30, right: 30, bottom: 0, top: 20 })
  _ = layout.build(:local, Footprint { left: 31, right: 31, bottom: 20, top: 40 })
  expect not Routes.new(layout).connects(street, 30)

  layout.set_lobby(20, true)
  expect stops_on_the_way(Routes.new(layout), street, 30) == [20, 30]
}

test "a rider goes past their floor and comes back down, if that's quicker" {
  var layout = Layout()
  _ = layout.build(:local, Footprint { left: 30, right: 33, bottom: 0, top: 100 })
  _ = layout.build(:express, Footprint { left: 34, right: 37, bottom: 0, top: 100 })
  routes = Routes.new(layout)
  expect stops_on_the_way(routes, street, 95) == [100, 95]
  expect stops_on_the_way(routes, street, 5) == [5]
}

test "each blueprint but the empty one reaches every office, by rides that exist" {
  blueprint = each(Blueprint.sky_lobbies, Blueprint.relay, Blueprint.direct)
  layout = blueprint.layout()
  routes = Routes.new(layout)
  for floor in 1..levels {
    if not layout.has_offices_on(floor) { continue }
    legs = routes.journey(street, floor)
    expect legs.last()?.trip.to == floor
    expect legs.all(leg => layout.bank(leg.bank)?.serves(leg.trip) == true)
  }
}
