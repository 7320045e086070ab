import ../rules/samples { sky_lobbies_at_nine }

test "everyone who is inside and away from their desk is drawn once" {
  var traffic = sky_lobbies_at_nine(), crowd = Crowd()
  drawn = crowd.arrange(traffic, 0.5, 1000).map(figure => Int(figure.worker)).sorted()
  expect drawn.size > 2000
  expect drawn == List.filled_by(worker_count, id => id).filter(id => {
    activity = traffic.roll.census.activities[id]
    activity.is_inside and activity != :at_desk
  })
}

test "people wear the color of their own floor" {
  var crowd = Crowd()
  figures = crowd.arrange(sky_lobbies_at_nine(), 0.5, 1000)
  expect figures.all(figure => figure.floor == F32(tower.office_of(Int(figure.worker)).floor))
}

test "passengers are drawn in their car, and those who wait are on their floor" {
  var traffic = sky_lobbies_at_nine(), crowd = Crowd()
  places = Map.of(crowd.arrange(traffic, 0.5, 1000), figure => (Int(figure.worker), figure.at))
  for lift in traffic.roll.lifts {
    for rider in lift.car.aboard {
      offset = (places.get(rider.worker) else panic("not drawn")) - shafts.car_position(lift, 0.5)
      expect offset.x.abs() < 0.5 and -F32(shafts.decks_of(lift.car.kind)) + 0.6 < offset.y < 0
    }

    for booking in lift.waiting {
      at = places.get(booking.worker) else panic("not drawn")
      expect space.nearest_bay(at).floor == booking.trip.from
      expect at.x.abs() < space.half_width_of(booking.trip.from)
    }
  }
}

expect (within_walls(3, tower.street) - 3).abs() < 0.001
expect (within_walls(40, tower.street) - 36.4).abs() < 0.001
expect (within_walls(-40, tower.street) + 36.4).abs() < 0.001
