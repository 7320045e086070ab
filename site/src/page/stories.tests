import random
import ../rules/bank { Footprint }
import ../rules/blueprints { Blueprint }
import ../rules/layout { Layout }
import ../rules/samples { first_day, sky_lobbies_at_nine, with_banks }

test "a worker's story follows them through their transfer" {
  var traffic = first_day(Blueprint.sky_lobbies.layout()), story = List<Text>()
  var columns = List<Int>()
  while story.last() != "At their desk" {
    detail = of_worker(traffic, 29_200).detail
    if story.last() != detail { story.push(detail) }
    for lift in traffic.roll.lifts {
      has_them = lift.carries(29_200) + lift.expects(29_200) > 0
      if has_them and columns.last() != lift.column { columns.push(lift.column) }
    }

    traffic.tick()
  }

  expect of_worker(traffic, 29_200).title == "Worker 29,201, of floor 128"

  // Express B's first shaft is in column 26, and Local I's is in column 43.
  expect story == [
    "At home",
    "Walking, then Express B to floor 100, then Local I to floor 128",
    "Waiting for car {columns[0] - 25} of Express B to floor 100, then Local I to floor 128",
    "Riding Express B to floor 100, then Local I to floor 128",
    "Walking, then Local I to floor 128",
    "Waiting for car {columns[1] - 42} of Local I to floor 128",
    "Riding Local I to floor 128",
    "Walking",
    "At their desk",
  ]
}

test "a worker's story names the bank that they're walking to" {
  layout =
    with_banks([0, 61].map(left => Footprint { left, right: left + 2, bottom: street, top: 20 }))

  // These two come in by opposite doors.
  (id, name) = each((WorkerId(2000), "Local A"), (WorkerId(2002), "Local B"))
  var traffic = first_day(layout)
  while traffic.roll.census.activities[id] == :at_home { traffic.tick() }
  expect (traffic.workers[id].at.spot < 128) == (name == "Local A")
  expect of_worker(traffic, id).detail == "Walking, then {name} to floor 8"
}

test "an empty tower has someone to follow, who says why they're at home" {
  traffic = first_day(Layout())
  expect someone_on_the_move(traffic, 77) == 77
  expect of_worker(traffic, 77).detail == "At home, since no car leads to their floor"
  expect of_floor(traffic, street) == Caption { title: "Street lobby", detail: "0 waiting" }
}

test "pointing at the upper half of a sky lobby counts the crowd that's in it" {
  traffic = sky_lobbies_at_nine()
  waiting = traffic.roll.lifts.sum(lift => queue_length(lift, 50))
  expect waiting > 100
  expect of_floor(traffic, 51) == Caption { title: "Sky lobby 50", detail: "{waiting} waiting" }
}

test "only a floor of offices is called a floor, and the rest are named for their lobby" {
  var dice = random.new(each(0..6)), layout = Layout()
  for _ in 0..60 { layout.set_lobby(dice.below(tower.levels), true) }
  traffic = first_day(layout)
  for floor in 1..tower.levels {
    title = of_floor(traffic, floor).title
    expect (title == "Floor {floor}") == layout.has_offices_on(floor)
    expect (title == "Sky lobby {floor}") == layout.is_lobby(floor)
    expect title == "Sky lobby {floor - 1}" or title.ends_with(" {floor}")
  }
}
