const shafts = Footprint { left: 62, right: 63, bottom: 0, top: 6 }

test "each pattern picks its floors, and keeps the lobbies" {
  var layout = Layout()
  layout.set_lobby(5, true)
  number = layout.build(:local, shafts)
  var lists = List<List<Floor>>()
  for pattern in Pattern.all {
    layout.set_doors(number, pattern.doors(shafts, layout))
    lists.push(layout.banks[0].stops())
    expect Pattern.all.filter(other => other.is_used_by(layout.banks[0], layout)) == [pattern]
  }

  expect lists
    == [[0, 1, 2, 3, 4, 5, 6], [0, 1, 3, 5], [0, 4, 5, 6], [0, 5], [0, 2, 4, 5, 6], [0, 1, 2, 3, 5]]
}

test "a bank against the wall widens the other way, until that's blocked too" {
  var layout = Layout()
  _ = layout.build(:local, shafts)
  expect widened(shafts, layout) == Footprint { ..shafts, left: 61 }

  _ = layout.build(:local, Footprint { left: 61, right: 61, bottom: 6, top: 9 })
  expect widened(shafts, layout) is none
  expect narrowed(shafts).map(one => narrowed(one)) == some(none)
}
