import ./bank { Footprint }

test "each desk is open, stranded or demolished" {
  var layout = Layout()
  _ = layout.build(:local, Footprint { left: 0, right: 1, bottom: street, top: 10 })
  building = Building.new(layout)
  expect Office.all.map(office => building.desks(office)) == [2480, 37_440, 80]
  expect [7, 8, 39_999].map(worker => building.office_of(worker)) == [:demolished, :open, :stranded]
}

test "people eat in the nearest lobby below them" {
  var layout = Layout()
  layout.set_lobby(120, true)
  layout.set_lobby(60, true)
  building = Building.new(layout)
  expect [59, 62, 119, 200].map(floor => building.cafe_for(floor)) == [0, 60, 60, 120]
}
