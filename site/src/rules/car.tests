fn travel(edit car: Car, wish: Floor) -> Int {
  var seconds = 0
  car.head_for(wish)
  while not car.is_standing() {
    car.move()
    seconds += 1
  }

  seconds
}

test "a local takes twenty people, and an express forty-eight" {
  (kind, capacity) = each((Kind.local, 20), (Kind.express, 48))
  var car = Car.new(kind, 0)
  for worker in 0..capacity { expect car.admit(Passenger { worker, to: 9 }) }
  expect not car.admit(Passenger { worker: 99, to: 9 })
}

test "a car won't turn back or pass a floor that someone needs" {
  var car = Car.new(:local, 10)
  expect car.admit(Passenger { worker: 1, to: 30 })
  expect car.admit(Passenger { worker: 2, to: 20 })
  expect not car.admit(Passenger { worker: 3, to: 5 })

  expect travel(edit car, 0) == 0 and car.floor == 10
  _ = travel(edit car, 99)
  expect car.let_off() == Passenger { worker: 2, to: 20 }
  expect car.let_off() is none

  _ = travel(edit car, 99)
  expect car.let_off() == Passenger { worker: 1, to: 30 }
  _ = travel(edit car, 0)
  expect car.floor == 0
}

test "a flight takes as long as the table says" (kind: Kind, from: Floor, to: Floor) {
  var car = Car.new(kind, from)
  expect travel(edit car, to) == flight_seconds(kind, from, to)
}

expect flight_seconds(:local, 0, 1) == 3
expect flight_seconds(:express, 0, 150) * 3 < flight_seconds(:local, 0, 150) * 2
