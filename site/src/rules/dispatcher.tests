import ./bank { Bank, Footprint }
import ./car { Kind }
import ./tower { Floor, WorkerId }

fn bank_of(cars: Int, kind: Kind = :local) -> List<Lift> {
  footprint = Footprint { left: 0, right: cars - 1, bottom: 0, top: 24 }
  shafts = Bank { number: 0, kind, footprint, doors: bank.doors_where(floor => floor != 13) }
  List.filled_by(cars, column => Lift.new(shafts, column))
}

fn call(edit lifts: List<Lift>, worker: WorkerId, from: Floor, to: Floor) -> Offer {
  trip = Trip { from, to }
  offer = best_offer(lifts, trip) else panic("no car serves the trip")
  lifts[offer.lift].book(worker, trip, offer.quote)
  offer
}

// Runs a lift for a second, and returns those whom it let out.
fn tick(edit lift: Lift) -> List<WorkerId> {
  var released = List<WorkerId>(), passed = 0
  while passed < lift.car.kind.people_per_second and lift.exchange() is some(passage) {
    passed += 1
    if passage is :released(worker) { released.push(worker) }
  }

  if passed == 0 { lift.run() }
  released
}

test "there's no offer for a floor that no car stops at" {
  expect best_offer(bank_of(2), Trip { from: 0, to: each(13, 25) }) is none
  expect best_offer([], Trip { from: 0, to: 1 }) is none
}

test "riders with the same destination are grouped in the same car" {
  var lifts = bank_of(3)
  for worker in 0..30 { _ = call(edit lifts, worker, 0, [5, 15, 24][worker % 3]) }
  expect lifts.map(lift => Set.of(lift.waiting.map(booking => booking.trip.to)).size) == [1, 1, 1]
}

test "a lone rider waits just as long as was quoted" {
  var lifts = bank_of(1, each(Kind.local, Kind.express))
  offer = call(edit lifts, 7, 20, 2)
  for _ in 0..offer.quote.wait { _ = tick(edit lifts[0]) }
  expect lifts[0].car.aboard.is_empty()
  _ = tick(edit lifts[0])
  expect lifts[0].car.aboard.size == 1
}

test "a retired lift gives back its queue, and delivers its passengers" {
  var lifts = bank_of(1)
  _ = call(edit lifts, 1, 0, 20)
  _ = call(edit lifts, 2, 0, 6)
  _ = call(edit lifts, 3, 9, 20)
  for _ in 0..5 { _ = tick(edit lifts[0]) }
  expect lifts[0].refit([]).map(booking => booking.worker) == [3]
  expect best_offer(lifts, Trip { from: 0, to: 1 }) is none

  var released = List<WorkerId>()
  for _ in 0..60 { released.append(tick(edit lifts[0])) }
  expect released == [2, 1] and lifts[0].car.floor == 20
}

type LowFloor = Int where 0 <= it <= 8
type Few = Int where 0 <= it <= 25
data Party { from: LowFloor, to: LowFloor, size: Few, seconds_to_next: Few }

fn tick_all(edit lifts: List<Lift>, edit still_going: Map<WorkerId, Floor>) {
  for edit lift in lifts {
    for worker in tick(edit lift) { expect still_going.swap_remove(worker) == lift.car.floor }
  }
}

test "whenever people call, each is let out once, at the right floor" (parties: List<Party>) {
  var lifts = bank_of(2), still_going = Map<WorkerId, Floor>(), worker = 0
  for party in parties.filter(party => party.from != party.to) {
    for _ in 0..party.size {
      _ = call(edit lifts, worker, party.from, party.to)
      still_going[worker] = party.to
      worker += 1
    }

    for _ in 0..party.seconds_to_next { tick_all(edit lifts, edit still_going) }
  }

  for _ in 0..200 + 10 * worker { tick_all(edit lifts, edit still_going) }
  expect still_going.size == 0 and lifts.all(lift => lift.is_empty())
}

// Runs a lift until it's empty, and adds up the times at which its doors opened for each rider.
fn play_out(take lift: Lift) -> Int {
  var total = 0, now = 0, opened_at = 0
  while not lift.is_empty() {
    was_open = lift.car.is_standing() and lift.doors == lift.car.kind.door_seconds
    total += tick(edit lift).size * opened_at
    now += 1
    if not was_open { opened_at = now }
  }

  total
}

test "each rider gets the car that really adds the least delay, if nobody else calls" (
  kind: Kind,
  parties: [Party; 5],
) {
  var lifts = bank_of(2, kind), worker = 0
  for party in parties.filter(party => party.from != party.to) {
    trip = Trip { from: party.from, to: party.to }
    for _ in 0..party.size {
      delays = lifts.map(lift => {
        var booked = copy lift
        booked.book(worker, trip, lift.quote(trip))
        play_out(booked) - play_out(lift)
      })

      offer = call(edit lifts, worker, trip.from, trip.to)
      expect offer.quote.delay == delays[offer.lift] and delays.min() == offer.quote.delay
      worker += 1
    }

    for _ in 0..party.seconds_to_next {
      for edit lift in lifts { _ = tick(edit lift) }
    }
  }
}
