import random
import ./bank { Bank, Footprint }
import ./car { Kind }
import ./tower { Floor, WorkerId }

fn bank_of(cars: Int, kind: Kind = :local) -> List<Lift> {
  footprint = Footprint { left: 0, right: cars - 1, bottom: 0, top: 24 }
  shafts = Bank { number: 0, kind, footprint, doors: bank.doors_where(floor => floor != 13) }
  List.filled_by(cars, column => Lift.new(shafts, column))
}

fn call(edit lifts: List<Lift>, worker: WorkerId, from: Floor, to: Floor) -> Offer {
  trip = Trip { from, to }
  offer = best_offer(lifts, trip) else panic("no car serves the trip")
  lifts[offer.lift].book(worker, trip, offer.quote)
  offer
}

// Runs a lift for a second, and returns those whom it let out.
fn tick(edit lift: Lift) -> List<WorkerId> {
  var released = List<WorkerId>(), passed = 0
  while passed < lift.car.kind.people_per_second and lift.exchange() is some(passage) {
    passed += 1
    if passage is :released(worker) { released.push(worker) }
  }

  if passed == 0 { lift.run() }
  released
}

test "there's no offer for a floor that no car stops at" {
  expect best_offer(bank_of(2), Trip { from: 0, to: each(13, 25) }) is none
  expect best_offer([], Trip { from: 0, to: 1 }) is none
}

test "riders with the same destination are grouped in the same car" {
  var lifts = bank_of(3)
  for worker in 0..30 { _ = call(edit lifts, worker, 0, [5, 15, 24][worker % 3]) }
  expect lifts.map(lift => Set.of(lift.waiting.map(booking => booking.trip.to)).size) == [1, 1, 1]
}

test "a lone rider waits just as long as was quoted" {
  var lifts = bank_of(1, each(Kind.local, Kind.express))
  offer = call(edit lifts, 7, 20, 2)
  for _ in 0..offer.quote.wait { _ = tick(edit lifts[0]) }
  expect lifts[0].car.aboard.is_empty()
  _ = tick(edit lifts[0])
  expect lifts[0].car.aboard.size == 1
}

test "a retired lift gives back its queue, and delivers its passengers" {
  var lifts = bank_of(1)
  _ = call(edit lifts, 1, 0, 20)
  _ = call(edit lifts, 2, 0, 6)
  _ = call(edit lifts, 3, 9, 20)
  for _ in 0..5 { _ = tick(edit lifts[0]) }
  expect lifts[0].refit([]).map(booking => booking.worker) == [3]
  expect best_offer(lifts, Trip { from: 0, to: 1 }) is none

  var released = List<WorkerId>()
  for _ in 0..60 { released.append(tick(edit lifts[0])) }
  expect released == [2, 1] and lifts[0].car.floor == 20
}

type LowFloor = Int where 0 <= it <= 8
type Few = Int where 0 <= it <= 25
data Party { from: LowFloor, to: LowFloor, size: Few, seconds_to_next: Few }

fn tick_all(edit lifts: List<Lift>, edit still_going: Map<WorkerId, Floor>) {
  for edit lift in lifts {
    for worker in tick(edit lift) { expect still_going.swap_remove(worker) == lift.car.floor }
  }
}

test "whenever people call, each is let out once, at the right floor" (parties: List<Party>) {
  var lifts = bank_of(2), still_going = Map<WorkerId, Floor>(), worker = 0
  for party in parties.filter(party => party.from != party.to) {
    for _ in 0..party.size {
      _ = call(edit lifts, worker, party.from, party.to)
      still_going[worker] = party.to
      worker += 1
    }

    for _ in 0..party.seconds_to_next { tick_all(edit lifts, edit still_going) }
  }

  for _ in 0..200 + 10 * worker { tick_all(edit lifts, edit still_going) }
  expect still_going.size == 0 and lifts.all(lift => lift.is_empty())
}

// How a lift's work goes if nobody else calls. `total` adds up the times at which its doors opened
// to let each rider out, and `wait` is when they opened to let one worker in.
data Outcome { total: Int = 0, wait: Int? = none }

fn play_out(take lift: Lift, worker: WorkerId) -> Outcome {
  var outcome = Outcome {}, now = 0, opened_at = 0
  while not lift.is_empty() {
    was_open = lift.car.is_standing() and lift.doors == lift.car.kind.door_seconds
    outcome.total += tick(edit lift).size * opened_at
    if outcome.wait is none and lift.car.aboard.any(rider => rider.worker == worker) {
      outcome.wait = opened_at
    }

    now += 1
    if not was_open { opened_at = now }
  }

  outcome
}

// Tries the rider in each car that has doors at both floors, and checks every quote against what
// really follows. Then it books them, and returns the car that they got.
fn call_and_check(edit lifts: List<Lift>, worker: WorkerId, trip: Trip) -> Size? {
  var delays = Map<Size, Int>()
  for place, lift in lifts {
    stops = lift.bank.stops()
    if not (stops.has(trip.from) and stops.has(trip.to)) { continue }
    var booked = copy lift
    quote = lift.quote(trip)
    booked.book(worker, trip, quote)
    outcome = play_out(booked, worker)
    delays[place] = outcome.total - play_out(lift, worker).total
    expect quote.delay == delays[place] and quote.wait == outcome.wait
  }

  if delays.size == 0 {
    expect best_offer(lifts, trip) is none
    return none
  }

  offer = call(edit lifts, worker, trip.from, trip.to)
  expect delays.get(offer.lift) == delays.values().min()
  offer.lift
}

fn let_pass(edit lifts: List<Lift>, seconds: Int) {
  for _ in 0..seconds {
    for edit lift in lifts { _ = tick(edit lift) }
  }
}

test "each rider gets the car that really adds the least delay, if nobody else calls" (
  kind: Kind,
  parties: [Party; 5],
) {
  var lifts = bank_of(2, kind), worker = 0
  for party in parties.filter(party => party.from != party.to) {
    for _ in 0..party.size {
      expect call_and_check(edit lifts, worker, Trip { from: party.from, to: party.to }) is not none
      worker += 1
    }

    let_pass(edit lifts, party.seconds_to_next)
  }
}

fn one_car(column: Int, kind: Kind, bottom: Floor, top: Floor, every_nth: Int) -> Lift {
  footprint = Footprint { left: column, right: column, bottom, top }
  doors = bank.doors_where(floor => floor % every_nth == 0)
  Lift.new(Bank { number: column, kind, footprint, doors }, column)
}

// Two locals and two expresses, which share some of their floors.
fn rival_banks() -> List<Lift> {
  [
    one_car(20, :local, 0, 100, every_nth: 1),
    one_car(21, :express, 0, 200, every_nth: 50),
    one_car(22, :local, 50, 200, every_nth: 1),
    one_car(23, :express, 0, 150, every_nth: 25),
  ]
}

test "a local wins a short trip, an express a long one, until the express is crowded" {
  var lifts: List<Lift> = [
    one_car(20, :local, 0, 200, every_nth: 1),
    one_car(21, :express, 0, 200, every_nth: 1),
  ]
  expect best_offer(lifts, Trip { from: 0, to: 5 })?.lift == 0

  // The local takes 110 s. The express takes 69 s, but every fourth rider holds its doors for
  // another second. So the 33rd would take 78 s and cost each of the others one, which is a tie.
  var cars = List<Size?>()
  for worker in 0..33 {
    cars.push(call_and_check(edit lifts, worker, Trip { from: 0, to: 200 }))
  }

  expect cars[..32].all(chosen => chosen == 1) and cars[32] == 0
}

const landmarks: List<Floor> = [0, 1, 25, 50, 51, 99, 100, 150, 199, 200]

test "the same holds when locals and expresses of several banks compete, up the whole tower" (
  seed: u32,
) {
  set_time_limit(120s)
  var dice = random.new(seed), lifts = rival_banks(), worker = 0
  for _ in 0..8 {
    (from, to) = (landmarks[dice.below(10)], landmarks[dice.below(10)])
    if from == to { continue }

    // Some parties are large enough to overflow an express.
    for _ in 0..[1, 3, 22, 50][dice.below(4)] {
      _ = call_and_check(edit lifts, worker, Trip { from, to })
      worker += 1
    }

    let_pass(edit lifts, dice.below(60))
  }
}
