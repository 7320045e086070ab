import random
import ./bank { Footprint }
import ./car { Kind }
import ./tower { Floor }
import ./worker { call_point }

fn bank_of(cars: Int, kind: Kind = :local) -> List<Lift> {
  footprint = Footprint { left: 0, right: cars - 1, bottom: 0, top: 24 }
  shafts = Bank { number: 0, kind, footprint, doors: bank.doors_where(floor => floor != 13) }
  List.filled_by(cars, column => Lift.new(shafts, column))
}

// Someone who is standing where they'd call at this lift's bank.
fn rider_at(lift: Lift, worker: WorkerId, from: Floor, to: Floor) -> Rider {
  Rider { worker, spot: call_point(worker, lift.bank.footprint), trip: Trip { from, to } }
}

fn book(edit lifts: List<Lift>, rider: Rider) -> Offer {
  offer = best_offer(lifts, rider) else panic("no car serves the trip")
  lifts[offer.lift].book(rider.worker, rider.trip, offer.quote)
  offer
}

fn call(edit lifts: List<Lift>, worker: WorkerId, from: Floor, to: Floor) -> Offer {
  book(edit lifts, rider_at(lifts[0], worker, from, to))
}

// Runs a lift for a second, and returns those whom it let out.
fn tick(edit lift: Lift) -> List<WorkerId> {
  var released = List<WorkerId>(), passed = 0
  while passed < lift.car.kind.people_per_second and lift.exchange() is some(passage) {
    passed += 1
    if passage is :released(worker) { released.push(worker) }
  }

  if passed == 0 { lift.run() }
  released
}

test "there's no offer for a floor that no car stops at" {
  lifts = bank_of(2)
  expect best_offer(lifts, rider_at(lifts[0], 0, 0, each(13, 25))) is none
  expect best_offer([], rider_at(lifts[0], 0, 0, 1)) is none
}

test "riders with the same destination are grouped in the same car" {
  var lifts = bank_of(3)
  for worker in 0..30 { _ = call(edit lifts, worker, 0, [5, 15, 24][worker % 3]) }
  expect lifts.map(lift => Set.of(lift.waiting.map(booking => booking.trip.to)).size) == [1, 1, 1]
}

test "a lone rider waits just as long as was quoted" {
  var lifts = bank_of(1, each(Kind.local, Kind.express))
  offer = call(edit lifts, 7, 20, 2)
  for _ in 0..offer.quote.wait { _ = tick(edit lifts[0]) }
  expect lifts[0].car.aboard.is_empty()
  _ = tick(edit lifts[0])
  expect lifts[0].car.aboard.size == 1
}

test "a retired lift gives back its queue, and delivers its passengers" {
  var lifts = bank_of(1)
  _ = call(edit lifts, 1, 0, 20)
  _ = call(edit lifts, 2, 0, 6)
  _ = call(edit lifts, 3, 9, 20)
  for _ in 0..5 { _ = tick(edit lifts[0]) }
  expect lifts[0].retire().map(booking => booking.worker) == [3]
  expect best_offer(lifts, rider_at(lifts[0], 4, 0, 1)) is none

  var released = List<WorkerId>()
  for _ in 0..60 { released.append(tick(edit lifts[0])) }
  expect released == [2, 1] and lifts[0].car.floor == 20
}

type LowFloor = Int where 0 <= it <= 8
type Few = Int where 0 <= it <= 25
data Party { from: LowFloor, to: LowFloor, size: Few, seconds_to_next: Few }

fn tick_all(edit lifts: List<Lift>, edit still_going: Map<WorkerId, Floor>) {
  for edit lift in lifts {
    for worker in tick(edit lift) { expect still_going.swap_remove(worker) == lift.car.floor }
  }
}

test "whenever people call, each is let out once, at the right floor" (parties: List<Party>) {
  var lifts = bank_of(2), still_going = Map<WorkerId, Floor>(), worker = 0
  for party in parties.filter(party => party.from != party.to) {
    for _ in 0..party.size {
      _ = call(edit lifts, worker, party.from, party.to)
      still_going[worker] = party.to
      worker += 1
    }

    for _ in 0..party.seconds_to_next { tick_all(edit lifts, edit still_going) }
  }

  for _ in 0..200 + 10 * worker { tick_all(edit lifts, edit still_going) }
  expect still_going.size == 0 and lifts.all(lift => lift.is_empty())
}

test "a car no longer stops for a booking that's canceled" {
  var lifts = bank_of(1), alone = bank_of(1)
  _ = call(edit alone, 1, 9, 20)
  for (worker, from, to) in [(1, 9, 20), (2, 9, 24), (3, 5, 20), (4, 24, 0)] {
    _ = call(edit lifts, worker, from, to)
  }

  expect lifts[0].cancel(booking => booking.worker > 1).map(booking => booking.worker) == [2, 3, 4]
  expect lifts == alone
}

test "whoever is canceled, the others are each let out at the right floor" (parties: List<Party>) {
  var lifts = bank_of(1), still_going = Map<WorkerId, Floor>(), worker = 0
  for party in parties.filter(party => party.from != party.to) {
    for _ in 0..party.size {
      _ = call(edit lifts, worker, party.from, party.to)
      still_going[worker] = party.to
      worker += 1
    }

    for _ in 0..party.seconds_to_next { tick_all(edit lifts, edit still_going) }
    for booking in lifts[0].cancel(it => it.trip.to == party.from or it.worker % 7 == party.to) {
      expect still_going.swap_remove(booking.worker) is not none
    }
  }

  for _ in 0..200 + 10 * worker { tick_all(edit lifts, edit still_going) }
  expect still_going.size == 0 and lifts[0].is_empty()
}

// How a lift's work goes if nobody else calls. `total` adds up the times at which its doors opened
// to let each rider out, and `wait` is when they opened to let one worker in.
data Outcome { total: Int = 0, wait: Int? = none }

fn play_out(take lift: Lift, worker: WorkerId) -> Outcome {
  var outcome = Outcome {}, now = 0, opened_at = 0
  while not lift.is_empty() {
    was_open = lift.car.is_standing() and lift.doors == lift.car.kind.door_seconds
    outcome.total += tick(edit lift).size * opened_at
    if outcome.wait is none and lift.car.aboard.any(rider => rider.worker == worker) {
      outcome.wait = opened_at
    }

    now += 1
    if not was_open { opened_at = now }
  }

  outcome
}

// Tries the rider in each car that has doors at both floors, and checks every quote against what
// really follows. Then it books them, and returns the car that they got.
fn call_and_check(edit lifts: List<Lift>, rider: Rider) -> Size? {
  (worker, trip) = (rider.worker, rider.trip)
  var delays = Map<Size, Int>()
  for place, lift in lifts {
    stops = lift.bank.stops()
    if not (stops.has(trip.from) and stops.has(trip.to)) { continue }
    var booked = copy lift
    quote = lift.quote(trip)
    booked.book(worker, trip, quote)
    outcome = play_out(booked, worker)
    delay = outcome.total - play_out(lift, worker).total
    expect quote.delay == delay and quote.wait == outcome.wait

    // It only counts if they can cover the desks to its bank before its doors open.
    desks = (call_point(worker, lift.bank.footprint) - rider.spot).abs()
    if quote.wait * (12 + worker % 8) >= desks * 10 { delays[place] = delay }
  }

  if delays.size == 0 {
    expect best_offer(lifts, rider) is none
    return none
  }

  offer = book(edit lifts, rider)
  expect delays.get(offer.lift) == delays.values().min()
  offer.lift
}

fn let_pass(edit lifts: List<Lift>, seconds: Int) {
  for _ in 0..seconds {
    for edit lift in lifts { _ = tick(edit lift) }
  }
}

test "each rider gets the car that really adds the least delay, if nobody else calls" (
  kind: Kind,
  parties: [Party; 5],
) {
  var lifts = bank_of(2, kind), worker = 0
  for party in parties.filter(party => party.from != party.to) {
    for _ in 0..party.size {
      expect call_and_check(edit lifts, rider_at(lifts[0], worker, party.from, party.to))
        is not none
      worker += 1
    }

    let_pass(edit lifts, party.seconds_to_next)
  }
}

fn one_car(column: Int, kind: Kind, bottom: Floor, top: Floor, every_nth: Int) -> Lift {
  footprint = Footprint { left: column, right: column, bottom, top }
  doors = bank.doors_where(floor => floor % every_nth == 0)
  Lift.new(Bank { number: column, kind, footprint, doors }, column)
}

// Two locals and two expresses, which share some of their floors, and stand near and far apart.
fn rival_banks() -> List<Lift> {
  [
    one_car(20, :local, 0, 100, every_nth: 1),
    one_car(21, :express, 0, 200, every_nth: 50),
    one_car(30, :local, 50, 200, every_nth: 1),
    one_car(46, :express, 0, 150, every_nth: 25),
  ]
}

test "a local wins a short trip, an express a long one, until the express is crowded" {
  // They're in one column, so that there's no walk between them.
  var lifts: List<Lift> = [
    one_car(20, :local, 0, 200, every_nth: 1),
    one_car(20, :express, 0, 200, every_nth: 1),
  ]
  expect best_offer(lifts, rider_at(lifts[0], 0, 0, 5))?.lift == 0

  // The local takes 110 s. The express takes 69 s, but every fourth rider holds its doors for
  // another second. So the 33rd would take 78 s and cost each of the others one, which is a tie.
  var cars = List<Size?>()
  for worker in 0..33 {
    cars.push(call_and_check(edit lifts, rider_at(lifts[0], worker, 0, 200)))
  }

  expect cars[..32].all(chosen => chosen == 1) and cars[32] == 0
}

const landmarks: List<Floor> = [0, 1, 25, 50, 51, 99, 100, 150, 199, 200]

test "the same holds when locals and expresses of several banks compete, up the whole tower" (
  seed: u32,
) {
  set_time_limit(120s)
  var dice = random.new(seed), lifts = rival_banks(), worker = 0
  for _ in 0..8 {
    (from, to) = (landmarks[dice.below(10)], landmarks[dice.below(10)])
    if from == to { continue }
    candidates = lifts.filter(lift => lift.serves(Trip { from, to }))
    nearest = copy if candidates.is_empty() {
      lifts[0]
    } else {
      candidates[dice.below(candidates.size)]
    }

    // Some parties are large enough to overflow an express.
    for _ in 0..[1, 3, 22, 50][dice.below(4)] {
      _ = call_and_check(edit lifts, rider_at(nearest, worker, from, to))
      worker += 1
    }

    let_pass(edit lifts, dice.below(60))
  }
}

// An idle car that would take so many seconds to open its doors at the street.
fn car_from_afar(column: Int, seconds: Int, number: Size) -> Lift {
  floor = List
      .filled_by(200, k => k + 1)
      .first_where(floor => car.flight_seconds(:local, floor, 0) + 4 == seconds)
    else panic("no flight takes that long")
  var lifts: List<Lift> = [
    Lift.new(Bank { ..one_car(column, :local, 0, 200, every_nth: 1).bank, number }, column),
  ]
  _ = call(edit lifts, 1, 0, floor)
  while not lifts[0].is_empty() { _ = tick(edit lifts[0]) }
  lifts[0]
}

test "a rider gets another bank's car only if its wait is at least their walk to it" {
  (wait, winner) = each((40, 2), (39, 1))
  lifts: List<Lift> = [
    car_from_afar(20, 70, number: 0),
    car_from_afar(20, 60, number: 0),
    car_from_afar(32, wait, number: 1),
  ]

  // Worker 0 walks 1.2 desks a second, and twelve columns are 48 desks.
  rider = rider_at(lifts[0], 0, 0, 5)
  expect lifts.map(lift => rider.walk_to(lift.bank)) == [0, 0, 40]
  expect lifts.map(lift => lift.quote(rider.trip).wait) == [70, 60, wait]
  expect lifts.min_by(lift => lift.quote(rider.trip).delay)?.column == 32
  expect best_offer(lifts, rider)?.lift == winner
}

test "a rider sets out for the bank with the least walk and delay, or in a tie the earlier letter" {
  (delay_at_b, winner) = each((49, "Local B"), (50, "Local A"))

  // The ride itself takes 14 s. Local A has a worse car too, which doesn't count against it.
  (a, b) = (car_from_afar(0, 100 - 14, number: 0), car_from_afar(21, delay_at_b - 14, number: 1))
  lifts = each([car_from_afar(0, 95, number: 0), a, b], [b, a, car_from_afar(0, 95, number: 0)])
  rider = Rider { worker: 0, spot: 12, trip: Trip { from: 0, to: 8 } }
  expect (rider.walk_to(a.bank), a.quote(rider.trip).delay) == (10, 100)
  expect (rider.walk_to(b.bank), b.quote(rider.trip).delay) == (60, delay_at_b)
  expect best_bank(lifts, rider)
    == lifts.first_where(lift => lift.bank.name() == winner)?.bank.number
}
