import ./bank { Footprint }
import ./car { Car, Kind }
import ./samples { with_banks }
import ./tower { Trip }
import ./worker { call_point }

const pair = Footprint { left: 30, right: 31, bottom: 0, top: 20 }
const going_up = Trip { from: 0, to: 20 }

fn at_pair(id: WorkerId, trip: Trip) -> Rider {
  Rider { worker: id, spot: call_point(id, pair), trip }
}

// Only workers 0 and 1 are due, and the rest are out of the way until the afternoon.
fn quiet_roll() -> Roll {
  var roll = Roll.new(0)
  for worker in reverse 2..tower.worker_count { roll.reschedule(worker, 0, 50_000) }
  roll.rebuild(with_banks([pair]).banks)
  roll
}

test "a rider is off the agenda until the car lets them out" {
  var roll = quiet_roll()
  roll.reschedule(0, 0, 50_000)
  expect roll.hail(at_pair(1, going_up), 60) is not none

  var passages = List<Passage>()
  while roll.next_due() is none { passages.extend(roll.tick().map(event => event.passage)) }
  expect passages == [:boarded(1), :released(1)]
  expect roll.next_due() == 1 and roll.now == 2 + 4 + car.flight_seconds(:local, 0, 20)
}

test "the census follows a rider from the queue, through the car, and out of its doors" {
  var roll = quiet_roll(), seen = List<Activity>()
  roll.occupy(0, :at_desk, 50_000)
  _ = roll.hail(at_pair(1, Trip { from: 9, to: 2 }), 60)
  while seen.last() != :walking {
    activity = roll.census.activities[1]
    if seen.last() != activity { seen.push(activity) }
    _ = roll.tick()
  }

  expect seen == [:waiting, :riding, :walking]
  expect (roll.census.entered, roll.census.count(:at_desk), roll.census.count(:walking))
    == (2, 1, 1)
}

// The dispatcher's tests run their lifts by hand, and this has the roll run them.
test "a crowd's quotes add up to the times at which the doors really open for them" {
  var roll = Roll.new(0), quoted = 0
  for worker in reverse 150..tower.worker_count { roll.reschedule(worker, 0, 50_000) }
  roll.rebuild(with_banks([pair], kind: each(Kind.local, Kind.express)).banks)
  while roll.next_due() is some(worker) {
    trip = if worker % 3 == 0 { Trip { from: 20, to: 0 } } else { going_up }
    quoted += roll.hail(at_pair(worker, trip), 1000)?.quote.delay else panic("turned away")
  }

  var opened_at = [0, 0], real = 0
  while roll.lifts.any(lift => not lift.is_empty()) {
    was_open = roll.lifts.map(lift => lift.is_open())
    for event in roll.tick() {
      :released(worker) = event.passage else continue
      real += opened_at[event.lift]
      roll.occupy(worker, :at_desk, 50_000)
    }

    for place in 0..2 {
      if not was_open[place] { opened_at[place] = roll.now }
    }
  }

  expect real == quoted and roll.census.count(:at_desk) == 150
}

test "someone who isn't due, or won't wait so long, gets no car" {
  var roll = quiet_roll()
  expect roll.hail(at_pair(2, going_up), 60) is none
  expect roll.hail(at_pair(1, Trip { from: 20, to: 0 }), 5) is none
  expect roll.next_due() == 1 and roll.lifts.all(lift => lift.is_empty())
}

test "a rider accepts a quote that's just within their patience" {
  var roll = quiet_roll()
  going_down = Trip { from: 20, to: 0 }
  wait = 4 + car.flight_seconds(:local, 0, 20)
  expect roll.hail(at_pair(1, going_down), wait - 1) is none
  expect roll.hail(at_pair(1, going_down), wait)?.quote.wait == wait
}

test "widening a bank keeps its queues, and demolishing it sets them free" {
  var roll = quiet_roll()
  _ = roll.hail(at_pair(0, going_up), 60)
  _ = roll.hail(at_pair(1, going_up), 60)
  roll.rebuild(with_banks([Footprint { ..pair, right: 32 }]).banks)
  expect roll.lifts.map(lift => lift.column) == [30, 31, 32]
  expect roll.next_due() is none

  roll.rebuild([])
  expect roll.lifts.is_empty() and roll.next_due() is not none
}

test "a demolished lift lasts just until it has delivered its passengers" {
  var roll = quiet_roll()
  roll.reschedule(0, 0, 50_000)
  _ = roll.hail(at_pair(1, going_up), 60)
  for _ in 0..5 { _ = roll.tick() }
  roll.rebuild([])
  expect roll.lifts.size == 1

  while roll.next_due() is none { _ = roll.tick() }
  expect roll.lifts[0].car.floor == 20
  _ = roll.tick()
  expect roll.lifts.is_empty()
}

test "a demolished car shares its column with a new one while it empties, and takes no calls" {
  var roll = quiet_roll()
  _ = roll.hail(at_pair(1, going_up), 60)
  roll.reschedule(0, 0, 5)
  for _ in 0..5 { _ = roll.tick() }

  // Drawing the same bank again doesn't bring the old car back.
  roll.rebuild([])
  roll.rebuild(with_banks([pair], kind: each(Kind.local, Kind.express)).banks)
  expect roll.lifts.map(lift => (lift.column, lift.is_retired))
    == [(30, true), (30, false), (31, false)]
  expect roll.hail(at_pair(0, Trip { from: 20, to: 0 }), 60) is not none
  expect roll.lifts[0].waiting.is_empty() and roll.lifts[0].carries(1) == 1

  while roll.next_due() is none { _ = roll.tick() }
  expect roll.next_due() == 1 and roll.lifts[0].car.floor == 20
  roll.occupy(1, :at_desk, 50_000)
  _ = roll.tick()
  expect roll.lifts.map(lift => lift.column) == [30, 31]
}

// ## Moving a top

const single = Footprint { ..pair, right: 30 }

test "a car is replaced if it's at the floor that's lost, is bound for it or has a rider for it" {
  (trip, seconds, top, is_replaced) = each(
    (going_up, 0, 19, false),
    (going_up, 1, 19, true),
    (Trip { from: 20, to: 0 }, 1, 19, true),
    (Trip { from: 0, to: 19 }, 8, 19, false),
    (going_up, 60, 19, true),
    (Trip { from: 0, to: 19 }, 60, 19, false),
    (going_up, 8, 21, false),
  )
  var roll = quiet_roll()
  roll.rebuild(with_banks([single]).banks)
  roll.occupy(0, :at_desk, 50_000)
  _ = roll.hail(Rider { worker: 1, spot: call_point(1, single), trip }, 60)
  for _ in 0..seconds {
    if roll.next_due() == 1 { roll.occupy(1, :at_desk, 50_000) }
    _ = roll.tick()
  }

  former = copy roll.lifts[0].car
  roll.rebuild(with_banks([Footprint { ..single, top }]).banks)
  expect roll.lifts.filter(lift => not lift.is_retired).map(lift => lift.car)
    == [if is_replaced { Car.new(:local, 0) } else { former }]
  expect roll.lifts.sum(lift => lift.carries(1)) == former.aboard.size
}

test "someone who is still walking to a car calls again just if it loses a booking" {
  top = each(19, 21)
  var roll = quiet_roll()
  roll.rebuild(with_banks([single]).banks)
  spot = call_point(1, single)
  _ = roll.hail(Rider { worker: 1, spot, trip: going_up }, 60)

  // Without its trip to 20, the car would be at floor 2 long before they could.
  walker = Rider { worker: 0, spot: spot + 25, trip: Trip { from: 2, to: 0 } }
  expect roll.hail(walker, 60) is not none and walker.walk_to(roll.lifts[0].bank) > 15
  roll.rebuild(with_banks([Footprint { ..single, top }]).banks)
  expect roll.census.activities[..2] == [if top == 19 { Activity.walking } else { :waiting }; 2]
}

test "a top can be raised into the shaft of a bank that goes in the same rebuild" {
  var roll = quiet_roll()
  roll.rebuild(with_banks([pair, Footprint { ..pair, bottom: 21, top: 30 }]).banks)
  _ = roll.hail(at_pair(1, going_up), 60)
  roll.rebuild(with_banks([Footprint { ..pair, top: 25 }]).banks)
  expect roll.lifts.map(lift => (lift.bank.footprint.top, lift.waiting.size)) == [(25, 1), (25, 0)]
}
