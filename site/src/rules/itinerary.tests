const idle_at_street = Timer.new(:local, 0, 0)

fn book_all(trips: [Trip]) -> Itinerary {
  var itinerary = Itinerary.new(0)
  for trip in trips { itinerary.book(itinerary.quote(trip, 0, idle_at_street)) }
  itinerary
}

// The slow model: each stop's time is worked out afresh, from all of the stops before it.
fn total_journey_time(stops: [Stop]) -> Int {
  var total = 0
  for place, stop in stops { total += stop.leaving * arrival_time(stops[..=place]) }
  total
}

fn arrival_time(stops: [Stop]) -> Int {
  var seconds = 0, here: Floor = 0, people = 0
  for stop in stops {
    there = floor_at(stop.mark)
    if there != here {
      seconds += (people + 1) / 2 + 4 + car.flight_seconds(:local, here, there)
      people = 0
    }

    here = there
    people += stop.boarding + stop.leaving
  }

  seconds
}

// A few floors make for shared stops, and parties make for full cars.
type LowFloor = Int where 0 <= it <= 6
type PartySize = Int where 1 <= it <= 15
data Party { from: LowFloor, to: LowFloor, size: PartySize }

fn trips_of(parties: [Party]) -> List<Trip> {
  parties
    .filter(party => party.from != party.to)
    .flat_map(party => List.filled(party.size, Trip { from: party.from, to: party.to }))
}

test "a quote's delay is the growth in everyone's journey times" (parties: List<Party>) {
  var itinerary = Itinerary.new(0)
  for trip in trips_of(parties) {
    before = total_journey_time(itinerary.stops)
    quote = itinerary.quote(trip, 0, idle_at_street)
    itinerary.book(quote)
    expect quote.delay == total_journey_time(itinerary.stops) - before
    expect quote.wait == arrival_time(itinerary.stops.filter(stop => stop.mark <= quote.pickup))
    expect floor_at(quote.pickup) == trip.from and floor_at(quote.drop_off) == trip.to
  }
}

test "a car is never overbooked" (parties: List<Party>) {
  var aboard = 0
  for stop in book_all(trips_of(parties)).stops {
    aboard += stop.boarding - stop.leaving
    expect 0 <= aboard <= 20
  }

  expect aboard == 0
}

test "a full car is booked for its next sweep, unless it has emptied on the way" {
  full = book_all(List.filled(20, Trip { from: 0, to: 10 }))
  expect full.quote(Trip { from: 9, to: 12 }, 0, idle_at_street).pickup == round_trip + 9
  expect full.quote(Trip { from: 10, to: 12 }, 0, idle_at_street).pickup == 10
}

test "a floor that the car has passed has to wait for the next sweep" {
  var itinerary = book_all([Trip { from: 8, to: 10 }])
  expect itinerary.quote(Trip { from: 3, to: 9 }, 0, idle_at_street).pickup == 3
  expect itinerary.commit() == 8
  expect itinerary.quote(Trip { from: 3, to: 9 }, 0, idle_at_street).pickup == round_trip + 3
}

test "sharing a stop costs less than adding one" {
  itinerary = book_all(List.filled(5, Trip { from: 0, to: 20 }))
  shared = itinerary.quote(Trip { from: 0, to: 20 }, 0, idle_at_street)
  nearer = itinerary.quote(Trip { from: 0, to: 19 }, 0, idle_at_street)
  expect shared.delay < nearer.delay
}
