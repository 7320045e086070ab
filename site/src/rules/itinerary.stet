// The stops that a car has promised to make, and what it would cost to add a trip to them.
//
// A car sweeps up, then down, then up again. Unrolling those sweeps gives one long line, along
// which the car only ever goes forward, and each place on that line is a *mark*. So a list of stops
// that's sorted by mark is a whole plan, however many sweeps ahead it reaches.
import ./car { Kind }
import ./tower { Floor, Trip, levels, top_floor }

pub type Mark = Size

// The length of a sweep up and a sweep back down.
const round_trip = 2 * levels

pub data Stop { mark: Mark, boarding: Size = 0, leaving: Size = 0 }

// `reached` is the mark that the car is at, or is already bound for.
pub type Itinerary { pub readonly reached: Mark, pub readonly stops: List<Stop> = [] }

// Where a trip would fit, how long its rider would wait, and the seconds that it would add to
// everyone's journeys, including the rider's own.
pub data Quote { pickup: Mark, drop_off: Mark, wait: Int, delay: Int }

pub fn Itinerary.new(floor: Floor) -> Itinerary { Itinerary { reached: floor } }

pub fn floor_at(mark: Mark) -> Floor {
  along = mark % round_trip
  if along < levels { along } else { round_trip - 1 - along }
}

// Follows a car through a list of stops, and adds up the times at which its riders arrive.
pub type Timer { kind: Kind, floor: Floor, doors_open_at: Int, crowd: Int = 0, total: Int = 0 }

// Starts from a car whose doors will be open at `floor` in so many seconds.
pub fn Timer.new(kind: Kind, floor: Floor, seconds: Int) -> Timer {
  Timer { kind, floor, doors_open_at: seconds }
}

fn Timer.visit(edit self, stop: Stop) {
  floor = floor_at(stop.mark)
  if floor != @floor {
    @doors_open_at += @crowd.ceil_div(@kind.people_per_second)
      + 2 * @kind.door_seconds
      + car.flight_seconds(@kind, @floor, floor)
    (@floor, @crowd) = (floor, 0)
  }

  @crowd += stop.boarding + stop.leaving
  @total += stop.leaving * @doors_open_at
}

// Quotes for a trip on the first sweep that has room for it, in a car that now holds `load` people.
// Someone who shares both stops with others delays them very little, which is why riders with the
// same destination end up together.
pub fn Itinerary.quote(self, trip: Trip, load: Size, start: Timer) -> Quote {
  pickup = @first_pickup_with_room(trip, load, start.kind.capacity)
  drop_off = pickup + (trip.to - trip.from).abs()
  boards_at = @place_of(pickup)
  leaves_at = @place_of(drop_off)

  var without = start
  for stop in @stops[..boards_at] { without.visit(stop) }
  var with_trip = copy without
  for stop in @stops[boards_at..] { without.visit(stop) }

  with_trip.visit(Stop { mark: pickup, boarding: 1 })
  wait = with_trip.doors_open_at
  for stop in @stops[boards_at..leaves_at] { with_trip.visit(stop) }
  with_trip.visit(Stop { mark: drop_off, leaving: 1 })
  for stop in @stops[leaves_at..] { with_trip.visit(stop) }

  Quote { pickup, drop_off, wait, delay: with_trip.total - without.total }
}

fn Itinerary.first_pickup_with_room(self, trip: Trip, load: Size, capacity: Int) -> Mark {
  along = if trip.from < trip.to { trip.from } else { round_trip - 1 - trip.from }
  length = (trip.to - trip.from).abs()
  var pickup = @reached + (along - @reached).floor_mod(round_trip)

  // The load is the same all the way from one stop to the next.
  var since = @reached, aboard: Int = load
  for stop in @stops {
    if aboard >= capacity and max(since, pickup) < min(stop.mark, pickup + length) {
      pickup += round_trip
    }

    (since, aboard) = (stop.mark, aboard + stop.boarding - stop.leaving)
  }

  pickup
}

fn Itinerary.place_of(self, mark: Mark) -> Size { @stops.partition_point(stop => stop.mark < mark) }

pub fn Itinerary.book(edit self, quote: Quote) {
  boards_at = @ensure_stop(quote.pickup)
  @stops[boards_at].boarding += 1
  leaves_at = @ensure_stop(quote.drop_off)
  @stops[leaves_at].leaving += 1
}

fn Itinerary.ensure_stop(edit self, mark: Mark) -> Size {
  place = @place_of(mark)
  if @stops.get(place)?.mark != mark { @stops.insert(place, Stop { mark }) }
  place
}

// Commits the car to its next stop, so that nothing can be booked ahead of it.
pub fn Itinerary.commit(edit self) -> Floor? {
  @reached = try @stops.first()?.mark
  floor_at(@reached)
}

// Crosses off one person at the next stop, where people leave before others board.
pub fn Itinerary.cross_off(edit self) {
  if @stops.is_empty() { return }
  edit stop = @stops[0]
  @reached = stop.mark
  if stop.leaving > 0 { stop.leaving -= 1 } else { stop.boarding -= 1 }
  if stop.leaving + stop.boarding == 0 { _ = @stops.remove(0) }
}
