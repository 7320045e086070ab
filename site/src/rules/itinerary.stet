// The stops that a car has promised to make, and what it would cost to add a trip to them.
//
// A car sweeps up, then down, then up again. Unrolling those sweeps gives one long line, along
// which the car only ever goes forward, and each place on that line is a *mark*. So a list of stops
// that's sorted by mark is a whole plan, however many sweeps ahead it reaches.
import ./car { Kind }
import ./tower { Floor, Trip, levels, top_floor }

part proofs/itinerary
part proofs/waits

pub type Mark = Size

// The length of a sweep up and a sweep back down.
const round_trip = 2 * levels

pub data Stop { mark: Mark, boarding: Size = 0, leaving: Size = 0 }

// `reached` is the mark that the car is at, or is already bound for.
pub type Itinerary { pub readonly reached: Mark, pub readonly stops: List<Stop> = [] }
  claim every later in 0..@stops.size {
    every earlier in 0..later { @stops[earlier].mark < @stops[later].mark }
  }
  claim every stop in @stops { stop.mark >= @reached and stop.boarding + stop.leaving > 0 }
  // The car is empty whenever it turns round.
  claim every mark: Int {
    if mark >= @reached and sweep_of(mark + 1) != sweep_of(mark) { @load_after(mark) == 0 }
  }

// Where a trip would fit, how long its rider would wait, and the seconds that it would add to
// everyone's journeys, including the rider's own.
pub data Quote { pickup: Mark, drop_off: Mark, wait: Int, delay: Int }

pub fn Itinerary.new(floor: Floor) -> Itinerary { Itinerary { reached: floor } }

pub fn floor_at(mark: Mark) -> Floor {
  along = mark % round_trip
  if along < levels { along } else { round_trip - 1 - along }
}

// ## What the plan means

// The even sweeps go up, and the odd ones go down.
pub spec fn sweep_of(mark: Int) -> Int { mark / levels }

// Where one sweep passes a floor.
pub spec fn mark_of(sweep: Int, floor: Floor) -> Int {
  sweep * levels + (if sweep % 2 == 0 { floor } else { top_floor - floor })
}

// Whether a car that's at this mark is at the trip's first floor, and is going the trip's way.
pub spec fn starts(pickup: Int, trip: Trip) -> Bool {
  pickup == mark_of(sweep_of(pickup), trip.from) and pickup < end_of(pickup, trip)
}

pub spec fn end_of(pickup: Int, trip: Trip) -> Int { mark_of(sweep_of(pickup), trip.to) }

pub spec fn Itinerary.boarding_at(self, mark: Int) -> Int {
  @stops.sum(stop => if stop.mark == mark { stop.boarding } else { 0 })
}

pub spec fn Itinerary.leaving_at(self, mark: Int) -> Int {
  @stops.sum(stop => if stop.mark == mark { stop.leaving } else { 0 })
}

// How many will be aboard as the car leaves a mark: those who get out later, less those who get in.
pub spec fn Itinerary.load_after(self, mark: Int) -> Int {
  @stops.sum(stop => if stop.mark > mark { stop.leaving - stop.boarding } else { 0 })
}

pub spec fn Itinerary.load(self) -> Int { @stops.sum(stop => stop.leaving - stop.boarding) }

pub spec fn Itinerary.has_room(self, pickup: Int, trip: Trip, capacity: Int) -> Bool {
  every mark in pickup..end_of(pickup, trip) { @load_after(mark) < capacity }
}

// Whether this is the first chance to make the trip in a car that isn't full on the way.
pub spec fn Itinerary.is_first_chance(self, pickup: Int, trip: Trip, capacity: Int) -> Bool {
  pickup >= @reached
    and starts(pickup, trip)
    and @has_room(pickup, trip, capacity)
    and every earlier in @reached..pickup {
      not (starts(earlier, trip) and @has_room(earlier, trip, capacity))
    }
}

// A car's doors opened at `floor` at `opened_at`, and `crowd` people have to pass through them.
// `arrivals` is the sum of the times at which its riders have arrived so far.
pub spec data Progress { floor: Floor, opened_at: Int, crowd: Int = 0, arrivals: Int = 0 }

// The plain meaning of a plan's times, which Timer is proved to follow. Between two floors, the
// crowd passes, the doors shut, the car flies and the doors open again.
pub spec fn after(kind: Kind, start: Progress, stops: [Stop]) -> Progress {
  claim if start.crowd >= 0 { result.crowd >= 0 and result.opened_at >= start.opened_at }

  stop = stops.last() else return start
  before = after(kind, start, stops[..stops.size - 1])
  floor = floor_at(stop.mark)
  passing = (before.crowd + kind.people_per_second - 1).floor_div(kind.people_per_second)
  flight = car.seconds_to_cover(kind, 0, (floor - before.floor).abs() * car.floor_height)
  is_same_floor = floor == before.floor
  opened_at = before.opened_at
    + (if is_same_floor { 0 } else { passing + kind.door_seconds + flight + kind.door_seconds })
  Progress {
    floor,
    opened_at,
    crowd: (if is_same_floor { before.crowd } else { 0 }) + stop.boarding + stop.leaving,
    arrivals: before.arrivals + stop.leaving * opened_at,
  }
}

pub spec fn takes_as_long(one: [Stop], other: [Stop]) -> Bool {
  every kind: Kind {
    every start: Progress { after(kind, start, one) == after(kind, start, other) }
  }
}

// The stops before a quote's pickup, and then the pickup.
pub spec fn Itinerary.up_to_pickup(self, quote: Quote) -> [Stop] {
  @stops[..place_of(@stops, quote.pickup)] + [Stop { mark: quote.pickup, boarding: 1 }]
}

// All of the stops, with a quote's two among them.
pub spec fn Itinerary.with_trip(self, quote: Quote) -> [Stop] {
  boards_at = place_of(@stops, quote.pickup)
  leaves_at = max(boards_at, place_of(@stops, quote.drop_off))
  @up_to_pickup(quote)
    + @stops[boards_at..leaves_at]
    + [Stop { mark: quote.drop_off, leaving: 1 }]
    + @stops[leaves_at..]
}

// Whether the wait is the time until the doors open at the pickup, and the delay is the growth in
// the sum of everyone's times of arrival.
pub spec fn Itinerary.is_timed_right(self, quote: Quote, kind: Kind, start: Progress) -> Bool {
  quote.wait == after(kind, start, @up_to_pickup(quote)).opened_at
    and quote.delay
      == after(kind, start, @with_trip(quote)).arrivals - after(kind, start, @stops).arrivals
}

// The seconds from when a car's doors open at a floor, with a crowd to pass through them, until
// they open at a mark. It follows the same plan as `after`, but from the front, as the car does.
pub spec fn wait_for(kind: Kind, floor: Floor, crowd: Int, stops: [Stop], mark: Mark) -> Int {
  claim if crowd >= 0 { result >= 0 }

  if stops.is_empty() or stops[0].mark >= mark { return hop(kind, floor, crowd, floor_at(mark)) }
  next = floor_at(stops[0].mark)
  still_to_pass = (if next == floor { crowd } else { 0 }) + stops[0].boarding + stops[0].leaving
  hop(kind, floor, crowd, next) + wait_for(kind, next, still_to_pass, stops[1..], mark)
}

pub spec fn hop(kind: Kind, from: Floor, crowd: Int, to: Floor) -> Int {
  passing = (crowd + kind.people_per_second - 1).floor_div(kind.people_per_second)
  if from == to {
    0
  } else {
    passing + 2 * kind.door_seconds + car.flight_seconds(kind, from, to)
  }
}

// Whether the car would get nowhere sooner by the new stops than by the former ones.
pub spec fn is_no_quicker(stops: [Stop], former: [Stop]) -> Bool {
  every kind: Kind {
    every floor: Floor {
      every mark: Mark {
        wait_for(kind, floor, 0, stops, mark) >= wait_for(kind, floor, 0, former, mark)
      }
    }
  }
}

// ## Quoting

// Follows a car through a list of stops, and adds up the times at which its riders arrive.
pub type Timer { kind: Kind, floor: Floor, doors_open_at: Int, crowd: Int = 0, total: Int = 0 }

// Starts from a car whose doors will be open at `floor` in so many seconds.
pub fn Timer.new(kind: Kind, floor: Floor, seconds: Int) -> Timer {
  Timer { kind, floor, doors_open_at: seconds }
}

pub spec fn Timer.progress(self) -> Progress {
  Progress { floor: @floor, opened_at: @doors_open_at, crowd: @crowd, arrivals: @total }
}

// It's inline since this is the hottest loop, and a call slows a day by about 5% in JavaScript.
inline fn Timer.visit_all(edit self, stops: [Stop]) {
  claim @kind == old @kind and @progress() == after(@kind, old @progress(), stops)

  for stop in stops { @visit(stop) }
}

fn Timer.visit(edit self, stop: Stop) {
  claim @kind == old @kind and @progress() == after(@kind, old @progress(), [stop])

  floor = floor_at(stop.mark)
  if floor != @floor {
    @doors_open_at += @crowd.ceil_div(@kind.people_per_second)
      + 2 * @kind.door_seconds
      + car.flight_seconds(@kind, @floor, floor)
    (@floor, @crowd) = (floor, 0)
  }

  @crowd += stop.boarding + stop.leaving
  @total += stop.leaving * @doors_open_at
}

// Quotes for a trip on the first sweep that has room for it, in a car that now holds `load` people.
// Someone who shares both stops with others delays them very little, which is why riders with the
// same destination end up together.
pub fn Itinerary.quote(self, trip: Trip, load: Size, start: Timer) -> Quote {
  claim if load == @load() { @is_first_chance(result.pickup, trip, start.kind.capacity) }
  claim result.pickup >= @reached and starts(result.pickup, trip)
  claim result.drop_off == end_of(result.pickup, trip)
  claim floor_at(result.pickup) == trip.from and floor_at(result.drop_off) == trip.to
  claim @is_timed_right(result, start.kind, start.progress())

  pickup = @first_pickup_with_room(trip, load, start.kind.capacity)
  drop_off = pickup + (trip.to - trip.from).abs()
  boards_at = place_of(@stops, pickup)
  leaves_at = place_of(@stops, drop_off)

  var without = start
  without.visit_all(@stops[..boards_at])
  var with_trip = copy without
  without.visit_all(@stops[boards_at..])

  with_trip.visit(Stop { mark: pickup, boarding: 1 })
  wait = with_trip.doors_open_at
  with_trip.visit_all(@stops[boards_at..leaves_at])
  with_trip.visit(Stop { mark: drop_off, leaving: 1 })
  with_trip.visit_all(@stops[leaves_at..])

  Quote { pickup, drop_off, wait, delay: with_trip.total - without.total }
}

fn Itinerary.first_pickup_with_room(self, trip: Trip, load: Size, capacity: Int) -> Mark {
  proved require capacity > 0
  claim starts(result, trip) and result >= @reached
  claim if load == @load() { @is_first_chance(result, trip, capacity) }

  along = if trip.from < trip.to { trip.from } else { round_trip - 1 - trip.from }
  length = (trip.to - trip.from).abs()
  var pickup = @reached + (along - @reached).floor_mod(round_trip)

  // The load is the same all the way from one stop to the next.
  var since = @reached, aboard: Int = load
  for done, stop in @stops {
    invariant since == (if done == 0 { @reached } else { @stops[done - 1].mark })
    invariant pickup >= @reached and pickup % round_trip == along
    invariant aboard == load - @stops[..done].sum(past => past.leaving - past.boarding)
    invariant if load == @load() {
      every mark in pickup..min(since, pickup + length) { @load_after(mark) < capacity }
    }

    invariant if load == @load() {
      every earlier in @reached..pickup {
        not (starts(earlier, trip) and @has_room(earlier, trip, capacity))
      }
    }

    prove if load == @load() {
      every mark in since..stop.mark { @load_after(mark) == aboard }
    }

    if aboard >= capacity and max(since, pickup) < min(stop.mark, pickup + length) {
      // The car empties before it turns, so one more round trip is enough to get clear of this.
      spec turn = sweep_of(since) * levels + top_floor
      prove @load_after(turn) == 0
      prove if load == @load() { stop.mark <= turn }
      prove if load == @load() { @load_after(max(since, pickup)) >= capacity }
      prove if load == @load() { not @has_room(pickup, trip, capacity) }
      prove every other in pickup + 1..pickup + round_trip { not starts(other, trip) }
      pickup += round_trip
    }

    (since, aboard) = (stop.mark, aboard + stop.boarding - stop.leaving)
  }

  pickup
}

fn place_of(stops: [Stop], mark: Mark) -> Size { stops.partition_point(stop => stop.mark < mark) }

// ## Keeping to the plan

pub fn Itinerary.book(edit self, quote: Quote) {
  proved require @reached <= quote.pickup < quote.drop_off
  proved require sweep_of(quote.pickup) == sweep_of(quote.drop_off)
  claim @reached == old @reached and @load() == old @load()
  claim every mark: Int {
    @boarding_at(mark) == old @boarding_at(mark) + Int(mark == quote.pickup)
      and @leaving_at(mark) == old @leaving_at(mark) + Int(mark == quote.drop_off)
      and @load_after(mark) == old @load_after(mark) + Int(quote.pickup <= mark < quote.drop_off)
  }

  claim every stop in @stops {
    stop.mark == quote.pickup
      or stop.mark == quote.drop_off
      or (old @stops).any(other => other.mark == stop.mark)
  }

  claim takes_as_long(@stops, old @with_trip(quote))

  // A later call never brings anyone's car sooner.
  claim is_no_quicker(@stops, old @stops)

  leaving = Stop { mark: quote.drop_off, leaving: 1 }
  boarding = Stop { mark: quote.pickup, boarding: 1 }
  spec first = @stops
  spec boards_at = place_of(first, quote.pickup)
  spec leaves_at = place_of(first, quote.drop_off)
  prove boards_at <= leaves_at
  add_stop(edit @stops, leaving)
  spec second = @stops
  prove place_of(second, quote.pickup) == boards_at
  add_stop(edit @stops, boarding)
  proof adding_both(first, second, @stops, boarding, leaving, boards_at, leaves_at)
}

// Adds to the stop that's at the same mark, if there is one.
fn add_stop(edit stops: List<Stop>, added: Stop) {
  proved require every later in 0..stops.size {
    every earlier in 0..later { stops[earlier].mark < stops[later].mark }
  }

  claim is_added(old stops, stops, added, place_of(old stops, added.mark))
  claim is_no_quicker(stops, old stops)

  place = place_of(stops, added.mark)
  if stops.get(place)?.mark != added.mark {
    stops.insert(place, added)
    proof stopping_more(old stops, stops, place)
    return
  }

  stops[place].boarding += added.boarding
  stops[place].leaving += added.leaving
  proof stopping_more(old stops, stops, place)
  proof merging(added, (old stops)[place], stops[place], stops[place + 1..])
  prove stops[place..] == [stops[place]] + stops[place + 1..]
  prove (old stops)[place..] == [(old stops)[place]] + stops[place + 1..]
}

// Takes back a booking. The car no longer stops where nobody else gets in or out.
pub fn Itinerary.cancel(edit self, pickup: Mark, drop_off: Mark) {
  proved require pickup < drop_off and sweep_of(pickup) == sweep_of(drop_off)
  proved require @boarding_at(pickup) > 0 and @leaving_at(drop_off) > 0
  claim @reached == old @reached and @load() == old @load()
  claim every mark: Int {
    @boarding_at(mark) == old @boarding_at(mark) - Int(mark == pickup)
      and @leaving_at(mark) == old @leaving_at(mark) - Int(mark == drop_off)
      and @load_after(mark) == old @load_after(mark) - Int(pickup <= mark < drop_off)
  }

  claim every stop in @stops { (old @stops).any(other => other.mark == stop.mark) }

  (boards_at, leaves_at) = (place_of(@stops, pickup), place_of(@stops, drop_off))
  prove boards_at < @stops.size
    and @stops[boards_at].mark == pickup
    and @stops[boards_at].boarding > 0
  prove leaves_at < @stops.size
    and @stops[leaves_at].mark == drop_off
    and @stops[leaves_at].leaving > 0
  @stops[boards_at].boarding -= 1
  @stops[leaves_at].leaving -= 1
  @stops.retain(stop => stop.boarding + stop.leaving > 0)
}

// Commits the car to its next stop, so that nothing can be booked ahead of it.
pub fn Itinerary.commit(edit self) -> Floor? {
  claim @stops == old @stops and @reached == (@stops.first()?.mark else old @reached)
  claim result == @stops.first().map(stop => floor_at(stop.mark))

  @reached = try @stops.first()?.mark
  floor_at(@reached)
}

pub spec fn Itinerary.is_one_fewer(self, before: Itinerary, at: Mark, has_left: Bool) -> Bool {
  @reached == at
    and @load() == before.load() + (if has_left { -1 } else { 1 })
    and every mark: Int {
      @boarding_at(mark) == before.boarding_at(mark) - Int(mark == at and not has_left)
        and @leaving_at(mark) == before.leaving_at(mark) - Int(mark == at and has_left)
        and (mark < at or @load_after(mark) == before.load_after(mark))
    }
}

// Crosses off one person at the next stop, where people leave before others board.
pub fn Itinerary.cross_off(edit self) {
  claim never panics
  claim every stop in @stops { (old @stops).any(other => other.mark == stop.mark) }
  claim match (old @stops).first() {
    some(next) => @is_one_fewer(old self, next.mark, next.leaving > 0)
    none => identical(self, old self)
  }

  // The one who has passed is still counted in the crowd, so the later stops come no sooner.
  claim if (old @stops).first() is some(next) {
    every kind: Kind {
      every passed: Size {
        every mark: Mark {
          spec here = floor_at(next.mark)
          mark < next.mark
            or wait_for(kind, here, passed + 1, @stops, mark)
              >= wait_for(kind, here, passed, old @stops, mark)
        }
      }
    }
  }

  if @stops.is_empty() { return }
  edit stop = @stops[0]
  @reached = stop.mark
  if stop.leaving > 0 { stop.leaving -= 1 } else { stop.boarding -= 1 }
  if stop.leaving + stop.boarding == 0 { _ = @stops.remove(0) }
}
