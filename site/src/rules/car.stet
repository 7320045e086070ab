// An elevator car. Other modules can only move it, fill it and empty it through these methods, so
// its rules hold whatever the dispatcher asks of it.
import json { Json }
import ./tower { Floor, WorkerId }

// Heights are in decimeters, and times are in seconds.
pub const floor_height = 40

// An express is big and fast, but its heavy doors make every stop costly.
pub table Kind | title: Str | capacity: Int | top_speed: Int | door_seconds: Int
    | people_per_second: Int {
  local   | "Local"   | 20 | 80  | 2 | 2
  express | "Express" | 48 | 180 | 6 | 4
}

pub Kind is Json

const acceleration = 14

pub data Passenger { worker: WorkerId, to: Floor }

// `floor` is where the car is standing, or where it will stop next.
pub type Car {
  pub readonly kind: Kind,
  pub readonly floor: Floor,
  pub readonly height: Int,
  pub readonly speed: Size = 0,
  pub readonly aboard: List<Passenger> = [],
}
  claim @aboard.size <= @kind.capacity
  claim 0 <= @height <= tower.top_floor * floor_height
  // The next stop is on everyone's way.
  claim every rider in @aboard {
    is_between(@height, @floor * floor_height, rider.to * floor_height)
  }
  // No two passengers want to go opposite ways, which would leave the car unable to move.
  claim every one in @aboard {
    every other in @aboard { not (one.to < @floor < other.to) }
  }

pub spec fn is_between(start: Int, middle: Int, end: Int) -> Bool {
  start <= middle <= end or start >= middle >= end
}

pub spec fn is_parting(here: Floor, one: Floor, other: Floor) -> Bool {
  one < here < other or other < here < one
}

pub fn Car.new(kind: Kind, floor: Floor) -> Car {
  Car { kind, floor, height: floor * floor_height }
}

pub fn Car.is_standing(self) -> Bool { @height == @floor * floor_height }

// Lets someone in, unless the car is under way, is full or is going the other way.
pub fn Car.admit(edit self, passenger: Passenger) -> Bool {
  claim identical(self, Car { ..old self, aboard: @aboard })
  claim @aboard == (if result { old @aboard + [passenger] } else { old @aboard })
  claim result
    == (@is_standing()
      and old @aboard.size < @kind.capacity
      and every other in old @aboard { not is_parting(@floor, other.to, passenger.to) })

  (here, to) = (@floor, passenger.to)
  is_against_others = @aboard.any(other => other.to < here < to or to < here < other.to)
  if not @is_standing() or @aboard.size >= @kind.capacity or is_against_others { return false }
  @aboard.push(passenger)
  true
}

// Lets out one passenger who has reached their floor, if there is one.
pub fn Car.let_off(edit self) -> Passenger? {
  claim identical(self, Car { ..old self, aboard: @aboard })
  claim match result {
    some(rider) =>
      rider.to * floor_height == @height and is_permutation(old @aboard, @aboard + [rider])
    none => @aboard == old @aboard and @aboard.all(rider => rider.to * floor_height != @height)
  }

  if not @is_standing() { return none }
  here = @floor
  place = try @aboard.find_where(rider => rider.to == here)
  @aboard.remove(place)
}

// Sets off for a floor, or for as much of the way there as suits everyone aboard.
pub fn Car.head_for(edit self, wish: Floor) {
  claim @kind == old @kind and @height == old @height and @aboard == old @aboard
  claim is_between(old @floor, @floor, wish)
  claim if old @is_standing() { @speed == 0 } else { identical(self, old self) }
  claim if old @is_standing() and @aboard.all(rider => is_between(old @floor, wish, rider.to)) {
    @floor == wish
  }

  if not @is_standing() { return }
  var stop = wish
  for rider in @aboard {
    stop = stop.clamp(min(@floor, rider.to), max(@floor, rider.to))
  }

  (@floor, @speed) = (stop, 0)
}

// Travels for one second.
pub fn Car.move(edit self) {
  claim @aboard == old @aboard and @floor == old @floor

  // Nobody is ever carried away from their floor, or past it.
  claim every rider in @aboard { is_between(old @height, @height, rider.to * floor_height) }

  // The car doesn't keep that rule by stalling.
  claim is_between(old @height, @height, @floor * floor_height)
  claim old @is_standing() or @height != old @height
  claim @kind == old @kind and @seconds_to_go() == max(old @seconds_to_go() - 1, 0)

  gap = @floor * floor_height - @height
  @speed = next_speed(@kind, @speed, gap.abs())
  @height += if gap > 0 { @speed } else { -@speed }
}

// The fastest that a car can go in the next second, and still brake gently in what's left.
fn next_speed(kind: Kind, speed: Size, distance: Size) -> Size {
  claim min(distance, 1) <= result <= distance
  claim never panics
  claim terminates

  var next = min(speed + acceleration, kind.top_speed)
  while next > acceleration and next * (next + acceleration) > 2 * acceleration * distance {
    next -= 1
  }

  min(next, distance)
}

// How many more moves it will take to reach its next stop.
pub spec fn Car.seconds_to_go(self) -> Int {
  seconds_to_cover(@kind, @speed, (@floor * floor_height - @height).abs())
}

pub spec fn seconds_to_cover(kind: Kind, speed: Size, distance: Size) -> Int {
  decreases distance
  claim min(distance, 1) <= result <= distance

  if distance == 0 { return 0 }
  next = next_speed(kind, speed, distance)
  1 + seconds_to_cover(kind, next, distance - next)
}

// How long a car takes to travel between two floors, from rest to rest.
pub fn flight_seconds(kind: Kind, from: Floor, to: Floor) -> Int {
  claim result == seconds_to_cover(kind, 0, (to - from).abs() * floor_height)

  timetable.seconds[Int(kind)][(to - from).abs()]
}

// The time of each flight, by the kind of car and the number of floors.
type Timetable { seconds: List<List<Int>> }
  claim @seconds.size == Kind.all.size and @seconds.all(row => row.size == tower.levels)
  claim every kind: Kind {
    every floors: Floor {
      @seconds[Int(kind)][floors] == seconds_to_cover(kind, 0, floors * floor_height)
    }
  }

fn Timetable.new() -> Timetable {
  Timetable {
    seconds: Kind.all.map(
      kind => List.filled_by(tower.levels, floors => time_flight(kind, floors))
    ),
  }
}

const timetable = Timetable()

// A longer flight is never quicker, and nor is one that's made in two parts.
fn Timetable.has_no_shortcuts(self) -> Bool {
  floors = List.filled_by(tower.levels, count => count)
  @seconds.all(
    row => floors.all(
      whole => floors[..whole + 1].all(
        part => row[part] <= row[whole] <= row[part] + row[whole - part]
      )
    )
  )
}

const is_without_shortcuts = timetable.has_no_shortcuts()

pub proof fn no_shortcut(kind: Kind, from: Floor, via: Floor, to: Floor) {
  claim flight_seconds(kind, from, to)
    <= flight_seconds(kind, from, via) + flight_seconds(kind, via, to)

  prove is_without_shortcuts
}

fn time_flight(kind: Kind, floors: Floor) -> Int {
  claim result == seconds_to_cover(kind, 0, floors * floor_height)

  var car = Car.new(kind, tower.street), seconds = 0
  car.head_for(floors)
  while not car.is_standing() {
    invariant seconds + car.seconds_to_go() == seconds_to_cover(kind, 0, floors * floor_height)

    car.move()
    seconds += 1
  }

  seconds
}
