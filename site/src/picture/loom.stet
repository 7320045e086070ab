// Remembers every flight that the cars make, as a thread for the weave.
import shading { Rgb }
import ../rules/car
import ../rules/lift { Lift }
import ../rules/tower
import ./palette
import ./space

// The weave is a loop of this many seconds, which is about a day with its night left out.
pub const memory = 65_536

// The thread of a car that has stood for longer than this is broken.
const longest_rest = 120

// A car's rest at one height, and then its flight to another. `start` is when it moved off, by the
// loom's clock, going round the loop.
pub data Thread { start: F32, rest: F32, flight: F32, from_y: F32, to_y: F32, color: Rgb }

// The clock only runs while some car is busy, so the night leaves no gap. `forgotten` counts the
// threads that have been dropped from the front of the list. `starts` has each thread's time, and
// `landings` says when the latest flight in each shaft ends.
pub type Loom {
  pub readonly clock: Size = 0,
  pub readonly threads: List<Thread> = [],
  pub readonly forgotten: Size = 0,
  starts: List<Size> = [],
  landings: Map<Int, Int> = Map(),
  is_running: Bool = false,
}

pub fn Loom.new() -> Loom { Loom {} }

// The time on the loop, `fraction` of the way through the latest second.
pub fn Loom.now(self, fraction: F32) -> F32 {
  F32(@clock % memory) + (if @is_running { fraction } else { 1 })
}

// Call this after each second of traffic.
pub fn Loom.watch(edit self, lifts: [Lift]) {
  @is_running = lifts.any(lift => not lift.is_empty())
  if not @is_running { return }
  @clock += 1
  for lift in lifts {
    if lift.car.height != lift.last_height and @rest_of(lift) >= 0 { @spin(lift) }
  }

  if @clock % 1024 == 0 { @forget() }
}

fn shaft_of(lift: Lift) -> Int { lift.column * tower.levels + lift.bank.footprint.bottom }

// It's negative while the car is in flight.
fn Loom.rest_of(self, lift: Lift) -> Int { @clock - (@landings.get(shaft_of(lift)) else 0) }

fn Loom.spin(edit self, lift: Lift) {
  from = lift.last_height / car.floor_height
  flight = car.flight_seconds(lift.car.kind, from, lift.car.floor)
  @threads.push(Thread { ..@resting_thread(lift), flight: F32(flight), to_y: y_of(lift.car.floor) })
  @starts.push(@clock)
  @landings[shaft_of(lift)] = @clock + flight
}

// A thread is brighter the more people the car carries.
fn Loom.resting_thread(self, lift: Lift) -> Thread {
  y = y_of(lift.last_height / car.floor_height)
  load = F32(lift.car.aboard.size) / F32(lift.car.kind.capacity)
  Thread {
    start: F32(@clock % memory),
    rest: F32(min(@rest_of(lift), longest_rest)),
    flight: 1,
    from_y: y,
    to_y: y,
    color: palette.color_of(lift.bank) * (0.42 + load * 1.3),
  }
}

fn y_of(floor: Int) -> F32 { -space.elevation(F32(floor)) - 0.5 }

// The threads that are no older than this, with one for each car that's still at rest.
pub fn Loom.recent(self, seconds: Int, lifts: [Lift]) -> List<Thread> {
  var recent = List<Thread>()
  recent.extend(@threads[@first_within(seconds)..])
  for lift in lifts {
    if @rest_of(lift) >= 0 { recent.push(@resting_thread(lift)) }
  }

  recent
}

fn Loom.first_within(self, seconds: Int) -> Size {
  @starts.partition_point(start => start < @clock - seconds)
}

// Threads are dropped well before the loop comes round to them again.
fn Loom.forget(edit self) {
  count = @first_within(memory - 4096)
  @threads.remove_range(0, count)
  @starts.remove_range(0, count)
  @forgotten += count
}
