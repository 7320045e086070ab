// A lift is a car in its shaft, with its doors, its itinerary and the people who wait for it.
import ./bank { Bank, Footprint }
import ./car { Car, Passenger, floor_height }
import ./itinerary { Itinerary, Mark, Progress, Quote, Timer }
import ./tower { Column, Floor, Trip, WorkerId }

part proofs/lift

// Someone who has been assigned to this car, and hasn't boarded yet.
pub data Booking { worker: WorkerId, trip: Trip, pickup: Mark }

// What happened at the doors. Someone who is `released` is standing on the car's floor.
pub type Passage = boarded(WorkerId) | released(WorkerId)

// `last_height` is where the car was a second ago. `doors` runs from 0, which is shut, to the
// kind's `door_seconds`. `ready_in` counts down to when they're open at the next stop. A lift is
// retired when its shaft is demolished, or when a lowered top takes a floor that the car needs. It
// then only delivers those who are already aboard.
pub type Lift {
  pub readonly bank: Bank,
  pub readonly column: Column,
  pub readonly car: Car,
  pub readonly last_height: Int,
  pub readonly doors: Int,
  pub readonly waiting: List<Booking> = [],
  pub readonly is_retired: Bool = false,
  itinerary: Itinerary,
  ready_in: Int = 0,
}
  // The car is in one of its bank's shafts, and is never sent beyond either end.
  claim @car.kind == @bank.kind and @bank.footprint.left <= @column <= @bank.footprint.right
  claim @bank.footprint.bottom * floor_height <= @car.height <= @bank.footprint.top * floor_height
  claim @bank.footprint.spans(@car.floor)
  claim every rider in @car.aboard { @bank.footprint.spans(rider.to) }
  claim every booking in @waiting { @bank.footprint.spans(booking.trip.to) }
  claim every stop in @itinerary.stops { @bank.footprint.spans(itinerary.floor_at(stop.mark)) }
  // The doors are only ever open at a floor.
  claim 0 <= @doors <= @car.kind.door_seconds and (@doors == 0 or @car.height % floor_height == 0)
  // The countdown that the quotes start from is exact.
  claim @ready_in
    == @car.kind.door_seconds
      + (if @car.is_standing() { -@doors } else { @doors + @car.seconds_to_go() })
  claim if @is_retired { @waiting.is_empty() and @itinerary.stops.is_empty() }
  // The itinerary counts just those who are aboard or booked, each at their own stops.
  claim every booking in @waiting { itinerary.starts(booking.pickup, booking.trip) }
  claim @is_retired or itinerary.floor_at(@itinerary.reached) == @car.floor
  claim @is_retired or @itinerary.load() == @car.aboard.size
  claim every mark: Int {
    @itinerary.boarding_at(mark) == @waiting.count(booking => booking.pickup == mark)
  }
  claim @is_retired or every mark: Int { @itinerary.leaving_at(mark) == @bound_for(mark) }
  // It never promises more places than the car has.
  claim every mark: Int {
    mark < @itinerary.reached or @itinerary.load_after(mark) <= @car.kind.capacity
  }

// How many of those who are aboard or booked will get out at this mark.
spec fn Lift.bound_for(self, mark: Int) -> Int {
  sweep = itinerary.sweep_of(@itinerary.reached)
  @car.aboard.count(rider => itinerary.mark_of(sweep, rider.to) == mark)
    + @waiting.count(booking => itinerary.end_of(booking.pickup, booking.trip) == mark)
}

pub fn Lift.new(bank: Bank, column: Column) -> Lift {
  proved require bank.footprint.left <= column <= bank.footprint.right

  floor = bank.footprint.bottom
  Lift {
    bank,
    column,
    car: Car.new(bank.kind, floor),
    last_height: floor * floor_height,
    doors: bank.kind.door_seconds,
    itinerary: Itinerary.new(floor),
  }
}

// How many times this worker is in the car, and in its queue.
pub fn Lift.carries(self, worker: WorkerId) -> Int {
  @car.aboard.count(rider => rider.worker == worker)
}

pub fn Lift.expects(self, worker: WorkerId) -> Int {
  @waiting.count(booking => booking.worker == worker)
}

pub fn Lift.is_empty(self) -> Bool { @car.aboard.is_empty() and @waiting.is_empty() }

// ## Booking

pub fn Lift.serves(self, trip: Trip) -> Bool {
  claim result
    == (not @is_retired
      and [trip.from, trip.to].all(
        floor => @bank.footprint.bottom <= floor <= @bank.footprint.top and @bank.doors[floor]
      ))

  not @is_retired and @bank.serves(trip)
}

pub spec fn Lift.is_true_quote(self, trip: Trip, quote: Quote) -> Bool {
  @itinerary.is_first_chance(quote.pickup, trip, @car.kind.capacity)
    and quote.drop_off == itinerary.end_of(quote.pickup, trip)
    and @itinerary.is_timed_right(quote, @car.kind, @next_opening())
}

pub spec fn Lift.next_opening(self) -> Progress {
  Progress { floor: @car.floor, opened_at: @ready_in }
}

// The seconds until each of its riders arrives, added up, if nobody else calls.
pub spec fn Lift.planned_seconds(self) -> Int {
  itinerary.after(@car.kind, @next_opening(), @itinerary.stops).arrivals
}

// The planned seconds until its doors open at a mark, counted from the start of a second in which
// so many people have passed through them.
pub spec fn Lift.wait_for(self, pickup: Mark, passed: Int) -> Int {
  @ready_in + itinerary.wait_for(@car.kind, @car.floor, passed, @itinerary.stops, pickup)
}

pub fn Lift.quote(self, trip: Trip) -> Quote {
  claim @is_retired or @is_true_quote(trip, result)
  claim result.wait >= 0

  @itinerary.quote(trip, @car.aboard.size, Timer.new(@car.kind, @car.floor, @ready_in))
}

pub fn Lift.book(edit self, worker: WorkerId, trip: Trip, quote: Quote) {
  proved require @serves(trip) and @is_true_quote(trip, quote)
  claim identical(self, Lift { ..old self, waiting: @waiting, itinerary: @itinerary })
  claim @waiting == old @waiting + [Booking { worker, trip, pickup: quote.pickup }]
  claim @planned_seconds() == old @planned_seconds() + quote.delay
  claim @wait_for(quote.pickup, 0) >= quote.wait
  claim every mark: Mark { @wait_for(mark, 0) >= old @wait_for(mark, 0) }

  proof itinerary.wait_is_as_quoted(@itinerary, quote, @car.kind, @next_opening())
  @itinerary.book(quote)
  @waiting.push(Booking { worker, trip, pickup: quote.pickup })
}

// Takes some bookings out of the queue and the itinerary, and returns them.
pub fn Lift.cancel(edit self, is_canceled: pure fn(Booking) -> Bool) -> List<Booking> {
  claim identical(self, Lift { ..old self, waiting: @waiting, itinerary: @itinerary })
  claim result == (old @waiting).filter(is_canceled)
  claim @waiting == (old @waiting).filter(booking => not is_canceled(booking))
  claim every worker: WorkerId {
    @expects(worker) + result.count(booking => booking.worker == worker) == old @expects(worker)
  }

  claim @waiting.size + result.size == old @waiting.size
  claim every booking in @waiting {
    not is_canceled(booking) and @wait_for(booking.pickup, 0) >= 0
  }

  var canceled = List<Booking>(), kept = 0
  while kept < @waiting.size {
    invariant 0 <= kept <= @waiting.size and @waiting.size + canceled.size == old @waiting.size
    invariant @waiting[kept..] == (old @waiting)[kept + canceled.size..]
    invariant canceled == (old @waiting)[..kept + canceled.size].filter(is_canceled)
    invariant @waiting[..kept]
      == (old @waiting)[..kept + canceled.size].filter(booking => not is_canceled(booking))
    invariant every worker: WorkerId {
      @expects(worker) + canceled.count(booking => booking.worker == worker) == old @expects(worker)
    }

    if is_canceled(@waiting[kept]) { canceled.push(@cancel_at(kept)) } else { kept += 1 }
  }

  canceled
}

fn Lift.cancel_at(edit self, place: Size) -> Booking {
  require place < @waiting.size
  claim identical(self, Lift { ..old self, waiting: @waiting, itinerary: @itinerary })
  claim result == (old @waiting)[place] and @waiting == (old @waiting).without(place)

  booking = @waiting.remove(place)
  @itinerary.cancel(booking.pickup, booking.pickup + (booking.trip.to - booking.trip.from).abs())
  booking
}

// ## Running

pub fn Lift.is_open(self) -> Bool { @car.is_standing() and @doors == @car.kind.door_seconds }

// Lets one person out or in, if the doors are open and anyone is ready.
pub fn Lift.exchange(edit self) -> Passage? {
  claim never panics
  claim @bank == old @bank and @column == old @column and @is_retired == old @is_retired
  claim @car.height == old @car.height and @doors == old @doors
  claim result is none or (@is_open() and @has_passed_one(old self))
  claim match result {
    some(:boarded(worker)) => @has_taken_on(worker, old self)
    some(:released(worker)) => @has_let_off(worker, old self)
    none => identical(self, old self)
  }

  // Nobody is left in the car at their floor, or left on the landing when their turn has come.
  claim if result is none and @is_open() {
    @car.aboard.all(rider => rider.to != @car.floor)
      and @waiting.all(booking => booking.pickup != @itinerary.reached)
  }

  if not @is_open() { return none }
  if @let_off() is some(worker) { return :released(worker) }
  :boarded(try @take_on())
}

// Whether the waits have shortened by no more than one person's share of a second.
pub spec fn Lift.has_passed_one(self, before: Lift) -> Bool {
  every booking in before.waiting {
    every passed: Size {
      @wait_for(booking.pickup, passed + 1) >= before.wait_for(booking.pickup, passed)
    }
  }
}

// Whether the worker has left the car, at the floor that they asked for.
pub spec fn Lift.has_let_off(self, worker: WorkerId, before: Lift) -> Bool {
  @waiting == before.waiting
    and is_permutation(before.car.aboard, @car.aboard + [Passenger { worker, to: @car.floor }])
}

// Whether the worker has gone from the queue into the car, at the floor that they called from.
pub spec fn Lift.has_taken_on(self, worker: WorkerId, before: Lift) -> Bool {
  any place in 0..before.waiting.size {
    booking = before.waiting[place]
    booking.worker == worker
      and booking.trip.from == @car.floor
      and (every passed: Size { before.wait_for(booking.pickup, passed) == 0 })
      and @waiting == before.waiting.without(place)
      and @car.aboard == before.car.aboard + [Passenger { worker, to: booking.trip.to }]
  }
}

fn Lift.let_off(edit self) -> WorkerId? {
  proved require @is_open()
  claim never panics
  claim identical(self, Lift { ..old self, car: @car, itinerary: @itinerary })
  claim @car.height == old @car.height and @car.floor == old @car.floor
  claim match result {
    some(worker) => @has_let_off(worker, old self) and @has_passed_one(old self)
    none => identical(self, old self) and @car.aboard.all(rider => rider.to != @car.floor)
  }

  spec before = self
  rider = try @car.let_off()
  proof leaver_is_expected(before, rider)
  proof nobody_is_overdue(before)
  @itinerary.cross_off()
  rider.worker
}

fn Lift.take_on(edit self) -> WorkerId? {
  proved require @is_open() and @car.aboard.all(rider => rider.to != @car.floor)
  claim never panics
  claim identical(self, Lift { ..old self, car: @car, itinerary: @itinerary, waiting: @waiting })
  claim @car.height == old @car.height and @car.floor == old @car.floor
  claim match result {
    some(worker) => @has_taken_on(worker, old self) and @has_passed_one(old self)
    none =>
      identical(self, old self) and @waiting.all(booking => booking.pickup != @itinerary.reached)
  }

  proof nobody_is_overdue(self)
  mark = try @itinerary.stops.first()?.mark
  if itinerary.floor_at(mark) != @car.floor { return none }
  place = try @waiting.find_where(booking => booking.pickup == mark)
  proof boarder_is_expected(self, @waiting[place])
  booking = @waiting.remove(place)
  @itinerary.cross_off()
  is_admitted = @car.admit(Passenger { worker: booking.worker, to: booking.trip.to })
  if not is_admitted { panic("the itinerary overbooked the car") }
  booking.worker
}

// Spends a second in which nobody passed through the doors.
pub fn Lift.run(edit self) {
  claim @bank == old @bank and @column == old @column and @is_retired == old @is_retired
  claim @car.aboard == old @car.aboard and @waiting == old @waiting

  // The car moves only with its doors shut, and never away from anyone's floor or past it.
  claim @car.height == old @car.height or (old @doors == 0 and @doors == 0)
  claim every rider in @car.aboard {
    car.is_between(old @car.height, @car.height, rider.to * floor_height)
  }

  // It doesn't keep those rules by stalling.
  claim old @ready_in == 0 or @ready_in == old @ready_in - 1
  claim if old @is_open() and @itinerary.stops.first() is some(next) {
    @car.floor == itinerary.floor_at(next.mark)
  }

  // Nor does it gain on its plan.
  claim every booking in @waiting {
    @wait_for(booking.pickup, 0) >= old @wait_for(booking.pickup, 0) - 1
  }

  @last_height = @car.height
  if @ready_in == 0 { @set_off() }
  if @ready_in == 0 { return }

  @ready_in -= 1
  if @car.is_standing() { @doors += 1 } else if @doors > 0 { @doors -= 1 } else { @car.move() }
}

fn Lift.set_off(edit self) {
  proved require @ready_in == 0
  claim every booking in @waiting {
    @wait_for(booking.pickup, 0) == old @wait_for(booking.pickup, 0)
  }

  proof nobody_is_overdue(self)
  wish = @itinerary.commit() else @car.aboard.first()?.to else return
  from = @car.floor
  @car.head_for(wish)
  if @car.floor != from {
    @ready_in = 2 * @car.kind.door_seconds + car.flight_seconds(@car.kind, from, @car.floor)
  }
}

// ## Rebuilding

// Whether the bank has this very shaft, though it may have other doors or neighbors, or another
// top. A car can't leave its shaft, so that top mustn't be below the car, its next stop or a
// rider's floor.
pub fn Lift.belongs_in(self, bank: Bank) -> Bool {
  // Only a top that has come down can cost a shaft its car, or any of its bookings.
  claim if not @is_retired
      and (bank.kind, bank.footprint.bottom) == (@bank.kind, @bank.footprint.bottom)
      and bank.footprint.left <= @column <= bank.footprint.right
      and (bank.footprint.top == @bank.footprint.top
        or (bank.kind == :local
          and bank.number == @bank.number
          and bank.footprint.top > @bank.footprint.top)) {
    result and @is_booked_within(bank.footprint)
  }

  proof pickups_are_within(self)
  top = bank.footprint.top
  not @is_retired
    and bank.has_shaft_of(@bank, @column)
    and @car.height <= top * floor_height
    and @car.floor <= top
    and @car.aboard.all(rider => rider.to <= top)
}

// Whether everyone in its queue is going between two of these floors.
pub fn Lift.is_booked_within(self, shafts: Footprint) -> Bool {
  @waiting.all(booking => shafts.holds(booking.trip))
}

// Whether both are in service, and have some of one shaft in common.
pub spec fn Lift.is_in_the_way_of(self, other: Lift) -> Bool {
  not @is_retired
    and not other.is_retired
    and @column == other.column
    and @bank.footprint.overlaps(other.bank.footprint)
}

pub spec fn Lift.continues(self, former: Lift) -> Bool {
  @is_retired == former.is_retired
    and @column == former.column
    and @car == former.car
    and @waiting == former.waiting
}

pub fn Lift.move_into(edit self, bank: Bank) {
  proved require @belongs_in(bank) and @is_booked_within(bank.footprint)

  // Bookings stand as long as the shaft does, even at doors that have since been closed.
  claim identical(self, Lift { ..old self, bank })

  proof stops_are_within(self, bank.footprint)
  @bank = bank
}

// Takes it out of service, and returns its queue.
pub fn Lift.retire(edit self) -> List<Booking> {
  claim identical(@car, old @car) and @column == old @column and @bank == old @bank
  claim @is_retired and result == old @waiting

  @is_retired = true
  @itinerary = Itinerary.new(@car.floor)
  replace(edit @waiting, [])
}
