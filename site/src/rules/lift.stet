// A lift is a car in its shaft, with its doors, its itinerary and the people who wait for it.
import ./bank { Bank }
import ./car { Car, Passenger, floor_height }
import ./itinerary { Itinerary, Mark, Progress, Quote, Timer }
import ./tower { Column, Floor, Trip, WorkerId }

// Someone who has been assigned to this car, and hasn't boarded yet.
pub data Booking { worker: WorkerId, trip: Trip, pickup: Mark }

// What happened at the doors. Someone who is `released` is standing on the car's floor.
pub type Passage = boarded(WorkerId) | released(WorkerId)

// `last_height` is where the car was a second ago. `doors` runs from 0, which is shut, to the
// kind's `door_seconds`. `ready_in` counts down to when they're open at the next stop. A lift is
// retired when its shaft is demolished, and then only delivers those who are already aboard.
pub type Lift {
  pub readonly bank: Bank,
  pub readonly column: Column,
  pub readonly car: Car,
  pub readonly last_height: Int,
  pub readonly doors: Int,
  pub readonly waiting: List<Booking> = [],
  pub readonly is_retired: Bool = false,
  itinerary: Itinerary,
  ready_in: Int = 0,
}
  // The car is in one of its bank's shafts, and is never sent beyond either end.
  claim @car.kind == @bank.kind and @bank.footprint.left <= @column <= @bank.footprint.right
  claim @bank.footprint.bottom * floor_height <= @car.height <= @bank.footprint.top * floor_height
  claim @bank.footprint.spans(@car.floor)
  claim every rider in @car.aboard { @bank.footprint.spans(rider.to) }
  claim every booking in @waiting { @bank.footprint.spans(booking.trip.to) }
  claim every stop in @itinerary.stops { @bank.footprint.spans(itinerary.floor_at(stop.mark)) }
  // The doors are only ever open at a floor.
  claim 0 <= @doors <= @car.kind.door_seconds and (@doors == 0 or @car.height % floor_height == 0)
  // The countdown that the quotes start from is exact.
  claim @ready_in
    == @car.kind.door_seconds
      + (if @car.is_standing() { -@doors } else { @doors + @car.seconds_to_go() })

pub fn Lift.new(bank: Bank, column: Column) -> Lift {
  proved require bank.footprint.left <= column <= bank.footprint.right

  floor = bank.footprint.bottom
  Lift {
    bank,
    column,
    car: Car.new(bank.kind, floor),
    last_height: floor * floor_height,
    doors: bank.kind.door_seconds,
    itinerary: Itinerary.new(floor),
  }
}

// How many times this worker is in the car or in its queue.
pub fn Lift.holds(self, worker: WorkerId) -> Int {
  @car.aboard.count(rider => rider.worker == worker)
    + @waiting.count(booking => booking.worker == worker)
}

pub fn Lift.is_empty(self) -> Bool { @car.aboard.is_empty() and @waiting.is_empty() }

// ## Booking

pub fn Lift.serves(self, trip: Trip) -> Bool { not @is_retired and @bank.serves(trip) }

pub spec fn Lift.is_true_quote(self, trip: Trip, quote: Quote) -> Bool {
  quote.pickup >= @itinerary.reached
    and itinerary.starts(quote.pickup, trip)
    and quote.drop_off == itinerary.end_of(quote.pickup, trip)
    and @itinerary.is_timed_right(quote, @car.kind, @next_opening())
}

pub spec fn Lift.next_opening(self) -> Progress {
  Progress { floor: @car.floor, opened_at: @ready_in }
}

// The seconds until each of its riders arrives, added up, if nobody else calls.
pub spec fn Lift.planned_seconds(self) -> Int {
  itinerary.after(@car.kind, @next_opening(), @itinerary.stops).arrivals
}

pub fn Lift.quote(self, trip: Trip) -> Quote {
  claim @is_true_quote(trip, result)

  @itinerary.quote(trip, @car.aboard.size, Timer.new(@car.kind, @car.floor, @ready_in))
}

pub fn Lift.book(edit self, worker: WorkerId, trip: Trip, quote: Quote) {
  proved require @serves(trip) and @is_true_quote(trip, quote)
  claim identical(self, Lift { ..old self, waiting: @waiting, itinerary: @itinerary })
  claim @waiting == old @waiting + [Booking { worker, trip, pickup: quote.pickup }]
  claim @planned_seconds() == old @planned_seconds() + quote.delay

  @itinerary.book(quote)
  @waiting.push(Booking { worker, trip, pickup: quote.pickup })
}

// ## Running

pub fn Lift.is_open(self) -> Bool { @car.is_standing() and @doors == @car.kind.door_seconds }

// Lets one person out or in, if the doors are open and anyone is ready.
pub fn Lift.exchange(edit self) -> Passage? {
  claim @car.height == old @car.height and @doors == old @doors
  claim result is none or @is_open()

  if not @is_open() { return none }
  if @car.let_off() is some(rider) {
    @itinerary.cross_off()
    return :released(rider.worker)
  }

  mark = try @itinerary.stops.first()?.mark
  if itinerary.floor_at(mark) != @car.floor { return none }
  booking = @waiting.remove(try @waiting.find_where(booking => booking.pickup == mark))
  @itinerary.cross_off()

  // The itinerary doesn't overbook, but the car has the last word.
  is_admitted = @car.admit(Passenger { worker: booking.worker, to: booking.trip.to })
  if is_admitted { :boarded(booking.worker) } else { :released(booking.worker) }
}

// Spends a second in which nobody passed through the doors.
pub fn Lift.run(edit self) {
  claim @car.aboard == old @car.aboard and @waiting == old @waiting

  // The car moves only with its doors shut, and never away from anyone's floor or past it.
  claim @car.height == old @car.height or (old @doors == 0 and @doors == 0)
  claim every rider in @car.aboard {
    car.is_between(old @car.height, @car.height, rider.to * floor_height)
  }

  // It doesn't keep those rules by stalling.
  claim old @ready_in == 0 or @ready_in == old @ready_in - 1

  @last_height = @car.height
  if @ready_in == 0 { @set_off() }
  if @ready_in == 0 { return }

  @ready_in -= 1
  if @car.is_standing() { @doors += 1 } else if @doors > 0 { @doors -= 1 } else { @car.move() }
}

fn Lift.set_off(edit self) {
  proved require @ready_in == 0

  wish = @itinerary.commit() else @car.aboard.first()?.to else return
  from = @car.floor
  @car.head_for(wish)
  if @car.floor != from {
    @ready_in = 2 * @car.kind.door_seconds + car.flight_seconds(@car.kind, from, @car.floor)
  }
}

// ## Rebuilding

// Whether the bank has this very shaft, though it may have other doors or neighbors.
pub fn Lift.belongs_in(self, bank: Bank) -> Bool {
  not @is_retired
    and @bank.runs_like(bank)
    and bank.footprint.left <= @column <= bank.footprint.right
}

// Moves the lift to its place among these banks, or else retires it, and returns its queue.
pub fn Lift.refit(edit self, banks: [Bank]) -> List<Booking> {
  if banks.first_where(bank => @belongs_in(bank)) is some(bank) {
    @bank = bank
    return []
  }

  @is_retired = true
  @itinerary = Itinerary.new(@car.floor)
  replace(edit @waiting, [])
}
