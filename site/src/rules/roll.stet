// The roll call. Each worker is either in the care of one lift, or on their own with a time at
// which they'll next do something. Other modules decide what people do, but can only hand them from
// one of those places to another, so nobody can be lost or be in two places at once. The census is
// told of each handover here, so it can't tell a different story.
import ./agenda { Agenda, Time }
import ./bank { Bank }
import ./car { Passenger }
import ./census { Activity, Census }
import ./dispatcher { Offer, Rider }
import ./lift { Booking, Lift, Passage }
import ./tower { WorkerId }

// When someone called, and how many seconds it takes them to walk to the bank of the car they got.
pub data Call { time: Time = 0, walk: Int = 0 }

fn Call.is_walking_at(self, now: Time) -> Bool { now < @time + @walk }

// `calls` has each worker's latest.
pub type Roll {
  pub readonly now: Time,
  pub readonly lifts: List<Lift> = [],
  pub readonly census: Census,
  pub readonly calls: List<Call> = List.filled(tower.worker_count, Call {}),
  agenda: Agenda,
}
  // Whoever the census has as riding is in one car, and whoever it has as waiting is in one queue.
  // Everyone else is in the agenda once, and nobody is anywhere else.
  claim every worker: WorkerId {
    @lifts.sum(lift => lift.carries(worker)) == Int(@census.activities[worker] == :riding)
  }
  claim every worker: WorkerId {
    @lifts.sum(lift => lift.expects(worker)) == Int(@census.activities[worker] == :waiting)
  }
  claim every worker: WorkerId {
    @agenda.holds(worker) == Int(not @census.activities[worker].is_with_lift)
  }
  claim @census.count(:riding) == @lifts.sum(lift => lift.car.aboard.size)
  claim @census.count(:waiting) == @lifts.sum(lift => lift.waiting.size)
  // Two cars only share a shaft if one of them has been demolished, and is still emptying.
  claim every later in 0..@lifts.size {
    every earlier in 0..later { not @lifts[earlier].is_in_the_way_of(@lifts[later]) }
  }
  // No car is due to open its doors for someone before they could have walked to it.
  claim @calls.size == tower.worker_count
  claim every lift in @lifts { leaves_time_to_walk(lift, @calls, @now, 0) }

// So many people have passed through its doors since `time`.
spec fn leaves_time_to_walk(lift: Lift, calls: [Call], time: Int, passed: Int) -> Bool {
  every booking in lift.waiting {
    time + lift.wait_for(booking.pickup, passed)
      >= calls[booking.worker].time + calls[booking.worker].walk
  }
}

// Whether someone who has boarded has had time, since their call, to walk to that car's bank.
pub spec fn Roll.had_time_to_walk(self, passage: Passage) -> Bool {
  if passage is :boarded(worker) { @now - @calls[worker].time >= @calls[worker].walk }
}

// Something that happened at the doors of the lift at this position.
pub data DoorEvent { lift: Size, passage: Passage }

// Someone's place in the car or the queue of the lift at this position.
pub type Care = aboard(lift: Size, Passenger) | queuing(lift: Size, Booking)

pub fn Roll.new(start: Time) -> Roll {
  Roll { now: start, census: Census(), agenda: Agenda.new(start) }
}

pub fn Roll.next_due(self) -> WorkerId? {
  claim if result is some(worker) { not @census.activities[worker].is_with_lift }

  @agenda.next_due(@now)
}

// Finds someone whom the census has as waiting or riding.
pub fn Roll.care_of(self, worker: WorkerId) -> Care {
  proved require @census.activities[worker].is_with_lift
  claim never panics
  claim match result {
    :aboard(place, rider) =>
      rider.worker == worker and place < @lifts.size and @lifts[place].car.aboard.has(rider)
    :queuing(place, booking) =>
      booking.worker == worker and place < @lifts.size and @lifts[place].waiting.has(booking)
  }

  for place, lift in @lifts {
    invariant @lifts[..place].all(past => past.carries(worker) == 0 and past.expects(worker) == 0)

    if lift.car.aboard.first_where(rider => rider.worker == worker) is some(rider) {
      return :aboard(place, rider)
    }

    if lift.waiting.first_where(booking => booking.worker == worker) is some(booking) {
      return :queuing(place, booking)
    }
  }

  never
}

// Has a worker who is due now do something on their own, until they're next due.
pub fn Roll.occupy(edit self, worker: WorkerId, activity: Activity, until: Time) {
  proved require not activity.is_with_lift
  claim @census.activities == (old @census.activities).with_item_at(worker, activity)

  if not @agenda.remove(worker, @now) { panic("only someone who is due can start something") }
  @census.record(worker, activity)
  @agenda.add(worker, until)
}

// Does nothing unless the worker is due at `from`.
pub fn Roll.reschedule(edit self, worker: WorkerId, from: Time, to: Time) {
  if @agenda.remove(worker, from) { @agenda.add(worker, to) }
}

pub spec fn Roll.planned_seconds(self) -> Int { @lifts.sum(lift => lift.planned_seconds()) }

// Assigns a rider who is due now to a car. Returns none if they can catch no car, or if the wait
// that's quoted for the dispatcher's choice is over `patience` seconds.
pub fn Roll.hail(edit self, rider: Rider, patience: Int) -> Offer? {
  claim if result is some(offer) {
    dispatcher.is_best(offer, old @lifts, rider)
      and offer.quote.wait <= patience
      and @lifts[offer.lift].waiting.any(
        booking => booking.worker == rider.worker and booking.trip == rider.trip
      )
  }

  claim @calls == match result {
    some(offer) => (old @calls).with_item_at(rider.worker, Call {
      time: @now,
      walk: rider.walk_to(@lifts[offer.lift].bank),
    })
    none => old @calls
  }

  // The delay that was quoted is just what the booking adds to everyone's planned journeys.
  claim @planned_seconds() == old @planned_seconds() + (result?.quote.delay else 0)

  // Nobody who is willing to wait for the best car is turned away.
  claim if old @next_due() == rider.worker
      and dispatcher.best_offer(old @lifts, rider) is some(best) {
    (result is not none) == (best.quote.wait <= patience)
  }

  offer = try dispatcher.best_offer(@lifts, rider)
  if offer.quote.wait > patience or not @agenda.remove(rider.worker, @now) { return none }

  // They were on the agenda, so this is their only booking.
  prove old @agenda.holds(rider.worker) > 0
  prove @lifts.sum(lift => lift.expects(rider.worker)) == 0
  prove every lift in @lifts { lift.expects(rider.worker) == 0 }
  @lifts[offer.lift].book(rider.worker, rider.trip, offer.quote)
  @calls[rider.worker] = Call { time: @now, walk: rider.walk_to(@lifts[offer.lift].bank) }
  @census.record(rider.worker, :waiting)
  offer
}

// Moves on by a second, and runs every lift. Those who step out are due at once.
pub fn Roll.tick(edit self) -> List<DoorEvent> {
  proved require @next_due() is none  // Nobody's turn is skipped.

  // Nobody boards sooner after their call than they could have walked to the car.
  claim @now == old @now + 1 and @calls == old @calls
  claim every event in result { @had_time_to_walk(event.passage) }

  var events = List<DoorEvent>()
  @now += 1
  @scrap_finished_lifts()
  for place in 0..@lifts.size {
    invariant every later in place..@lifts.size {
      leaves_time_to_walk(@lifts[later], @calls, @now - 1, 0)
    }

    @run_lift(place, edit events)
  }

  events
}

fn Roll.run_lift(edit self, place: Size, edit events: List<DoorEvent>) {
  proved require place < @lifts.size and leaves_time_to_walk(@lifts[place], @calls, @now - 1, 0)
  proved require every event in events { @had_time_to_walk(event.passage) }
  claim @now == old @now and @calls == old @calls
  claim @lifts == (old @lifts).with_item_at(place, @lifts[place])
  claim every event in events { @had_time_to_walk(event.passage) }

  for passed in 0..@lifts[place].car.kind.people_per_second {
    invariant @lifts == (old @lifts).with_item_at(place, @lifts[place])
    invariant @lifts[place].car.kind == (old @lifts)[place].car.kind
    invariant leaves_time_to_walk(@lifts[place], @calls, @now - 1, passed)
    invariant every event in events { @had_time_to_walk(event.passage) }

    passage = @exchange(place, proof_only(passed)) else {
      if passed == 0 { @lifts[place].run() }
      return
    }

    events.push(DoorEvent { lift: place, passage })
  }
}

// So many people have already passed through this lift's doors in this second.
fn Roll.exchange(edit self, place: Size, passed: ProofOnly<Size>) -> Passage? {
  require place < @lifts.size
  proved require passed < @lifts[place].car.kind.people_per_second
  proved require leaves_time_to_walk(@lifts[place], @calls, @now - 1, passed)
  claim @now == old @now and @calls == old @calls
  claim @lifts == (old @lifts).with_item_at(place, @lifts[place])
  claim @lifts[place].car.kind == (old @lifts)[place].car.kind
  claim match result {
    some(passage) => @had_time_to_walk(passage)
      and leaves_time_to_walk(@lifts[place], @calls, @now - 1, passed + 1)
    none => @lifts == old @lifts
  }

  spec before = @lifts[place]
  passage = try @lifts[place].exchange()
  prove leaves_time_to_walk(@lifts[place], @calls, @now - 1, passed + 1)
  proof lift.passing_takes_a_second(@lifts[place], passed + 1)
  match passage {
    :boarded(worker) => {
      prove before.expects(worker) > 0
      prove @census.activities[worker] == :waiting
      @census.record(worker, :riding)
    }
    :released(worker) => {
      prove before.carries(worker) > 0
      prove @census.activities[worker] == :riding
      @census.record(worker, :walking)
      @agenda.add(worker, @now)
    }
  }

  passage
}

// Makes the lifts match these banks. Those who lose their place in a queue are due at once.
pub fn Roll.rebuild(edit self, banks: [Bank]) {
  proved require are_apart(banks)

  // Each car in service is in one of these banks, and each of their shafts has a car.
  claim @is_within(banks)
  claim every bank in banks { @has_cars(bank, bank.footprint.right + 1) }

  // A car whose shaft remains is still in service, with its passengers and its bookings.
  claim every former in old @lifts {
    every bank in banks {
      if former.belongs_in(bank) {
        @lifts.any(lift => carries_on_in(lift, former, bank, @calls, @now))
      }
    }
  }

  // Every car gives way before any moves in, since a top may have been raised into another's shaft.
  for place in 0..@lifts.size {
    invariant @now == old @now and @calls == old @calls
    invariant @lifts.size == old @lifts.size and @lifts[place..] == (old @lifts)[place..]
    invariant every earlier in 0..place {
      can_move_in(@lifts[earlier], banks)
        and carries_on(@lifts[earlier], (old @lifts)[earlier], banks, @calls, @now)
    }

    @give_way(place, banks)
  }

  @move_in(banks)
  @scrap_finished_lifts()
  for bank in banks { @add_cars(bank, banks) }
}

// It has its whole queue, unless the bank lacks a floor that someone was booked to or from. Then it
// has all but those, and any who were still walking to it.
pub spec fn carries_on_in(lift: Lift, former: Lift, bank: Bank, calls: [Call], now: Time) -> Bool {
  not lift.is_retired
    and lift.column == former.column
    and lift.car == former.car
    and lift.waiting
      == (if former.is_booked_within(bank.footprint) {
        former.waiting
      } else {
        former.waiting.filter(
          booking => bank.footprint.holds(booking.trip)
            and not calls[booking.worker].is_walking_at(now)
        )
      })
}

spec fn carries_on(lift: Lift, former: Lift, banks: [Bank], calls: [Call], now: Time) -> Bool {
  every bank in banks {
    if former.belongs_in(bank) { carries_on_in(lift, former, bank, calls, now) }
  }
}

spec fn can_move_in(lift: Lift, banks: [Bank]) -> Bool {
  lift.is_retired
    or banks.any(bank => lift.belongs_in(bank) and lift.is_booked_within(bank.footprint))
}

pub spec fn are_apart(banks: [Bank]) -> Bool {
  every one in banks {
    every other in banks { one == other or not one.footprint.overlaps(other.footprint) }
  }
}

pub spec fn Roll.is_within(self, banks: [Bank]) -> Bool {
  every lift in @lifts { lift.is_retired or banks.has(lift.bank) }
}

// Whether the bank has a car in each of its shafts to the left of a column.
pub spec fn Roll.has_cars(self, bank: Bank, end: Int) -> Bool {
  every column in bank.footprint.left..end {
    @lifts.any(lift => lift.column == column and lift.belongs_in(bank))
  }
}

fn Roll.add_cars(edit self, bank: Bank, banks: [Bank]) {
  proved require are_apart(banks) and banks.has(bank) and @is_within(banks)
  claim @is_within(banks) and @has_cars(bank, bank.footprint.right + 1)
  claim @lifts.size >= old @lifts.size and @lifts[..old @lifts.size] == old @lifts

  for column in bank.footprint.left..bank.footprint.right + 1 {
    if not @lifts.any(lift => lift.column == column and lift.belongs_in(bank)) {
      @add_lift(Lift.new(bank, column))
    }
  }
}

fn Roll.add_lift(edit self, take added: Lift) {
  proved require added.is_empty() and every lift in @lifts { not lift.is_in_the_way_of(added) }
  claim @lifts == old @lifts + [added]

  @lifts.push(added)
}

fn Roll.scrap_finished_lifts(edit self) {
  claim every lift in @lifts { (old @lifts).has(lift) }
  claim every lift in old @lifts { lift.is_retired or @lifts.has(lift) }

  @lifts.retain(lift => not (lift.is_retired and lift.is_empty()))
}

// Retires a lift that has no place among these banks, or else cancels its trips to and from floors
// that its shaft has lost.
fn Roll.give_way(edit self, place: Size, banks: [Bank]) {
  require place < @lifts.size
  proved require are_apart(banks)
  claim @now == old @now and @calls == old @calls
  claim @lifts == (old @lifts).with_item_at(place, @lifts[place])
  claim @lifts[place].is_retired == not banks.any(bank => (old @lifts)[place].belongs_in(bank))
  claim @lifts[place].car == (old @lifts)[place].car
    and @lifts[place].bank == (old @lifts)[place].bank
  claim can_move_in(@lifts[place], banks)
  claim carries_on(@lifts[place], (old @lifts)[place], banks, @calls, @now)

  queue = match banks.first_where(bank => @lifts[place].belongs_in(bank))?.footprint {
    none => @lifts[place].retire()
    some(shafts) if @lifts[place].is_booked_within(shafts) => return

    // With fewer stops the car will come sooner, which may be too soon for someone still walking.
    some(shafts) => @lifts[place].cancel(
      booking => not shafts.holds(booking.trip) or @calls[booking.worker].is_walking_at(@now)
    )
  }

  for done, booking in queue {
    invariant every worker: WorkerId {
      spec in_hand = queue[done..].count(other => other.worker == worker)
      spec activity = @census.activities[worker]
      @lifts.sum(lift => lift.carries(worker)) == Int(activity == :riding)
        and @lifts.sum(lift => lift.expects(worker)) + in_hand == Int(activity == :waiting)
        and @agenda.holds(worker) == Int(not activity.is_with_lift)
    }

    invariant @census.count(:riding) == @lifts.sum(lift => lift.car.aboard.size)
    invariant @census.count(:waiting) == @lifts.sum(lift => lift.waiting.size) + queue.size - done

    // They're still in hand, so the census has them as waiting.
    prove queue[done..].count(other => other.worker == booking.worker) > 0
    prove @census.activities[booking.worker] == :waiting
    @census.record(booking.worker, :walking)
    @agenda.add(booking.worker, @now)
  }
}

fn Roll.move_in(edit self, banks: [Bank]) {
  proved require are_apart(banks) and every lift in @lifts { can_move_in(lift, banks) }
  claim @now == old @now and @calls == old @calls and @is_within(banks)
  claim @lifts.size == old @lifts.size
  claim every place, former in old @lifts { @lifts[place].continues(former) }

  for place in 0..@lifts.size {
    invariant @lifts.size == old @lifts.size and @lifts[place..] == (old @lifts)[place..]
    invariant every lift in @lifts { can_move_in(lift, banks) }
    invariant every earlier in 0..place {
      @lifts[earlier].continues((old @lifts)[earlier])
        and (@lifts[earlier].is_retired or banks.has(@lifts[earlier].bank))
    }

    bank = banks.first_where(bank => @lifts[place].belongs_in(bank)) else continue
    @lifts[place].move_into(bank)
  }
}
