// The roll call. Each worker is either in the care of one lift, or on their own with a time at
// which they'll next do something. Other modules decide what people do, but can only hand them from
// one of those places to another, so nobody can be lost or be in two places at once.
import ./agenda { Agenda, Time }
import ./bank { Bank }
import ./dispatcher { Offer }
import ./lift { Lift, Passage }
import ./tower { Trip, WorkerId }

pub type Roll { pub readonly now: Time, pub readonly lifts: List<Lift> = [], agenda: Agenda }
  claim every worker: WorkerId {
    @agenda.holds(worker) + @lifts.sum(lift => lift.holds(worker)) == 1
  }

// Something that happened at the doors of the lift at this position.
pub data Report { lift: Size, passage: Passage }

pub fn Roll.new(start: Time) -> Roll { Roll { now: start, agenda: Agenda.new(start) } }

pub fn Roll.next_due(self) -> WorkerId? { @agenda.next_due(@now) }

// Does nothing unless the worker is due at `from`.
pub fn Roll.reschedule(edit self, worker: WorkerId, from: Time, to: Time) {
  if @agenda.remove(worker, from) { @agenda.add(worker, to) }
}

pub spec fn Roll.planned_seconds(self) -> Int { @lifts.sum(lift => lift.planned_seconds()) }

// Assigns a worker who is due now to a car. Returns none if no car makes the trip, or if the wait
// for the dispatcher's choice would be over `patience` seconds.
pub fn Roll.hail(edit self, worker: WorkerId, trip: Trip, patience: Int) -> Offer? {
  claim if result is some(offer) {
    dispatcher.is_best(offer, old @lifts, trip)
      and @lifts[offer.lift].waiting.any(
        booking => booking.worker == worker and booking.trip == trip
      )
  }

  // The delay that was quoted is just what the booking adds to everyone's planned journeys.
  claim @planned_seconds() == old @planned_seconds() + (result?.quote.delay else 0)

  // Nobody who is willing to wait for the best car is turned away.
  claim if old @next_due() == worker and dispatcher.best_offer(old @lifts, trip) is some(best) {
    (result is not none) == (best.quote.wait <= patience)
  }

  offer = try dispatcher.best_offer(@lifts, trip)
  if offer.quote.wait > patience or not @agenda.remove(worker, @now) { return none }
  @lifts[offer.lift].book(worker, trip, offer.quote)
  offer
}

// Moves on by a second, and runs every lift. Those who step out are due at once.
pub fn Roll.tick(edit self) -> List<Report> {
  var reports = List<Report>()
  @now += 1
  @scrap_finished_lifts()
  for place in 0..@lifts.size { @run_lift(place, edit reports) }
  reports
}

fn Roll.run_lift(edit self, place: Size, edit reports: List<Report>) {
  for passed in 0..@lifts[place].car.kind.people_per_second {
    passage = @lifts[place].exchange() else {
      if passed == 0 { @lifts[place].run() }
      return
    }

    if passage is :released(worker) { @agenda.add(worker, @now) }
    reports.push(Report { lift: place, passage })
  }
}

// Makes the lifts match these banks. Those who were queuing at a demolished shaft are due at once.
pub fn Roll.rebuild(edit self, banks: [Bank]) {
  for place in 0..@lifts.size { @refit(place, banks) }
  @scrap_finished_lifts()
  for bank in banks {
    for column in bank.footprint.left..=bank.footprint.right {
      if not @lifts.any(lift => lift.column == column and lift.belongs_in(bank)) {
        @lifts.push(Lift.new(bank, column))
      }
    }
  }
}

fn Roll.scrap_finished_lifts(edit self) {
  @lifts.retain(lift => not (lift.is_retired and lift.is_empty()))
}

fn Roll.refit(edit self, place: Size, banks: [Bank]) {
  queue = @lifts[place].refit(banks)
  for done, booking in queue {
    invariant every worker: WorkerId {
      spec in_hand = queue[done..].count(other => other.worker == worker)
      @agenda.holds(worker) + @lifts.sum(lift => lift.holds(worker)) + in_hand == 1
    }

    @agenda.add(booking.worker, @now)
  }
}
