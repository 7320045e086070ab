// Lemmas to show that a lift's itinerary keeps step with its car and its queue.
part of lift

// Everyone's stop is the next one, or is later.
proof fn nobody_is_overdue(lift: Lift) {
  claim every booking in lift.waiting {
    lift.itinerary.stops.first() is some(next) and next.mark <= booking.pickup
  }

  claim lift.is_retired or every rider in lift.car.aboard {
    sweep = itinerary.sweep_of(lift.itinerary.reached)
    lift.itinerary.stops.first() is some(next)
      and next.mark <= itinerary.mark_of(sweep, rider.to)
      and itinerary.sweep_of(next.mark) == sweep
      and car.is_between(lift.car.floor, itinerary.floor_at(next.mark), rider.to)
  }

  prove every booking in lift.waiting { lift.itinerary.boarding_at(booking.pickup) > 0 }

  sweep = itinerary.sweep_of(lift.itinerary.reached)
  prove lift.is_retired or every rider in lift.car.aboard {
    lift.itinerary.leaving_at(itinerary.mark_of(sweep, rider.to)) > 0
  }
}

proof fn leaver_is_expected(lift: Lift, rider: Passenger) {
  require lift.car.aboard.has(rider) and rider.to == lift.car.floor
  claim lift.is_retired
    or (lift.itinerary.stops.first() is some(next)
      and next.mark == lift.itinerary.reached
      and next.leaving > 0)

  itinerary.next_stop_is_first(lift.itinerary)
  nobody_is_overdue(lift)
}

proof fn boarder_is_expected(lift: Lift, booking: Booking) {
  require lift.waiting.has(booking) and lift.itinerary.stops.first()?.mark == booking.pickup
  require itinerary.floor_at(booking.pickup) == lift.car.floor
  require lift.car.aboard.all(rider => rider.to != lift.car.floor)
  claim booking.trip.from == lift.car.floor
  claim lift.itinerary.stops[0].leaving == 0
  claim lift.car.aboard.size < lift.car.kind.capacity
  claim every rider in lift.car.aboard {
    not car.is_parting(lift.car.floor, rider.to, booking.trip.to)
  }

  itinerary.next_stop_is_first(lift.itinerary)
  nobody_is_overdue(lift)
  prove lift.itinerary.boarding_at(booking.pickup) > 0
  prove lift.bound_for(booking.pickup) == 0
  prove lift.itinerary.load_after(booking.pickup) <= lift.car.kind.capacity
}

// As many people as the doors let through in a second shorten any wait by at most that second.
pub proof fn passing_takes_a_second(lift: Lift, passed: Size) {
  require passed <= lift.car.kind.people_per_second
  claim every mark: Mark { lift.wait_for(mark, passed) <= lift.wait_for(mark, 0) + 1 }

  prove every mark: Mark { lift.wait_for(mark, passed) <= lift.wait_for(mark, 0) + 1 } by {
    itinerary.crowd_passes(lift.car.kind, lift.car.floor, passed, 0, 1, lift.itinerary.stops, mark)
  }
}

// Each stop is for someone who is aboard or booked.
proof fn stops_are_within(lift: Lift, shafts: Footprint) {
  require not lift.is_retired and lift.is_booked_within(shafts)
  require lift.car.aboard.all(rider => shafts.spans(rider.to))
  claim every stop in lift.itinerary.stops { shafts.spans(itinerary.floor_at(stop.mark)) }

  prove every stop in lift.itinerary.stops {
    lift.itinerary.boarding_at(stop.mark) > 0 or lift.itinerary.leaving_at(stop.mark) > 0
  }
}

// Each booking has a stop, and each stop is in the shaft.
proof fn pickups_are_within(lift: Lift) {
  claim every booking in lift.waiting { lift.bank.footprint.spans(booking.trip.from) }

  prove every booking in lift.waiting { lift.itinerary.boarding_at(booking.pickup) > 0 }
}
