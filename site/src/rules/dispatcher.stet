// The dispatcher, which gives each rider to the car that adds the least estimated delay, of those
// that they can catch. Its estimates also tell a rider which bank to walk to.
import ./bank { Bank }
import ./itinerary { Quote }
import ./lift { Lift }
import ./tower { Trip, WorkerId }
import ./worker { Spot }

// Someone who wants to make a trip, and where they're standing on its first floor.
pub data Rider { worker: WorkerId, spot: Spot, trip: Trip }

// `lift` is a position in the list of lifts.
pub data Offer { lift: Size, quote: Quote }

// It's 0 for the bank that they're calling at, whichever of its cars they get.
pub fn Rider.walk_to(self, bank: Bank) -> Int {
  worker.walking_seconds(@worker, @spot, worker.call_point(@worker, bank.footprint))
}

pub spec fn Rider.can_catch(self, lift: Lift) -> Bool {
  lift.serves(@trip) and lift.quote(@trip).wait >= @walk_to(lift.bank)
}

// Asks every car that stops at both floors, in any bank. A tie goes to the earlier one.
pub fn best_offer(lifts: [Lift], rider: Rider) -> Offer? {
  claim match result {
    some(offer) => is_best(offer, lifts, rider)
    none => lifts.all(lift => not rider.can_catch(lift))
  }

  // Whoever is standing at a bank that makes their trip is offered a car.
  claim if lifts.any(lift => lift.serves(rider.trip) and rider.walk_to(lift.bank) == 0) {
    result is not none
  }

  var best: Offer? = none
  for place, lift in lifts {
    if not lift.serves(rider.trip) { continue }
    quote = lift.quote(rider.trip)
    if best is some(rival) and rival.quote.delay <= quote.delay { continue }
    if quote.wait >= rider.walk_to(lift.bank) { best = Offer { lift: place, quote } }
  }

  best
}

pub spec fn is_best(offer: Offer, lifts: [Lift], rider: Rider) -> Bool {
  offer.lift < lifts.size
    and rider.can_catch(lifts[offer.lift])
    and offer.quote == lifts[offer.lift].quote(rider.trip)
    and lifts[offer.lift].is_true_quote(rider.trip, offer.quote)
    and every other in lifts {
      not rider.can_catch(other) or offer.quote.delay <= other.quote(rider.trip).delay
    }
}

// ## Choosing a bank

// The number of the bank with the least sum of the walk to it and its best car's delay. A tie goes
// to the earlier letter.
pub fn best_bank(lifts: [Lift], rider: Rider) -> Size? {
  claim match result {
    some(number) => is_best_bank(number, lifts, rider)
    none => lifts.all(lift => not lift.serves(rider.trip))
  }

  var best: (Int, Size)? = none
  for place, lift in lifts {
    invariant match best {
      some((least, winner)) => winner < place
        and lifts[winner].serves(rider.trip)
        and least == rider.cost_of(lifts[winner])
        and lifts[..place].all(
          past => not past.serves(rider.trip) or not beats(past, lifts[winner], rider)
        )
      none => lifts[..place].all(past => not past.serves(rider.trip))
    }

    if not lift.serves(rider.trip) { continue }
    cost = rider.walk_to(lift.bank) + lift.quote(rider.trip).delay
    if best is some((least, winner))
        and (least, lifts[winner].bank.number) <= (cost, lift.bank.number) {
      continue
    }

    best = (cost, place)
  }

  lifts[try best?.1].bank.number
}

// Whether the bank makes the trip, and has a car to beat each one of every other bank that does.
pub spec fn is_best_bank(number: Size, lifts: [Lift], rider: Rider) -> Bool {
  lifts.any(own => own.bank.number == number and own.serves(rider.trip)) and every other in lifts {
    if other.bank.number != number and other.serves(rider.trip) {
      lifts.any(own => own.bank.number == number and beats(own, other, rider))
    }
  }
}

pub spec fn Rider.cost_of(self, lift: Lift) -> Int { @walk_to(lift.bank) + lift.quote(@trip).delay }

pub spec fn beats(one: Lift, other: Lift, rider: Rider) -> Bool {
  (cost, other_cost) = (rider.cost_of(one), rider.cost_of(other))
  one.serves(rider.trip)
    and (cost < other_cost or (cost == other_cost and one.bank.number < other.bank.number))
}
