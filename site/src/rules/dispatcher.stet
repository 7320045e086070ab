// The dispatcher, which gives each rider to the car that adds the least estimated delay.
import ./itinerary { Quote }
import ./lift { Lift }
import ./tower { Trip }

// `lift` is a position in the list of lifts.
pub data Offer { lift: Size, quote: Quote }

// Asks every car that stops at both floors, in any bank. A tie goes to the earlier one.
pub fn best_offer(lifts: [Lift], trip: Trip) -> Offer? {
  claim match result {
    some(offer) => is_best(offer, lifts, trip)
    none => lifts.all(lift => not lift.serves(trip))
  }

  var best: Offer? = none
  for place, lift in lifts {
    if not lift.serves(trip) { continue }
    quote = lift.quote(trip)
    if best is some(rival) and rival.quote.delay <= quote.delay { continue }
    best = Offer { lift: place, quote }
  }

  best
}

pub spec fn is_best(offer: Offer, lifts: [Lift], trip: Trip) -> Bool {
  offer.lift < lifts.size
    and lifts[offer.lift].serves(trip)
    and offer.quote == lifts[offer.lift].quote(trip)
    and lifts[offer.lift].is_true_quote(trip, offer.quote)
    and every other in lifts {
      not other.serves(trip) or offer.quote.delay <= other.quote(trip).delay
    }
}
