// How riders plan their transfers: the quickest chain of rides between each two floors, changing
// only at lobbies. Riders know how each bank usually runs, but not how busy it is today.
import ./bank { Bank }
import ./car
import ./layout { Layout }
import ./tower { Floor, Trip, levels, street }

const transfer_seconds = 30

// One ride of a journey, in the bank with this number.
pub data Leg { bank: Size, trip: Trip }

data Route { first: Leg, seconds: Int }

pub type Routes { between: List<Route?> }
  claim @between.size == levels * levels

// Whether each route begins with a ride that exists, from where the rider is, to where they're
// going or else to a lobby.
pub spec fn Routes.are_for(self, layout: Layout) -> Bool {
  every place, entry in @between {
    if entry is some(route) { is_step(route.first, place / levels, place % levels, layout) }
  }
}

pub spec fn is_step(leg: Leg, from: Int, to: Int, layout: Layout) -> Bool {
  leg.trip.from == from
    and (leg.trip.to == to or layout.is_lobby(leg.trip.to))
    and layout.banks.any(bank => bank.number == leg.bank and bank.serves(leg.trip))
}

// This is the Floyd–Warshall algorithm, with only the lobbies allowed as stepping stones.
pub fn Routes.new(layout: Layout) -> Routes {
  claim result.are_for(layout)

  var routes = Routes { between: List.filled(levels * levels, none) }
  for bank in layout.banks { routes.add_rides(bank, proof_only(layout)) }
  routes.allow_transfers_at(street, proof_only(layout))
  for lobby in layout.sky_lobbies { routes.allow_transfers_at(lobby, proof_only(layout)) }
  routes
}

fn Routes.add_rides(edit self, bank: Bank, layout: ProofOnly<Layout>) {
  proved require @are_for(layout) and layout.banks.has(bank)
  claim @are_for(layout)

  stops = bank.stops()
  (lowest, highest) = (stops.first() else return, stops.last() else return)
  usual_wait = ride_seconds(bank, lowest, highest, stops.size - 1) / bank.footprint.width()
  for start, from in stops {
    for end, to in stops {
      if from == to { continue }
      seconds = usual_wait + ride_seconds(bank, from, to, (end - start).abs())
      @offer(from, to, Route { first: Leg { bank: bank.number, trip: Trip { from, to } }, seconds })
    }
  }
}

// A car is expected to stop at about a third of the doors on its way.
fn ride_seconds(bank: Bank, from: Floor, to: Floor, doors: Int) -> Int {
  car.flight_seconds(bank.kind, from, to) + doors * (2 * bank.kind.door_seconds + 8) / 3
}

fn Routes.allow_transfers_at(edit self, lobby: Floor, layout: ProofOnly<Layout>) {
  proved require @are_for(layout) and layout.is_lobby(lobby)
  claim @are_for(layout)

  for from in 0..levels {
    inward = @between[from * levels + lobby] else continue
    for to in 0..levels {
      onward = @between[lobby * levels + to] else continue
      seconds = inward.seconds + transfer_seconds + onward.seconds
      if from != to { @offer(from, to, Route { first: inward.first, seconds }) }
    }
  }
}

fn Routes.offer(edit self, from: Floor, to: Floor, route: Route) {
  claim every layout: Layout {
    if old @are_for(layout) and is_step(route.first, from, to, layout) { @are_for(layout) }
  }

  edit best = @between[from * levels + to]
  if best is some(known) and known.seconds <= route.seconds { return }
  best = route
}

// It's none if there's no way there, or if the floors are the same.
pub fn Routes.next_leg(self, from: Floor, to: Floor) -> Leg? {
  claim every layout: Layout {
    if @are_for(layout) and result is some(leg) { is_step(leg, from, to, layout) }
  }

  @between[from * levels + to]?.first
}

pub fn Routes.connects(self, from: Floor, to: Floor) -> Bool {
  from == to or @next_leg(from, to) is not none
}

pub fn Routes.journey(self, from: Floor, to: Floor) -> List<Leg> {
  var legs = List<Leg>(), here = from
  while @next_leg(here, to) is some(leg) {
    legs.push(leg)
    here = leg.trip.to
  }

  legs
}
