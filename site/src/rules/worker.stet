// Where a worker is and where they're going, and the places on a floor that they walk between.
import ./agenda { Time }
import ./bank { Footprint }
import ./diary { Errand, scramble }
import ./tower { Floor, WorkerId, desks_per_bay, street }

// A distance from the tower's left edge, in desks.
pub type Spot = Int

pub data Place { floor: Floor, spot: Spot }

// The entrance hall sticks out by this many columns on each side.
pub const wing_columns = 10

// The call that someone has set out to make. Numbers are reused, so a bank is known by where it
// stands as well.
pub data Plan { bank: Size, footprint: Footprint, to: Floor }

// What they're doing now began at `since`, and `until` is their time in the agenda. A walk goes
// from `came_from` to `at.spot`. At a desk, `errand` is the next one. They have a `plan` only while
// they're walking to a bank.
pub data Worker {
  at: Place = Place { floor: street, spot: 0 },
  came_from: Spot = 0,
  since: Time,
  until: Time,
  errand: Errand = :home,
  goal: Place = Place { floor: street, spot: 0 },
  plan: Plan? = none,
  first_called_at: Time? = none,
  last_came_in: Time? = none,
  has_sat_down: Bool = false,
}

pub fn desk_of(worker: WorkerId) -> Place {
  office = tower.office_of(worker)
  Place { floor: office.floor, spot: office.column * desks_per_bay + worker % desks_per_bay }
}

// Everyone has a side of the tower that they prefer, and this is so many desks in from its edge.
pub fn from_edge(worker: WorkerId, floor: Floor, desks: Int) -> Place {
  edge = if floor == street { -wing_columns } else { tower.setback(floor) }
  inset = edge * desks_per_bay + desks
  is_left = scramble(worker) % 2 == 0
  Place { floor, spot: if is_left { inset } else { tower.columns * desks_per_bay - 1 - inset } }
}

pub fn street_door(worker: WorkerId) -> Place { from_edge(worker, street, 0) }

pub fn cafe_table(worker: WorkerId, lobby: Floor) -> Place {
  from_edge(worker, lobby, 4 + scramble(worker + 1) % 40)
}

// Where someone stands to call a car from this bank.
pub fn call_point(worker: WorkerId, footprint: Footprint) -> Spot {
  footprint.left * desks_per_bay + scramble(worker) % (footprint.width() * desks_per_bay)
}

// People walk at their own pace, from 1.2 to 1.9 desks a second.
pub fn walking_seconds(worker: WorkerId, from: Spot, to: Spot) -> Int {
  spec tenths_a_second = 12 + worker % 8
  claim (result - 1) * tenths_a_second < (to - from).abs() * 10 <= result * tenths_a_second

  ((to - from).abs() * 10).ceil_div(12 + worker % 8)
}
