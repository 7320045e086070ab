// The bare tower: a grid of bays, which narrows in tiers as it rises. Each bay above the street
// has four desks, and each desk has its own worker.

pub const street = 0
pub const top_floor = 200
pub const levels = top_floor + 1
pub const columns = 64
pub const desks_per_bay = 4
pub const worker_count = 40_000
pub const floors_per_tier = 25

pub type Floor = Int where street <= it <= top_floor
pub type Column = Int where 0 <= it < columns
pub type WorkerId = Int where 0 <= it < worker_count

pub data Bay { floor: Floor, column: Column }

// A ride in one car.
pub data Trip { from: Floor, to: Floor } where from != to

// How many columns a floor is set back from the tower's foot, on each side.
pub table setback(floor: Floor) -> Int {
  0..=25    => 0
  26..=50   => 1
  51..=75   => 3
  76..=100  => 5
  101..=125 => 7
  126..=150 => 10
  151..=175 => 13
  else      => 17
}

// Nothing overhangs, so a shaft that fits its top floor fits all of the floors below.
claim every floor in 1..levels { setback(floor - 1) <= setback(floor) }

pub fn is_inside(floor: Floor, column: Int) -> Bool {
  setback(floor) <= column < columns - setback(floor)
}

// Every bay that has desks, from the bottom up. Workers are numbered in the same order.
pub type Offices { pub readonly bays: List<Bay> }
  claim @bays == offices_below(levels)

pub const offices = list_offices()

claim offices.bays.size * desks_per_bay == worker_count

pub spec fn offices_below(end: Int) -> [Bay] {
  require end <= levels
  decreases max(end, 0)

  if end <= 1 { return [] }
  offices_below(end - 1) + bays_of(end - 1, columns - setback(end - 1))
}

// A floor's bays, from its left wall up to a column.
pub spec fn bays_of(floor: Floor, end: Int) -> [Bay] {
  require end <= columns
  decreases max(end, 0)

  if end <= setback(floor) { return [] }
  bays_of(floor, end - 1) + [Bay { floor, column: end - 1 }]
}

fn list_offices() -> Offices {
  var bays = List<Bay>()
  for floor in 1..levels {
    invariant bays == offices_below(floor)

    for column in 0..columns {
      invariant bays == offices_below(floor) + bays_of(floor, min(column, columns - setback(floor)))

      if is_inside(floor, column) { bays.push(Bay { floor, column }) }
    }
  }

  Offices { bays }
}

pub fn office_of(worker: WorkerId) -> Bay { offices.bays[worker / desks_per_bay] }

expect office_of(3) == Bay { floor: 1, column: 0 }
expect office_of(4) == Bay { floor: 1, column: 1 }
expect office_of(worker_count - 1) == Bay { floor: 200, column: 46 }
