// A bank: a row of shafts side by side, with one car in each, that all serve the same floors.
import json { Json }
import ./car { Kind }
import ./tower { Bay, Column, Floor, Trip }

// Whether there's a door at each floor of the tower.
pub type Doors = List<Bool> where it.size == tower.levels

// The rectangle of bays that a bank fills. It includes all four of its edges.
pub data Footprint { left: Column, right: Column, bottom: Floor, top: Floor }
  where left <= right and bottom <= top

pub Footprint is Json

pub fn Footprint.between(one: Bay, other: Bay) -> Footprint {
  Footprint {
    left: min(one.column, other.column),
    right: max(one.column, other.column),
    bottom: min(one.floor, other.floor),
    top: max(one.floor, other.floor),
  }
}

pub fn Footprint.width(self) -> Int { @right - @left + 1 }

pub fn Footprint.spans(self, floor: Int) -> Bool { @bottom <= floor <= @top }

pub fn Footprint.holds(self, trip: Trip) -> Bool { @spans(trip.from) and @spans(trip.to) }

pub fn Footprint.covers(self, bay: Bay) -> Bool {
  @spans(bay.floor) and @left <= bay.column <= @right
}

pub fn Footprint.overlaps(self, other: Footprint) -> Bool {
  @left <= other.right and other.left <= @right and @bottom <= other.top and other.bottom <= @top
}

pub fn Footprint.fits_tower(self) -> Bool {
  tower.is_inside(@top, @left) and tower.is_inside(@top, @right)
}

// A bank keeps its `number` for life, and takes its name from it. Its color comes from its kind and
// its top.
pub data Bank { key number: Size, kind: Kind, footprint: Footprint, doors: Doors }

pub Bank is Json

pub fn Bank.stops_at(self, floor: Floor) -> Bool { @footprint.spans(floor) and @doors[floor] }

// The same bank, with those of these doors that are on its shafts' floors.
pub fn Bank.with_doors(self, doors: Doors) -> Bank {
  claim (result.number, result.kind, result.footprint) == (@number, @kind, @footprint)
  claim every floor in @footprint.bottom..=@footprint.top { result.stops_at(floor) == doors[floor] }

  Bank { ..self, doors: doors_where(floor => @footprint.spans(floor) and doors[floor]) }
}

// A stray door is one at a floor that the bank's shafts don't reach.
pub fn Bank.without_stray_doors(self) -> Bank {
  claim (result.number, result.kind, result.footprint) == (@number, @kind, @footprint)
  claim every floor: Floor { result.stops_at(floor) == @stops_at(floor) }

  @with_doors(@doors)
}

pub spec fn Bank.has_no_stray_doors(self) -> Bool {
  every floor in 0..tower.levels { @footprint.spans(floor) or not @doors[floor] }
}

pub fn Bank.serves(self, trip: Trip) -> Bool { @stops_at(trip.from) and @stops_at(trip.to) }

pub fn Bank.has_movable_top(self) -> Bool { @kind == :local }

pub fn Bank.stops(self) -> List<Floor> {
  claim every floor: Floor { result.has(floor) == @stops_at(floor) }

  var floors = List<Floor>()
  for floor in @footprint.bottom..=@footprint.top {
    if @doors[floor] { floors.push(floor) }
  }

  floors
}

// Banks are lettered from A to Z, and then from A2 to Z2.
pub fn Bank.letter(self) -> Text {
  (round, letter) = (@number / 26, Char(u8('A' + @number % 26)))
  if round == 0 { "{letter}" } else { "{letter}{round + 1}" }
}

pub fn Bank.name(self) -> Text { "{@kind.title} {@letter()}" }

pub fn doors_where(has_door: fn(Floor) -> Bool) -> Doors {
  List.filled_by(tower.levels, floor => has_door(floor))
}

// ## Whether it's still the same bank

// Numbers are reused, so a number alone doesn't tell. Three things can outlast a change of layout,
// and each has its own test, since each needs something different of its bank.

// A walker (Traffic.planned_leg) needs only to find that letter where they were going. They haven't
// called yet, so its kind and its ends may have changed, if it still has the doors that they want.
pub fn Bank.is_found_at(self, number: Size, shafts: Footprint) -> Bool {
  @number == number and @footprint.overlaps(shafts)
}

// A card and a day's record (Layout.version_of) are about one service, so it also has to run as it
// did.
pub fn Bank.is_version_of(self, former: Bank) -> Bool {
  @is_found_at(former.number, former.footprint) and @runs_like(former)
}

// A car (Lift.belongs_in) needs its own shaft, and no other will do. It doesn't mind another
// letter, as when another design has that very shaft, unless the top has moved too.
pub fn Bank.has_shaft_of(self, former: Bank, column: Column) -> Bool {
  @runs_like(former) and @footprint.left <= column <= @footprint.right
}

// Whether both have the same kind of car, and run between the same floors. A local that has kept
// its letter may have had its top moved.
fn Bank.runs_like(self, other: Bank) -> Bool {
  @kind == other.kind
    and @footprint.bottom == other.footprint.bottom
    and (@footprint.top == other.footprint.top or (@has_movable_top() and @number == other.number))
}
