// The changes that the inspector's buttons make to one bank.
import ../rules/bank { Bank, Doors, Footprint }
import ../rules/layout { Layout }
import ../rules/tower { Column, Floor }

pub table Pattern | title: Str {
  every_floor     | "Every floor"
  odd_floors      | "Odd floors"
  upper_half      | "Upper half"
  lobbies_only    | "Lobbies only"
  even_floors     | "Even floors"
  lower_half      | "Lower half"
}

// Every pattern stops at lobbies, since riders would have no way to reach the bank otherwise.
pub fn Pattern.doors(self, shafts: Footprint, layout: Layout) -> Doors {
  bank.doors_where(floor => layout.is_lobby(floor) or @includes(floor, shafts))
}

fn Pattern.includes(self, floor: Floor, shafts: Footprint) -> Bool {
  middle = (shafts.bottom + shafts.top) / 2
  match self {
    :every_floor => true
    :lobbies_only => false
    :odd_floors => floor % 2 == 1
    :even_floors => floor % 2 == 0
    :upper_half => floor > middle
    :lower_half => floor <= middle
  }
}

pub fn Pattern.is_used_by(self, used: Bank, layout: Layout) -> Bool {
  used.stops() == Bank { ..used, doors: @doors(used.footprint, layout) }.stops()
}

// The bank's footprint with another shaft, on whichever side has room.
pub fn widened(shafts: Footprint, layout: Layout) -> Footprint? {
  if has_room_at(shafts.right + 1, shafts, layout) {
    return Footprint { ..shafts, right: shafts.right + 1 }
  }

  if has_room_at(shafts.left - 1, shafts, layout) {
    return Footprint { ..shafts, left: shafts.left - 1 }
  }

  none
}

fn has_room_at(place: Int, shafts: Footprint, layout: Layout) -> Bool {
  column = Column.of(place) else return false
  layout.has_room_for(Footprint { ..shafts, left: column, right: column })
}

pub fn narrowed(shafts: Footprint) -> Footprint? {
  if shafts.width() == 1 { none } else { Footprint { ..shafts, right: shafts.right - 1 } }
}

// The bank's footprint with another floor on top, if there's room.
pub fn raised(shafts: Footprint, layout: Layout) -> Footprint? {
  top = try Floor.of(shafts.top + 1)
  if not layout.has_room_for(Footprint { ..shafts, bottom: top, top }) { return none }
  Footprint { ..shafts, top }
}

pub fn lowered(shafts: Footprint) -> Footprint? {
  if shafts.top - shafts.bottom < 2 { none } else { Footprint { ..shafts, top: shafts.top - 1 } }
}
