// The ways in which one bank can be altered: its pattern of stops, its width and its top.
import ./bank { Bank, Doors, Footprint }
import ./layout { Layout }
import ./tower { Bay, Column, Floor }

pub table Pattern | title: Str {
  every_floor     | "Every floor"
  odd_floors      | "Odd floors"
  upper_half      | "Upper half"
  lobbies_only    | "Lobbies only"
  even_floors     | "Even floors"
  lower_half      | "Lower half"
}

// Every pattern stops at lobbies, since riders would have no way to reach the bank otherwise.
pub fn Pattern.doors(self, shafts: Footprint, layout: Layout) -> Doors {
  bank.doors_where(floor => layout.is_lobby(floor) or @includes(floor, shafts))
}

fn Pattern.includes(self, floor: Floor, shafts: Footprint) -> Bool {
  middle = (shafts.bottom + shafts.top) / 2
  match self {
    :every_floor => true
    :lobbies_only => false
    :odd_floors => floor % 2 == 1
    :even_floors => floor % 2 == 0
    :upper_half => floor > middle
    :lower_half => floor <= middle
  }
}

pub fn Pattern.is_used_by(self, used: Bank, layout: Layout) -> Bool {
  used.stops() == Bank { ..used, doors: @doors(used.footprint, layout) }.stops()
}

// The bank's footprint with another shaft, on whichever side has room.
pub fn widened(shafts: Footprint, layout: Layout) -> Footprint? {
  if has_room_at(shafts.right + 1, shafts, layout) {
    return Footprint { ..shafts, right: shafts.right + 1 }
  }

  if has_room_at(shafts.left - 1, shafts, layout) {
    return Footprint { ..shafts, left: shafts.left - 1 }
  }

  none
}

fn has_room_at(place: Int, shafts: Footprint, layout: Layout) -> Bool {
  column = Column.of(place) else return false
  layout.has_room_for(Footprint { ..shafts, left: column, right: column })
}

pub fn narrowed(shafts: Footprint) -> Footprint? {
  if shafts.width() == 1 { none } else { Footprint { ..shafts, right: shafts.right - 1 } }
}

// The bank's footprint with another floor on top, if there's room.
pub fn raised(shafts: Footprint, layout: Layout) -> Footprint? {
  claim if result is some(taller) { taller == Footprint { ..shafts, top: shafts.top + 1 } }
  claim (result is none)
    == (shafts.top == 200
      or not tower.is_inside(shafts.top + 1, shafts.left)
      or not tower.is_inside(shafts.top + 1, shafts.right)
      or layout.banks.any(
        other => other.footprint.spans(shafts.top + 1)
          and other.footprint.left <= shafts.right
          and shafts.left <= other.footprint.right
      ))

  top = try Floor.of(shafts.top + 1)
  if not layout.has_room_for(Footprint { ..shafts, bottom: top, top }) { return none }
  Footprint { ..shafts, top }
}

pub fn lowered(shafts: Footprint) -> Footprint? {
  claim match result {
    some(shorter) =>
      shorter == Footprint { ..shafts, top: shafts.top - 1 } and shorter.top > shorter.bottom
    none => shafts.top <= shafts.bottom + 1
  }

  if shafts.top - shafts.bottom < 2 { none } else { Footprint { ..shafts, top: shafts.top - 1 } }
}

spec fn reshaped(layout: Layout, number: Size, shafts: Footprint) -> Layout? {
  var next = layout
  next.reshape(number, shafts) catch _ { return none }
  next
}

// A move that's on offer is never refused. It takes or gives back just the offices in the bank's
// columns, on the one floor that it gains or loses.
pub proof fn a_top_moves_by_one_floor(layout: Layout, number: Size, moved: Footprint) {
  claim if layout.bank(number)?.footprint is some(shafts)
      and shafts.bottom < shafts.top
      and (raised(shafts, layout) == moved or lowered(shafts) == moved) {
    reshaped(layout, number, moved) is some(next) and every bay: Bay {
      if bay.floor == max(shafts.top, moved.top) and shafts.left <= bay.column <= shafts.right {
        next.has_office(bay) == (moved.top < shafts.top and layout.has_offices_on(bay.floor))
      } else {
        next.has_office(bay) == layout.has_office(bay)
      }
    }
  }
}

spec fn with_local(layout: Layout, shafts: Footprint) -> Layout? {
  var next = layout
  _ = next.build(:local, shafts) catch _ { return none }
  next
}

// A local that's drawn and then brought to another height is the one that's drawn there. A trial
// is given nothing but the layout, so it can't tell them apart.
pub proof fn brought_is_as_drawn(layout: Layout, shafts: Footprint, moved: Footprint) {
  claim if with_local(layout, shafts) is some(drawn) {
    drawn.bank_at(Bay { floor: shafts.bottom, column: shafts.left }) is some(local)
      and reshaped(drawn, local.number, moved) == with_local(layout, moved)
  }
}
