// The outlines that show what's selected, and what the pointer is about to do.
import shading { Rgb, rgb }
import ../picture/marks { Mark }
import ../picture/palette
import ../picture/shafts { area_of }
import ../rules/bank { Footprint }
import ../rules/tower { Floor }
import ./aim
import ./board
import ./changes { Change }

const adding = rgb(0.5, 1.6, 0.9)
const removing = rgb(2, 0.12, 0.16)

pub fn outlines() -> List<Mark> {
  var found = List<Mark>()
  if board.selected_bank is some(bank) {
    found.push(Mark { area: area_of(bank.footprint), color: rgb(0.7, 0.7, 0.7) })
  }

  if aim.draft is some(change) and preview(change) is some(mark) { found.push(mark) }
  if aim.marked is some(bay) {
    found.push(Mark {
      area: area_of(Footprint.between(bay, bay)),
      color: rgb(3, 3, 3),
      is_ring: true,
    })
  }

  found
}

fn preview(change: Change) -> Mark? {
  match change {
    :build(kind, footprint) => filled(footprint, palette.bank_color(kind, footprint.top) * 1.5)
    :set_lobby(floor, is_lobby) =>
      filled(lobby_footprint(floor), if is_lobby { adding } else { removing })
    :set_stops(_, span, is_served) => filled(span, if is_served { adding } else { removing })
    :demolish(_, footprint) => filled(footprint, removing)
    :reshape(_, _) | :set_pattern(_, _) => none
  }
}

fn filled(footprint: Footprint, color: Rgb) -> Mark {
  Mark { area: area_of(footprint), color, fill: 0.55 }
}

fn lobby_footprint(floor: Floor) -> Footprint {
  left = tower.setback(floor)
  Footprint {
    left,
    right: tower.columns - 1 - left,
    bottom: floor,
    top: min(floor + 1, tower.top_floor),
  }
}
