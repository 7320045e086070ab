// Helpers for tests that change a layout at random, as an architect might.
import random { Rng }
import ./bank { Footprint }
import ./blueprints { Blueprint }
import ./car { Kind }
import ./layout { Layout }
import ./tower { Floor }

pub fn edit_at_random(edit layout: Layout, edit dice: Rng) {
  (number, floor, other_floor) = (dice.below(12), dice.below(201), dice.below(201))
  match dice.below(4) {
    0 => {
      (left, bottom, top) = (17 + dice.below(29), min(floor, other_floor), max(floor, other_floor))
      footprint = Footprint { left, right: left + 1, bottom, top }
      if layout.refusal(footprint) is none { _ = layout.build(Kind.all[number % 2], footprint) }
    }
    1 => layout.demolish(number)
    2 => layout.set_doors(number, bank.doors_where(level => level % (1 + floor % 5) == 0))
    else => layout.set_lobby(floor / 10 * 10, not layout.is_lobby(floor / 10 * 10))
  }
}

// Moves a bank's top by so many floors, if it has room.
pub fn move_top(edit layout: Layout, number: Size, floors: Int) {
  shafts = copy (layout.bank(number)?.footprint else return)
  top = Floor.of(max(shafts.top + floors, shafts.bottom)) else return
  layout.reshape(number, Footprint { ..shafts, top }) catch _ { return }
}

// Undoes the last change, swaps the blueprint, resizes a bank, or makes one of the edits above.
pub fn tinker(edit layout: Layout, edit previous: Layout, edit dice: Rng) {
  undone = replace(edit previous, copy layout)
  match dice.below(7) {
    0 => layout = undone
    1 => layout = Blueprint.all[dice.below(4)].layout()
    2 => {
      number = dice.below(12)
      shafts = copy (layout.bank(number)?.footprint else return)
      right = min(shafts.left + dice.below(6), tower.columns - 1)
      layout.reshape(number, Footprint { ..shafts, right }) catch _ { return }
    }
    3 => move_top(edit layout, dice.below(12), dice.below(7) - 3)
    else => edit_at_random(edit layout, edit dice)
  }
}
