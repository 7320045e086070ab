// The changes that the tools and a bank's card can ask for. `board.make` carries them out.
import ../rules/alterations { Pattern }
import ../rules/bank { Footprint }
import ../rules/car { Kind }
import ../rules/layout { Layout }
import ../rules/tower { Floor }
import ./words { floor_name }

pub type Change =
  | build(Kind, Footprint)
  | set_lobby(Floor, is_lobby: Bool)
  | set_stops(bank: Size, Footprint, is_served: Bool)
  | demolish(bank: Size, Footprint)
  | reshape(bank: Size, Footprint)
  | set_pattern(bank: Size, Pattern)

// Whether it alters the bank whose card is open, and leaves that card open.
pub fn Change.keeps_card(self) -> Bool { self is :reshape(_, _) | :set_pattern(_, _) }

// Returns the bank that was built or altered, if there is one.
pub fn Change.apply(self, edit layout: Layout) -> Size? {
  match self {
    :build(kind, footprint) => return layout.build(kind, footprint) catch _ { none }
    :set_lobby(floor, is_lobby) => layout.set_lobby(floor, is_lobby)
    :set_stops(number, span, is_served) => {
      doors = try layout.bank(number)?.doors
      layout.set_doors(number, bank.doors_where(floor => if span.spans(floor) {
        is_served
      } else {
        doors[floor]
      }))

      return number
    }
    :demolish(number, _) => layout.demolish(number)
    :reshape(number, footprint) => {
      layout.reshape(number, footprint) catch _ { return none }
      return number
    }
    :set_pattern(number, pattern) => {
      layout.set_doors(number, pattern.doors(try layout.bank(number)?.footprint, layout))
      return number
    }
  }

  none
}

// What it does, and what that costs. It's none for the changes that only a card makes, since a
// button has no preview.
pub fn Change.describe(self, layout: Layout) -> Text? {
  var after = copy layout
  _ = @apply(edit after)
  lost = layout.desk_count() - after.desk_count()
  price = if lost >= 0 {
    "takes {lost.with_commas()} desks"
  } else {
    "gives back {(-lost).with_commas()} desks"
  }

  match self {
    :build(_, footprint) =>
      "{footprint.width().with_noun("car", "cars")} from {floors_of(footprint)}: {price}"
    :set_lobby(floor, true) => "A lobby on floor {floor}: {price}"
    :set_lobby(floor, false) => "Remove the lobby on floor {floor}: {price}"
    :set_stops(_, span, is_served) =>
      "{if is_served { "Stop at" } else { "Skip" }} {floors_of(span)}"
    :demolish(number, _) => "Demolish {layout.bank(number)?.name() else "it"}: {price}"
    :reshape(_, _) | :set_pattern(_, _) => none
  }
}

fn floors_of(span: Footprint) -> Text {
  if span.bottom == span.top {
    floor_name(span.top)
  } else {
    "{floor_name(span.bottom)} to {span.top}"
  }
}
