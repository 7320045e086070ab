// Ready-made towers to start from.
import ./bank { Footprint }
import ./car { Kind }
import ./layout { Layout }
import ./tower { Column, Floor, street }

pub table Blueprint | title: Str     | summary: Str {
  sky_lobbies       | "Sky lobbies"  | "Expresses run to three lobbies, where locals are stacked in shared columns."
  relay             | "Relay"        | "Each express climbs one stage, so the top is three transfers away."
  direct            | "No transfers" | "Every zone has its own bank from the street, and the lower floors pay for it."
  empty             | "Empty shell"  | "Forty thousand desks, and no way to reach them."
}

pub fn Blueprint.layout(self) -> Layout {
  var layout = Layout()
  match self {
    :sky_lobbies => {
      add_shuttle(edit layout, 31, 3, street, 150)
      add_shuttle(edit layout, 26, 3, street, 100)
      add_shuttle(edit layout, 36, 3, street, 50)
      add_stacked_locals(edit layout)
    }
    :relay => {
      add_shuttle(edit layout, 24, 7, street, 50)
      add_shuttle(edit layout, 35, 4, 50, 100)
      add_shuttle(edit layout, 31, 2, 100, 150)
      add_stacked_locals(edit layout)
    }
    :direct => add_direct_zones(edit layout)
    :empty => {}
  }

  layout
}

// Each lobby has a low bank for the 25 floors above it, and a high bank for the rest of its zone.
fn add_stacked_locals(edit layout: Layout) {
  add_zone(edit layout, 17, 4, street, 1, 25)
  add_zone(edit layout, 43, 5, street, 26, 49)
  add_zone(edit layout, 17, 4, 50, 52, 75)
  add_zone(edit layout, 43, 4, 50, 76, 99)
  add_zone(edit layout, 18, 3, 100, 102, 125)
  add_zone(edit layout, 43, 4, 100, 126, 149)
  add_zone(edit layout, 26, 3, 150, 152, 175)
  add_zone(edit layout, 36, 3, 150, 176, 200)
}

// The banks for the highest zones are nearest to the middle, where the tower is tallest.
fn add_direct_zones(edit layout: Layout) {
  add_zone(edit layout, 8, 4, street, 1, 25)
  add_zone(edit layout, 51, 5, street, 26, 50)
  add_zone(edit layout, 13, 5, street, 51, 75)
  add_zone(edit layout, 45, 5, street, 76, 100)
  add_zone(edit layout, 19, 6, street, 101, 125)
  add_zone(edit layout, 38, 6, street, 126, 150)
  add_zone(edit layout, 26, 5, street, 151, 175)
  add_zone(edit layout, 32, 5, street, 176, 200)
}

fn add_shuttle(edit layout: Layout, left: Column, cars: Int, bottom: Floor, top: Floor) {
  number = add(edit layout, :express, Footprint { left, right: left + cars - 1, bottom, top })
  layout.set_doors(number, bank.doors_where(floor => floor == bottom or floor == top))
}

fn add_zone(edit layout: Layout, left: Column, cars: Int, lobby: Floor, first: Floor, top: Floor) {
  number = add(edit layout, :local, Footprint { left, right: left + cars - 1, bottom: lobby, top })
  layout.set_doors(number, bank.doors_where(floor => floor == lobby or floor >= first))
}

fn add(edit layout: Layout, kind: Kind, footprint: Footprint) -> Size {
  layout.build(kind, footprint) catch _ { panic("a blueprint's banks have to fit") }
}
