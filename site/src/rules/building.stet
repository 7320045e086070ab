// A layout, with the answers that are asked of it thousands of times a second.
import ./layout { Layout }
import ./routes { Routes }
import ./tower { Floor, WorkerId, desks_per_bay, street }

// An office is `stranded` if no ride from the street leads to it.
pub type Office = open | stranded | demolished

// `offices` is in the same order as the tower's.
pub type Building {
  pub readonly layout: Layout,
  pub readonly routes: Routes,
  pub readonly offices: List<Office>,
}
  claim @routes.are_for(@layout)
  claim @offices.size == tower.offices.bays.size
  claim every place, bay in tower.offices.bays {
    (@offices[place] == :demolished) == not @layout.has_office(bay)
  }

pub fn Building.new(layout: Layout) -> Building {
  claim result.layout == layout

  routes = Routes.new(layout)
  offices = tower.offices.bays.map(bay => if not layout.has_office(bay) {
    Office.demolished
  } else if routes.connects(street, bay.floor) {
    Office.open
  } else {
    Office.stranded
  })

  Building { layout, routes, offices }
}

pub fn Building.office_of(self, worker: WorkerId) -> Office { @offices[worker / desks_per_bay] }

pub fn Building.desks(self, office: Office) -> Int {
  // The ledger's loss is the one that prices are worked out from.
  claim if office == :demolished { result == tower.worker_count - @layout.desk_count() }

  @offices.count(other => other == office) * desks_per_bay
}

// Every lobby has a café.
pub fn Building.cafe_for(self, floor: Floor) -> Floor {
  @layout.sky_lobbies.last_where(lobby => lobby <= floor) else street
}

// The ledger's three lines account for every desk.
pub proof fn every_desk_is_listed(building: Building) {
  claim building.desks(:open) + building.desks(:stranded) + building.desks(:demolished) == 40_000
}
