// A layout, with the answers that are asked of it thousands of times a second.
import ./layout { Layout }
import ./routes { Routes }
import ./tower { Floor, WorkerId, desks_per_bay, street }

// An office is `stranded` if no ride from the street leads to it.
pub type Office = open | stranded | demolished

// `offices` is in the same order as the tower's.
pub type Building {
  pub readonly layout: Layout,
  pub readonly routes: Routes,
  pub readonly offices: List<Office>,
}

pub fn Building.new(layout: Layout) -> Building {
  routes = Routes.new(layout)
  offices = tower.offices.map(bay => if not layout.has_office(bay) {
    Office.demolished
  } else if routes.connects(street, bay.floor) {
    Office.open
  } else {
    Office.stranded
  })

  Building { layout, routes, offices }
}

pub fn Building.office_of(self, worker: WorkerId) -> Office { @offices[worker / desks_per_bay] }

pub fn Building.desks(self, office: Office) -> Int {
  @offices.count(other => other == office) * desks_per_bay
}

// Every lobby has a café.
pub fn Building.cafe_for(self, floor: Floor) -> Floor {
  @layout.sky_lobbies.last_where(lobby => lobby <= floor) else street
}
