// How a layout is saved and read back. Earlier pages saved banks in the order that they were drawn,
// and with doors beyond their shafts, which a Layout can't have. So JSON holds a looser stand-in,
// which is put in order as it's read.
part of layout

import json { Json }

// It isn't read if it breaks one of these claims.
pub type SavedLayout { banks: List<Bank> = [], sky_lobbies: List<Floor> = [] }
  claim every bank in @banks { bank.footprint.fits_tower() }
  // allow(slow-guard): it's only read from this browser's storage, and banks are drawn by hand.
  claim every later in 0..@banks.size {
    every earlier in 0..later {
      not @banks[earlier].footprint.overlaps(@banks[later].footprint)
    }
  }
  // allow(slow-guard): as above.
  claim every later in 0..@banks.size {
    every earlier in 0..later { @banks[earlier].number != @banks[later].number }
  }
  claim not @sky_lobbies.has(street)

pub SavedLayout is Json

pub fn SavedLayout.of(layout: Layout) -> SavedLayout {
  SavedLayout { banks: layout.banks, sky_lobbies: layout.sky_lobbies }
}

pub fn SavedLayout.layout(self) -> Layout {
  // It has the lobbies and the banks that were saved, and no others.
  claim every floor: Floor { result.sky_lobbies.has(floor) == @sky_lobbies.has(floor) }
  claim result.banks.size == @banks.size
  claim every bank in @banks { result.banks.has(bank.without_stray_doors()) }

  var layout = Layout()
  for floor in @sky_lobbies { layout.set_lobby(floor, true) }
  for bank in @banks { layout.add(bank) }
  layout
}

pub Layout is StandIn {
  fn stand_in(self) -> SavedLayout { SavedLayout.of(self) }
  fn from_stand_in(take saved: SavedLayout) -> Layout? { saved.layout() }
}

pub Layout is Json
