// What the architect has drawn: banks of shafts and transfer lobbies, and the offices they cost.
import ./bank { Bank, Doors, Footprint }
import ./car { Kind }
import ./tower { Bay, Floor, street }

part saved_layout
part proofs/layout

pub type Refusal = too_short | outside_tower | blocked

// The street is always a lobby, and isn't listed in `sky_lobbies`.
pub type Layout { pub readonly banks: List<Bank> = [], pub readonly sky_lobbies: List<Floor> = [] }
  // Every shaft is inside the tower, and no two banks share a bay.
  claim every bank in @banks { bank.footprint.fits_tower() }
  claim every later in 0..@banks.size {
    every earlier in 0..later {
      not @banks[earlier].footprint.overlaps(@banks[later].footprint)
    }
  }
  claim not @sky_lobbies.has(street)
  // Nothing shows how the tower was reached. Its banks and lobbies are in order, and no bank has a
  // door beyond its shafts.
  claim every later in 0..@banks.size {
    every earlier in 0..later { @banks[earlier].number < @banks[later].number }
  }
  claim every later in 0..@sky_lobbies.size {
    every earlier in 0..later { @sky_lobbies[earlier] < @sky_lobbies[later] }
  }
  claim every bank in @banks { bank.has_no_stray_doors() }

pub fn Layout.new() -> Layout { Layout {} }

// ## Lobbies and offices

// Riders can only change cars at a lobby.
pub fn Layout.is_lobby(self, floor: Floor) -> Bool { floor == street or @sky_lobbies.has(floor) }

// A sky lobby is two floors high, and has no offices on either.
pub fn Layout.has_offices_on(self, floor: Floor) -> Bool {
  floor != street and not @sky_lobbies.any(lobby => lobby <= floor <= lobby + 1)
}

// The lobby that this floor is a part of.
pub fn Layout.lobby_at(self, floor: Floor) -> Floor? {
  claim (result is none) == @has_offices_on(floor)
  claim if result is some(lobby) { @is_lobby(lobby) and lobby <= floor <= lobby + 1 }

  if @is_lobby(floor) { floor } else if @sky_lobbies.has(floor - 1) { floor - 1 } else { none }
}

pub fn Layout.has_office(self, bay: Bay) -> Bool {
  // A shaft takes every office that it passes, whether or not it stops there.
  claim every bank in @banks { not (result and bank.footprint.covers(bay)) }

  tower.is_inside(bay.floor, bay.column) and @has_offices_on(bay.floor) and @bank_at(bay) is none
}

// This counts a floor at a time, which is quick enough to price each move of the pointer.
pub fn Layout.desk_count(self) -> Int {
  claim result == 4 * tower.offices.bays.count(bay => @has_office(bay))

  var bays = 0
  for floor in 0..tower.levels {
    invariant bays == tower.offices_below(floor).count(bay => @has_office(bay))

    proof offices_on_a_floor(self, floor)
    if not @has_offices_on(floor) { continue }
    shafts =
      @banks.sum(bank => if bank.footprint.spans(floor) { bank.footprint.width() } else { 0 })
    bays += tower.columns - 2 * tower.setback(floor) - shafts
  }

  bays * tower.desks_per_bay
}

pub fn Layout.set_lobby(edit self, floor: Floor, is_lobby: Bool) {
  claim @banks == old @banks
  claim every other: Floor {
    @sky_lobbies.has(other)
      == (if other == floor { is_lobby and floor != street } else { old @sky_lobbies.has(other) })
  }

  @sky_lobbies.retain(lobby => lobby != floor)
  if is_lobby and floor != street { @sky_lobbies.push(floor) }
  @sky_lobbies.sort()
}

// ## Banks

pub fn Layout.bank_at(self, bay: Bay) -> read Bank? {
  @banks.first_where(bank => bank.footprint.covers(bay))
}

pub fn Layout.bank(self, number: Size) -> read Bank? { @banks[try @place_of(number)] }

fn Layout.place_of(self, number: Size) -> Size? {
  claim match result {
    some(place) => place < @banks.size and @banks[place].number == number
    none => @banks.all(bank => bank.number != number)
  }

  @banks.find_where(bank => bank.number == number)
}

// What has become of a bank from another layout.
pub fn Layout.version_of(self, former: Bank) -> read Bank? {
  bank = try @bank(former.number)
  if bank.is_version_of(former) { bank } else { none }
}

pub fn Layout.has_room_for(self, footprint: Footprint) -> Bool {
  @refusal(footprint) is none | some(:too_short)
}

pub fn Layout.refusal(self, footprint: Footprint) -> Refusal? {
  if not footprint.fits_tower() { return :outside_tower }
  if @banks.any(bank => bank.footprint.overlaps(footprint)) { return :blocked }
  if footprint.bottom == footprint.top { return :too_short }
  none
}

// Adds a bank, and returns its number. A local stops everywhere. An express gets a lobby at each
// end, and stops at lobbies alone.
pub fn Layout.build(edit self, kind: Kind, footprint: Footprint) -> Size {
  claim fails == (old @refusal(footprint) is not none)
  claim if fails { identical(self, old self) }

  // It takes the offices in its own bays and on its lobbies' floors, and no others.
  claim if succeeds {
    every bay: Bay {
      is_in_lobby = is_in_sky_lobby(bay, footprint.bottom) or is_in_sky_lobby(bay, footprint.top)
      is_taken = footprint.covers(bay) or (kind == :express and is_in_lobby)
      @has_office(bay) == (old @has_office(bay) and not is_taken)
    }
  }

  if @refusal(footprint) is some(refusal) { fail refusal }
  if kind == :express {
    @set_lobby(footprint.bottom, true)
    @set_lobby(footprint.top, true)
  }

  doors = bank.doors_where(floor => kind == :local or @is_lobby(floor))
  number = @unused_number()
  @add(Bank { number, kind, footprint, doors })
  number
}

fn Layout.add(edit self, added: Bank) {
  proved require @has_room_for(added.footprint) and @bank(added.number) is none

  place = @banks.find_where(bank => bank.number > added.number) else @banks.size
  @banks.insert(place, added.without_stray_doors())
}

spec fn is_in_sky_lobby(bay: Bay, lobby: Floor) -> Bool {
  lobby != street and (bay.floor == lobby or bay.floor == lobby + 1)
}

fn Layout.unused_number(self) -> Size {
  var number = 0
  while @bank(number) is not none { number += 1 }
  number
}

pub fn Layout.demolish(edit self, number: Size) {
  // It gives back the offices in its bays, unless a lobby has those floors.
  claim if old @bank(number) is some(gone) {
    every bay: Bay {
      is_freed = gone.footprint.covers(bay) and @has_offices_on(bay.floor)
      @has_office(bay) == (old @has_office(bay) or is_freed)
    }
  }

  place = @place_of(number) else return
  _ = @banks.remove(place)
}

pub fn Layout.set_doors(edit self, number: Size, doors: Doors) {
  claim every bay: Bay { @has_office(bay) == old @has_office(bay) }

  place = @place_of(number) else return
  @banks[place] = @banks[place].with_doors(doors)
}

// Gives a bank a new footprint. It keeps its doors, and has one at each floor that it gains.
pub fn Layout.reshape(edit self, number: Size, footprint: Footprint) {
  claim if fails { identical(self, old self) }

  // It gives back the offices in its former bays, and takes those in its new ones.
  claim if succeeds and old @bank(number) is some(former) {
    every bay: Bay {
      is_freed = former.footprint.covers(bay) and @has_offices_on(bay.floor)
      @has_office(bay) == ((old @has_office(bay) or is_freed) and not footprint.covers(bay))
    }
  }

  // It stops at each floor that it gains, and wherever else in its new shafts it did before.
  claim if succeeds and old @bank(number) is some(former) {
    @bank(number) is some(bank)
      and (bank.kind, bank.footprint) == (former.kind, footprint)
      and every floor in footprint.bottom..=footprint.top {
        bank.stops_at(floor) == (former.stops_at(floor) or not former.footprint.spans(floor))
      }
  }

  // The lobbies and the other banks stay as they are.
  claim @sky_lobbies == old @sky_lobbies and @banks.size == old @banks.size
  claim every place, other in old @banks { other.number == number or @banks[place] == other }

  place = @place_of(number) else return
  var others = copy self
  former = others.banks.remove(place)
  if others.refusal(footprint) is some(refusal) { fail refusal }
  doors = bank.doors_where(floor => former.doors[floor] or not former.footprint.spans(floor))
  @banks[place] = Bank { ..former, footprint }.with_doors(doors)
}

// ## One layout for each tower

// Whether each bank has a twin in the other layout, with its letter, its cars and its stops.
spec fn Layout.has_banks_of(self, other: Layout) -> Bool {
  every theirs in other.banks {
    @banks.any(
      ours => (ours.number, ours.kind, ours.footprint)
          == (theirs.number, theirs.kind, theirs.footprint)
        and every floor: Floor { ours.stops_at(floor) == theirs.stops_at(floor) }
    )
  }
}

// Towers that an architect can't tell apart are equal, however they were reached. A trial is given
// nothing but the layout, and designs and results are looked up by it.
pub proof fn a_tower_has_one_layout(one: Layout, other: Layout) {
  require every floor: Floor { one.is_lobby(floor) == other.is_lobby(floor) }
  require one.has_banks_of(other) and other.has_banks_of(one)
  claim one == other
}
