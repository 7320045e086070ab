// Helpers for tests that need a layout, its traffic or its trial.
import ./agenda { Time, day, hour }
import ./bank { Footprint }
import ./blueprints { Blueprint }
import ./car { Kind }
import ./layout { Layout }
import ./outcome { Outcome }
import ./tower { Column, Floor }
import ./traffic { Traffic, first_light }
import ./trial { Trial }

// A blueprint with a bank added on each of these footprints.
pub fn with_banks(
  footprints: [Footprint],
  kind: Kind = :local,
  base: Blueprint = :empty,
) -> Layout {
  var layout = base.layout()
  for footprint in footprints {
    _ = layout.build(kind, footprint) catch _ { panic("there's no room") }
  }

  layout
}

pub fn with_two_car_local(base: Blueprint, left: Column, bottom: Floor, top: Floor) -> Layout {
  with_banks([Footprint { left, right: left + 1, bottom, top }], base: base)
}

pub fn with_lobby(floor: Int) -> Layout {
  var layout = Layout()
  layout.set_lobby(floor, true)
  layout
}

// A layout's traffic, as its first day begins.
pub fn first_day(layout: Layout) -> Traffic { Traffic.new(layout, first_light) }

pub fn run_until(edit traffic: Traffic, time: Time) {
  while traffic.now() < time { traffic.tick() }
}

pub fn sky_lobbies_at_nine() -> Traffic {
  var traffic = first_day(Blueprint.sky_lobbies.layout())
  run_until(edit traffic, 9 * hour)
  traffic
}

pub fn outcome_of(layout: Layout, stride: Size = day) -> Outcome {
  var trial = Trial.new(layout)
  loop {
    if trial.advance(stride) is :over(outcome) { return outcome }
  }
}
