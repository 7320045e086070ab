// A trial runs a layout's first day unseen, in traffic of its own.
import ./agenda { day }
import ./layout { Layout }
import ./outcome { Outcome }
import ./traffic { Traffic, first_light }

// Raise this when a change to the rules alters any first day, and saved results will be redone.
pub const edition = 2

pub type Trial { traffic: Traffic }

pub type TrialState = under_way(percent: Int) | over(Outcome)

pub fn Trial.new(layout: Layout) -> Trial { Trial { traffic: Traffic.new(layout, first_light) } }

// Runs on by so many of the tower's seconds, but not past midnight.
pub fn Trial.advance(edit self, seconds: Size) -> TrialState {
  until = min(@traffic.now() + seconds, day)
  while @traffic.now() < until { @traffic.tick() }
  if until < day {
    return :under_way((until - first_light) * 100 / (day - first_light))
  }

  :over(Outcome.of(@traffic.building.layout, @traffic.past_days[0]))
}
