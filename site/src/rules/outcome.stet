// What a trial found out about a layout.
import fields { Fields }
import json { Json }
import ./layout { Layout }
import ./score { Score }
import ./tower { Floor }

// The times are in whole seconds, as they're shown, and are none if there was nothing to measure.
pub data Figures {
  reached_desk: Int,
  gave_up: Int,
  mean_wait: Int? = none,
  wait_95: Int? = none,
  longest_wait: Int? = none,
  mean_journey: Int? = none,
}

pub data FloorFigures { key floor: Floor, gave_up: Int, journeys: Int, mean_journey: Int? }

pub FloorFigures is Fields

// `floors` leaves out those from which nobody came in.
pub data Outcome { layout: Layout, figures: Figures, floors: List<FloorFigures> }

pub Outcome is Json

pub fn Outcome.of(layout: Layout, score: Score) -> Outcome {
  claim result.layout == layout

  figures = Figures {
    reached_desk: score.reached_desk,
    gave_up: score.gave_up,
    mean_wait: score.waits.seconds(),
    wait_95: score.wait_lengths.percentile_95(),
    longest_wait: score.wait_lengths.longest(),
    mean_journey: score.journeys.seconds(),
  }

  var floors = List<FloorFigures>()
  for floor, own in score.floors {
    if own.came_in == 0 { continue }
    floors.push(FloorFigures {
      floor,
      gave_up: own.gave_up,
      journeys: own.journeys.count,
      mean_journey: own.journeys.seconds(),
    })
  }

  Outcome { layout, figures, floors }
}

pub fn Outcome.floor(self, floor: Floor) -> FloorFigures? {
  @floors.first_where(figures => figures.floor == floor)
}

// Whether one time is better than another, where none is the worst.
fn is_quicker(one: Int?, other: Int?) -> Bool {
  seconds = one else return false
  if other is some(rival) { seconds < rival } else { true }
}

pub fn Figures.beats(self, other: Figures) -> Bool {
  is_as_good = @reached_desk >= other.reached_desk
    and @gave_up <= other.gave_up
    and not is_quicker(other.mean_journey, @mean_journey)
  is_better = @reached_desk > other.reached_desk
    or @gave_up < other.gave_up
    or is_quicker(@mean_journey, other.mean_journey)
  is_as_good and is_better
}

// A design isn't written off for one that's worse in any of the three ways, or that only ties. Nor
// can designs beat each other in a ring.
pub proof fn beating_is_fair(one: Figures, other: Figures, third: Figures) {
  spec is_slower =
    other.mean_journey is some(rival) and (if one.mean_journey is some(seconds) { seconds > rival })
  spec is_worse = one.reached_desk < other.reached_desk or one.gave_up > other.gave_up or is_slower
  spec is_tie = one.reached_desk == other.reached_desk
    and one.gave_up == other.gave_up
    and one.mean_journey == other.mean_journey
  claim one.beats(other) == not (is_worse or is_tie)
  claim if one.beats(other) and other.beats(third) { one.beats(third) }
}

spec fn FloorFigures.is_worse_than(self, other: FloorFigures) -> Bool {
  if @gave_up != other.gave_up { return @gave_up > other.gave_up }
  if @mean_journey != other.mean_journey { return is_quicker(other.mean_journey, @mean_journey) }
  @floor < other.floor
}

// The five worst, with the very worst first.
pub fn Outcome.worst_floors(self) -> List<FloorFigures> {
  claim result.size == min(@floors.size, 5)
  claim every listed in result { @floors.has(listed) }
  claim every listed in result { result.count_of(listed) <= @floors.count_of(listed) }
  claim every later in 1..result.size { not result[later].is_worse_than(result[later - 1]) }
  claim every floor in @floors {
    result.has(floor) or every listed in result { not floor.is_worse_than(listed) }
  }

  var worst = @floors.sorted_by(
    it => (-it.gave_up, it.mean_journey is not none, -(it.mean_journey else 0), it.floor)
  )
  worst.truncate(5)
  worst
}
