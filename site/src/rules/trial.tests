import ./blueprints { Blueprint }
import ./outcome { Figures }
import ./samples { outcome_of, with_two_car_local }

fn time(minutes: Int, seconds: Int) -> Int? { minutes * 60 + seconds }

fn times(figures: Figures) -> List<Int?> {
  [figures.mean_wait, figures.wait_95, figures.longest_wait, figures.mean_journey]
}

// If these ever have to change, so does `edition`.
test "each furnished blueprint's trial has its known figures" {
  set_time_limit(120s)
  (blueprint, reached_desk, expected) = each(
    (Blueprint.sky_lobbies, 30_820, [time(1, 10), time(5, 6), time(16, 23), time(3, 19)]),
    (Blueprint.relay, 31_788, [time(1, 7), time(3, 52), time(14, 44), time(4, 9)]),
    (Blueprint.direct, 21_000, [time(1, 29), time(5, 38), time(18, 3), time(2, 52)]),
  )
  figures = outcome_of(blueprint.layout()).figures
  expect (figures.reached_desk, figures.gave_up) == (reached_desk, 0)
  expect times(figures) == expected
}

test "the empty shell has nothing to measure, and no floors" {
  outcome = outcome_of(Layout())
  expect outcome.figures == Figures { reached_desk: 0, gave_up: 0 } and outcome.floors.is_empty()
}

test "the worst floors of Sky lobbies begin with 113, and 120 loses a tie" {
  set_time_limit(120s)
  outcome = outcome_of(Blueprint.sky_lobbies.layout())
  expect outcome.worst_floors().map(it => it.floor) == [113, 124, 125, 121, 105]
  expect outcome.worst_floors().map(it => it.mean_journey)
    == [time(6, 28), time(6, 6), time(5, 54), time(5, 53), time(5, 44)]
  expect outcome.floor(120)?.mean_journey == time(5, 44)
  expect outcome.floors.sum(it => it.journeys) == 91_732
  expect outcome.floors.size == 194 and outcome.floor(101) is none
}

test "two cars for forty floors leave most people to give up" {
  set_time_limit(120s)
  outcome = outcome_of(with_two_car_local(:empty, 30, 0, 40))
  expect (outcome.figures.reached_desk, outcome.figures.gave_up) == (3137, 7185)
  expect times(outcome.figures) == [time(11, 10), time(20, 36), time(31, 47), time(12, 5)]

  worst = outcome.worst_floors()
  expect worst.map(it => it.floor) == [24, 37, 17, 40, 23]
  expect worst.map(it => it.gave_up) == [212, 208, 203, 203, 203]
  expect worst[2..].map(it => it.mean_journey) == [time(14, 35), time(13, 11), time(12, 44)]
}

test "a local from 100 to 125 leaves floor 200 as the worst" {
  set_time_limit(120s)
  outcome = outcome_of(with_two_car_local(:sky_lobbies, 34, 100, 125))
  expect outcome.figures.reached_desk == 30_628 and outcome.figures.mean_journey == time(2, 58)
  worst = outcome.worst_floors()[0]
  expect worst.floor == 200 and worst.mean_journey == time(5, 22)
}

test "a trial's progress is the share of its day, and it ends at midnight" {
  var trial = Trial.new(Layout())
  expect trial.advance(19 * 1800) == :under_way(50)
  expect trial.advance(19 * 1800 - 1) == :under_way(99)
  expect trial.advance(1800) is :over(_) and trial.traffic.now() == day
}
