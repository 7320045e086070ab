import random
import ./rules/agenda { day }
import ./rules/blueprints { Blueprint }
import ./rules/outcome { Outcome }
import ./rules/samples { outcome_of }
import ./rules/tinkering { tinker }

// A run is most of a day, so this tries a few seeds in place of hundreds of generated inputs.
test "of the layouts that are tried while the clock is stopped, only the last affects anyone" {
  set_time_limit(300s)
  var dice = random.new(each(0..4)), layout = Blueprint.sky_lobbies.layout(), previous = Layout()
  var hesitant = World.new(layout), decisive = copy hesitant
  while hesitant.traffic.now() < 18 * hour {
    at_pause = copy layout
    for _ in 0..=dice.below(4) {
      tinker(edit layout, edit previous, edit dice)
      hesitant.follow_plan(layout)
      hesitant.advance(0.0)
    }

    // Half of the time, it's all undone.
    if dice.below(2) == 0 { layout = at_pause }
    hesitant.follow_plan(layout)
    decisive.follow_plan(layout)

    seconds = F64(1 + dice.below(hour))
    hesitant.advance(seconds)
    decisive.advance(seconds)
    expect hesitant.traffic.building.layout == layout
    expect hesitant.traffic.today == decisive.traffic.today
    expect hesitant.traffic.roll.census == decisive.traffic.roll.census
    expect hesitant.traffic.roll.lifts == decisive.traffic.roll.lifts
  }
}

test "a trial gives what watching the first day does, at any pace, and its floors add up" {
  set_time_limit(300s)
  seed = each(0..6)
  var dice = random.new(seed), layout = Blueprint.all[seed % 3].layout()
  for _ in 0..8 { tinkering.edit_at_random(edit layout, edit dice) }
  var watched = World.new(layout)
  while watched.traffic.now() < day {
    watched.follow_plan(layout)
    watched.advance(dice.float() * 600.0)
  }

  (score, outcome) = (watched.traffic.past_days[0], outcome_of(layout, 1 + dice.below(hour)))
  expect outcome == Outcome.of(layout, score)
  expect outcome.floors.sum(floor => floor.journeys) == score.journeys.count > 0
  expect outcome.floors.sum(floor => floor.gave_up) == score.gave_up
}
