import ../rules/agenda { day, hour }
import ../rules/bank { Footprint }
import ../rules/samples { first_day, with_banks }

// Runs a tower that has one car, and also returns how many floors that car has traveled.
fn weave_until(end: Int) -> (Loom, Int) {
  layout = with_banks([Footprint { left: 30, right: 30, bottom: 0, top: 8 }])
  var traffic = first_day(layout), loom = Loom(), climbed = 0
  while traffic.now() < end {
    traffic.tick()
    loom.watch(traffic.roll.lifts)
    climbed += (traffic.roll.lifts[0].car.height - traffic.roll.lifts[0].last_height).abs()
  }

  (loom, climbed / car.floor_height)
}

fn floors_in(thread: Thread) -> Int {
  (space.level_at(thread.to_y + 0.5) - space.level_at(thread.from_y + 0.5)).abs()
    .round()
    .to_int_clamped()
}

test "a car's threads join end to end, and cover all of its travel" {
  (loom, floors) = weave_until(day)
  expect loom.threads.sum(floors_in) == floors > 1000
  for k in 1..loom.threads.size {
    (earlier, later) = (loom.threads[k - 1], loom.threads[k])
    expect earlier.to_y == later.from_y
    expect later.rest == min(later.start - earlier.start - earlier.flight, longest_rest)
  }
}

test "the loom stands still overnight" {
  expect weave_until(day).0.clock == weave_until(day + 5 * hour).0.clock
}

test "old threads are forgotten before the loop comes round to them" {
  (loom, _) = weave_until(4 * day)
  expect loom.forgotten > 0 and loom.clock - loom.starts[0] < memory
}
