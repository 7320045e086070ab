// Lemmas to show that a car never comes sooner than it was quoted to.
part of itinerary

pub proof fn wait_is_as_quoted(plan: Itinerary, quote: Quote, kind: Kind, start: Progress) {
  require plan.is_timed_right(quote, kind, start)
  claim quote.wait
    == start.opened_at + wait_for(kind, start.floor, start.crowd, plan.stops, quote.pickup)

  pickup = Stop { mark: quote.pickup, boarding: 1 }
  wait_is_as_planned(kind, start, plan.stops, place_of(plan.stops, quote.pickup), pickup)
}

proof fn wait_is_as_planned(kind: Kind, start: Progress, stops: [Stop], place: Size, pickup: Stop) {
  require place <= stops.size and stops[..place].all(stop => stop.mark < pickup.mark)
  require place == stops.size or stops[place].mark >= pickup.mark
  decreases place
  claim after(kind, start, stops[..place] + [pickup]).opened_at
    == start.opened_at + wait_for(kind, start.floor, start.crowd, stops, pickup.mark)

  if place > 0 {
    rest = stops[1..][..place - 1] + [pickup]
    after_joined(kind, start, [stops[0]], rest)
    wait_is_as_planned(kind, after(kind, start, [stops[0]]), stops[1..], place - 1, pickup)
  }
}

// A crowd holds the car up for no longer than it takes to pass through the doors.
pub proof fn crowd_passes(
  kind: Kind,
  floor: Floor,
  crowd: Int,
  other: Int,
  seconds: Int,
  stops: [Stop],
  mark: Mark,
) {
  require seconds >= 0 and crowd <= other + seconds * kind.people_per_second
  decreases stops.size
  claim wait_for(kind, floor, crowd, stops, mark)
    <= seconds + wait_for(kind, floor, other, stops, mark)

  if stops.first() is some(next) {
    people = next.boarding + next.leaving
    crowd_passes(kind, floor, crowd + people, other + people, seconds, stops[1..], mark)
  }
}

// Stopping on the way saves no time.
proof fn detour(kind: Kind, floor: Floor, crowd: Int, added: Stop, stops: [Stop], mark: Mark) {
  require crowd >= 0 and (stops.is_empty() or added.mark <= stops[0].mark)
  claim wait_for(kind, floor, crowd, stops, mark)
    <= wait_for(kind, floor, crowd, [added] + stops, mark)

  (via, extra) = (floor_at(added.mark), added.boarding + added.leaving)
  prove ([added] + stops)[1..] == stops
  crowd_passes(kind, floor, crowd, crowd + extra, 0, stops, mark)
  car.no_shortcut(kind, floor, via, floor_at(mark))
  if stops.first() is some(next) {
    people = next.boarding + next.leaving
    passing = (crowd + kind.people_per_second - 1).floor_div(kind.people_per_second)
    car.no_shortcut(kind, floor, via, floor_at(next.mark))
    crowd_passes(kind, floor, crowd + people, people, passing, stops[1..], mark)
    crowd_passes(kind, via, people, extra + people, 0, stops[1..], mark)
  }
}

// Whether there's a new stop at this place, or more people at the one that was there.
spec fn has_more_at(before: [Stop], now: [Stop], place: Size) -> Bool {
  place <= before.size
    and place < now.size
    and now[..place] == before[..place]
    and (if now.size > before.size {
      now[place + 1..] == before[place..]
        and (place == before.size or now[place].mark <= before[place].mark)
    } else {
      now[place + 1..] == before[place + 1..]
        and now[place].mark == before[place].mark
        and now[place].boarding >= before[place].boarding
        and now[place].leaving >= before[place].leaving
    })
}

proof fn waits_longer(
  kind: Kind,
  floor: Floor,
  crowd: Int,
  before: [Stop],
  now: [Stop],
  place: Size,
  mark: Mark,
) {
  require crowd >= 0 and has_more_at(before, now, place)
  decreases place
  claim wait_for(kind, floor, crowd, before, mark) <= wait_for(kind, floor, crowd, now, mark)

  next = floor_at(now[0].mark)
  left_over = if next == floor { crowd } else { 0 }
  people = left_over + now[0].boarding + now[0].leaving
  if place > 0 {
    waits_longer(kind, next, people, before[1..], now[1..], place - 1, mark)
  } else if now.size > before.size {
    detour(kind, floor, crowd, now[0], before, mark)
  } else {
    crowd_passes(
      kind,
      next,
      left_over + before[0].boarding + before[0].leaving,
      people,
      0,
      now[1..],
      mark,
    )
  }
}

proof fn stopping_more(before: [Stop], now: [Stop], place: Size) {
  require has_more_at(before, now, place)
  claim is_no_quicker(now, before)

  prove every kind: Kind {
    every floor: Floor {
      every mark: Mark {
        wait_for(kind, floor, 0, now, mark) >= wait_for(kind, floor, 0, before, mark)
      }
    }
  } by {
    waits_longer(kind, floor, 0, before, now, place, mark)
  }
}
