fn figures(reached_desk: Int, gave_up: Int, mean_journey: Int?) -> Figures {
  Figures { reached_desk, gave_up, mean_journey }
}

test "a design is beaten by one that's better in one way, and worse in none" {
  middling = figures(100, 5, 60)
  better = each(figures(101, 5, 60), figures(100, 4, 60), figures(100, 5, 59))
  expect better.beats(middling) and not middling.beats(better)

  rival = each(middling, figures(999, 6, 1), figures(99, 0, 1), figures(999, 0, 61))
  expect not rival.beats(middling) and not middling.beats(rival)
}

test "a dash is the worst journey, and waits don't come into it" {
  expect figures(0, 0, 9999).beats(figures(0, 0, none))
  expect not figures(9, 0, none).beats(figures(0, 0, 9999))
  expect not Figures { ..figures(1, 0, 9), mean_wait: 1 }.beats(Figures {
    ..figures(1, 0, 9),
    mean_wait: 8,
  })
}

test "the worst floors go by giving up, then by journey with a dash first, then from the bottom" {
  rows: List<(Floor, Int, Int?)> = [
    (9, 0, 500), (8, 0, 500), (1, 0, 499), (2, 3, 70), (3, 3, none), (4, 3, 80), (5, 4, 1),
  ]
  floors = rows.map(((floor, gave_up, mean_journey)) => FloorFigures {
    floor,
    gave_up,
    journeys: 1,
    mean_journey,
  })

  outcome = Outcome { layout: Layout(), figures: figures(0, 0, none), floors }
  expect outcome.worst_floors().map(worst => worst.floor) == [5, 3, 4, 2, 8]
}
