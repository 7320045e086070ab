// Lemmas to show that a booking changes the plan's times just as its quote said.
part of itinerary

proof fn after_joined(kind: Kind, start: Progress, first: [Stop], second: [Stop]) {
  about after(kind, start, first + second)
  claim after(kind, start, first + second) == after(kind, after(kind, start, first), second)

  if second.size > 0 { after_joined(kind, start, first, second[..second.size - 1]) }
}

// Whether a stop has been put in at this place, on its own or merged with the one that was there.
spec fn is_added(before: [Stop], now: [Stop], added: Stop, place: Size) -> Bool {
  place <= before.size
    and place < now.size
    and now[..place] == before[..place]
    and now[place].mark == added.mark
    and takes_as_long(now[place..], [added] + before[place..])
}

// Two stops at one mark take as long as one stop for both crowds.
proof fn merging(one: Stop, other: Stop, both: Stop, rest: [Stop]) {
  require one.mark == other.mark == both.mark
  require both.boarding == one.boarding + other.boarding
  require both.leaving == one.leaving + other.leaving
  claim takes_as_long([both] + rest, [one] + ([other] + rest))

  prove every kind: Kind {
    every start: Progress {
      after(kind, start, [both] + rest) == after(kind, start, [one] + ([other] + rest))
    }
  } by {
    prove after(kind, start, [both]) == after(kind, after(kind, start, [one]), [other])
  }
}

proof fn after_same_start(shared: [Stop], one: [Stop], other: [Stop]) {
  require takes_as_long(one, other)
  claim takes_as_long(shared + one, shared + other)
}

proof fn adding_both(
  first: [Stop],
  second: [Stop],
  third: [Stop],
  boarding: Stop,
  leaving: Stop,
  boards_at: Size,
  leaves_at: Size,
) {
  require boards_at <= leaves_at
  require is_added(first, second, leaving, leaves_at)
    and is_added(second, third, boarding, boards_at)
  claim takes_as_long(
    third,
    first[..boards_at] + [boarding] + first[boards_at..leaves_at] + [leaving] + first[leaves_at..],
  )

  before = first[..boards_at]
  ahead = before + [boarding] + first[boards_at..leaves_at]
  after_same_start(before, third[boards_at..], [boarding] + second[boards_at..])
  after_same_start(ahead, second[leaves_at..], [leaving] + first[leaves_at..])
  prove third == before + third[boards_at..]
}

// Nobody gets in or out before the next stop, and those who do so there are the ones that it lists.
pub proof fn next_stop_is_first(plan: Itinerary) {
  claim every mark: Int { plan.boarding_at(mark) >= 0 and plan.leaving_at(mark) >= 0 }
  claim every mark: Int {
    if plan.stops.is_empty() or mark < plan.stops[0].mark {
      plan.boarding_at(mark) == 0 and plan.leaving_at(mark) == 0
    }
  }

  claim if plan.stops.first() is some(next) {
    plan.boarding_at(next.mark) == next.boarding
      and plan.leaving_at(next.mark) == next.leaving
      and plan.load_after(next.mark) == plan.load() - next.leaving + next.boarding
  }
}
