type Date = Int where 0 <= it < 100_000

test "a day begins after five, and ends at home before midnight" (worker: WorkerId, date: Date) {
  diary = Diary.new(worker, date * day)
  var next = Appointment { time: diary.arrival(), errand: :desk }
  expect 5 * hour < next.time - date * day < 13 * hour

  while next.errand != :home { next = diary.next_appointment(next.time) }
  expect 15 * hour < next.time - date * day < day
}

test "most people arrive between eight and half past nine" {
  arrivals = List.filled_by(4000, k => Diary.new(k * 10, 0).arrival())
  expect 3000 < arrivals.count(time => 8 * hour <= time <= 9 * hour + 30 * minute) < 3400
}

test "neighbors arrive closer together than strangers do" {
  times = List.filled_by(4000, worker => Diary.new(worker, 0).arrival())
  var neighbors = 0, strangers = 0
  for worker in 0..3000 {
    neighbors += (times[worker] - times[worker + 1]).abs()
    strangers += (times[worker] - times[worker + 1000]).abs()
  }

  expect neighbors * 10 < strangers * 9
}

test "someone who gets back late goes straight home" (worker: WorkerId) {
  late = day - minute
  expect Diary.new(worker, late).next_appointment(late) == Appointment { time: late, errand: :home }
}
