// How well the elevators have done in one day.

pub const sample_seconds = 300

// A running mean of some times, in seconds.
pub data Mean { count: Int = 0, total: Int = 0 }

pub fn Mean.add(edit self, seconds: Int) {
  @count += 1
  @total += seconds
}

pub fn Mean.seconds(self) -> Int? {
  if @count == 0 { none } else { @total / @count }
}

// A wait is for one car. A journey runs from the first call to the last floor, with its transfers.
// `queues` has the most people who were waiting at once, in each five minutes since midnight.
pub data Score {
  date: Size,
  reached_desk: Int = 0,
  gave_up: Int = 0,
  waits: Mean = Mean {},
  journeys: Mean = Mean {},
  waits_by_bank: Map<Size, Mean> = Map(),
  queues: List<Int> = [],
}

pub fn Score.add_wait(edit self, bank: Size, seconds: Int) {
  @waits.add(seconds)
  @waits_by_bank.get_or_insert(bank, Mean {}).add(seconds)
}

pub fn Score.waits_at(self, bank: Size) -> Mean { @waits_by_bank.get(bank) else Mean {} }

pub fn Score.note_queues(edit self, time_of_day: Size, waiting: Int) {
  sample = time_of_day / sample_seconds
  while @queues.size <= sample { @queues.push(0) }
  @queues[sample] = max(@queues[sample], waiting)
}
