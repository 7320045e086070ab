// How well the elevators have done in one day.
import ./tally { Tally }
import ./tower { Floor, WorkerId, levels }

pub const sample_seconds = 300

// A running mean of some times, in seconds.
pub data Mean { count: Int = 0, total: Int = 0 }

pub fn Mean.add(edit self, seconds: Int) {
  @count += 1
  @total += seconds
}

pub fn Mean.seconds(self) -> Int? {
  if @count == 0 { none } else { @total / @count }
}

// How the day has gone for those whose desks are on one floor.
pub data FloorScore { came_in: Int = 0, gave_up: Int = 0, journeys: Mean = Mean {} }

// A wait is for one car. A journey runs from the first call to the last floor, with its transfers.
// `queues` has the most people who were waiting at once, in each five minutes since midnight.
pub type Score {
  pub readonly date: Size,
  pub reached_desk: Int = 0,
  pub readonly gave_up: Int = 0,
  pub readonly waits: Mean = Mean {},
  pub readonly wait_lengths: Tally = Tally(),
  pub readonly journeys: Mean = Mean {},
  pub readonly floors: List<FloorScore> = List.filled(levels, FloorScore {}),
  pub waits_by_bank: Map<Size, Mean> = Map(),
  pub readonly queues: List<Int> = [],
}
  claim @floors.size == levels
  // The floors add up to the whole.
  claim @gave_up == @floors.sum(floor => floor.gave_up)
  claim @journeys.count == @floors.sum(floor => floor.journeys.count)
  claim @journeys.total == @floors.sum(floor => floor.journeys.total)
  // The longest wait and the 95% wait are taken from as many waits as the mean is.
  claim @waits.count == @wait_lengths.count

pub fn Score.new(date: Size) -> Score { Score { date } }

pub fn Score.add_arrival(edit self, worker: WorkerId) {
  @floors[tower.office_of(worker).floor].came_in += 1
}

pub fn Score.add_journey(edit self, worker: WorkerId, seconds: Int) {
  claim @journeys.count == old @journeys.count + 1
  claim @journeys.total == old @journeys.total + seconds
  claim every floor: Floor {
    floor == tower.office_of(worker).floor or @floors[floor] == (old @floors)[floor]
  }

  @journeys.add(seconds)
  @floors[tower.office_of(worker).floor].journeys.add(seconds)
}

pub fn Score.add_giving_up(edit self, worker: WorkerId) {
  claim @gave_up == old @gave_up + 1
  claim every floor: Floor {
    floor == tower.office_of(worker).floor or @floors[floor] == (old @floors)[floor]
  }

  @gave_up += 1
  @floors[tower.office_of(worker).floor].gave_up += 1
}

pub fn Score.add_wait(edit self, bank: Size, seconds: Size) {
  @waits.add(seconds)
  @wait_lengths.add(seconds)
  @waits_by_bank.get_or_insert(bank, Mean {}).add(seconds)
}

pub fn Score.waits_at(self, bank: Size) -> Mean { @waits_by_bank.get(bank) else Mean {} }

pub fn Score.note_queues(edit self, time_of_day: Size, waiting: Int) {
  sample = time_of_day / sample_seconds
  while @queues.size <= sample { @queues.push(0) }
  @queues[sample] = max(@queues[sample], waiting)
}
