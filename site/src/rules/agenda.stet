// Who has something to do at each second of the day. Only those who are due cost any work, which is
// what lets forty thousand people be simulated one by one.
import ./tower { WorkerId }

pub const minute = 60
pub const hour = 60 * minute
pub const day = 24 * hour

// Seconds since the first day's midnight.
pub type Time = Size

// The slots are used again each day, so nothing can be planned a whole day ahead.
pub type Agenda { slots: List<List<WorkerId>> } where slots.size == day

// Everyone is due at the start.
pub fn Agenda.new(start: Time) -> Agenda {
  claim every worker: WorkerId { result.holds(worker) == 1 }

  var agenda = Agenda { slots: List.filled(day, List<WorkerId>()) }
  for next in 0..tower.worker_count {
    invariant every worker: WorkerId {
      agenda.holds(worker) == (if worker < next { 1 } else { 0 })
    }

    agenda.add(next, start)
  }

  agenda
}

// How many times this worker is in the agenda.
pub spec fn Agenda.holds(self, worker: WorkerId) -> Int {
  claim result >= 0

  @slots.sum(slot => slot.count_of(worker))
}

pub fn Agenda.add(edit self, added: WorkerId, time: Time) {
  claim every worker: WorkerId {
    @holds(worker) == old @holds(worker) + (if worker == added { 1 } else { 0 })
  }

  @slots[time % day].push(added)
}

pub fn Agenda.next_due(self, time: Time) -> WorkerId? {
  claim if result is some(worker) { @holds(worker) > 0 }

  @slots[time % day].last()
}

// Returns false if the worker isn't due at that time.
pub fn Agenda.remove(edit self, removed: WorkerId, time: Time) -> Bool {
  claim if old @next_due(time) == removed { result }
  claim every worker: WorkerId {
    @holds(worker) == old @holds(worker) - (if result and worker == removed { 1 } else { 0 })
  }

  edit slot = @slots[time % day]
  place = slot.find_last_where(worker => worker == removed) else return false
  _ = slot.remove(place)
  true
}
