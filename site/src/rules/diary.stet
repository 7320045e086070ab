// What a worker means to do on a given day. It's worked out from their number and the date, so
// nothing is stored, and two layouts can be compared on the very same day.
import ./agenda { Time, day, hour, minute }
import ./tower { WorkerId, worker_count }

const team_size = 88

pub type Errand = desk | visit(colleague: WorkerId) | cafe | lunch_out | stairs | home

pub data Appointment { time: Time, errand: Errand }

pub type Diary { worker: WorkerId, date: Size }

pub fn Diary.new(worker: WorkerId, now: Time) -> Diary { Diary { worker, date: now / day } }

// Each thing that's left to chance has dice of its own.
type Dice = habit | arrival | lunch_place | lunch_time | departure | overtime | visit | colleague

pub fn Diary.arrival(self) -> Time {
  spread = if @roll(:habit, 100) < 15 { 58 * minute } else { 22 * minute }
  @around(8 * hour + 40 * minute + @team_shift(), spread, :arrival)
}

fn Diary.departure(self) -> Time {
  overtime = if @roll(:overtime, 100) < 9 { @roll(:overtime, 4 * hour, throw: 1) } else { 0 }
  @around(17 * hour + 30 * minute + @team_shift(), 28 * minute, :departure) + overtime
}

// Neighbors are in a team, which keeps early or late hours together. So the windows light in
// streaks, and the cars' loads change through the rush.
fn Diary.team_shift(self) -> Int { scramble(@worker / team_size) % (80 * minute) - 40 * minute }

// The next reason to leave the desk. Anything that was missed is skipped, except for going home.
pub fn Diary.next_appointment(self, now: Time) -> Appointment {
  if @visit(0, 10 * hour) is some(visit) and visit.time > now { return visit }
  if @lunch() is some(lunch) and lunch.time > now { return lunch }
  if @visit(1, 14 * hour + 15 * minute) is some(visit) and visit.time > now { return visit }

  Appointment { time: max(@departure(), now), errand: :home }
}

// Most people eat at their desks.
fn Diary.lunch(self) -> Appointment? {
  time = @around(12 * hour + 25 * minute, 30 * minute, :lunch_time)
  match @roll(:lunch_place, 100) {
    0..=21 => Appointment { time, errand: :cafe }
    22..=35 => Appointment { time, errand: :lunch_out }
    else => none
  }
}

// Most visits are to a colleague within a dozen floors, and some are to anywhere in the tower.
fn Diary.visit(self, throw: Int, earliest: Int) -> Appointment? {
  chance = @roll(:visit, 100, throw)
  if chance >= 10 { return none }
  reach = if chance < 2 { worker_count } else { 2400 }
  colleague = try WorkerId.of(@worker + @roll(:colleague, 2 * reach, throw) - reach)
  time = @date * day + earliest + @roll(:visit, 100 * minute, throw + 2)
  Appointment { time, errand: :visit(colleague) }
}

// The sum of three dice makes a bell curve, whose standard deviation is `spread`.
fn Diary.around(self, time_of_day: Int, spread: Int, dice: Dice) -> Time {
  var time = @date * day + time_of_day
  for throw in 0..3 { time += @roll(dice, 2 * spread, throw) - spread }
  time
}

fn Diary.roll(self, dice: Dice, sides: Int, throw: Int = 0) -> Size {
  scramble(scramble(@date * worker_count + @worker) + Int(dice) * 4 + throw) % sides
}

// A number that looks random, and depends on the seed alone.
pub fn scramble(seed: Int) -> Size {
  var bits = u32.wrap(seed)
  bits = (bits ^ (bits >> 16)) *% 0x7feb352d
  bits = (bits ^ (bits >> 15)) *% 0x846ca68b
  bits ^ (bits >> 16)
}
