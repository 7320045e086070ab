// How fast the tower's clock runs.
import ../rules/agenda { Time, day, hour, minute }

// `rate` is the tower's seconds to each real one.
pub table Pace | rate: Int {
  stroll       | 5
  walk         | 30
  run          | 120
  sprint       | 600
}

// The night, and any time that's skipped, go by at this rate.
const hurried_rate = 2400.0

pub table Period | title: Str     | begins: Int {
  night          | "Night"        | 0
  morning        | "Morning rush" | 7 * hour + 30 * minute
  forenoon       | "Mid-morning"  | 10 * hour
  lunch          | "Lunch"        | 11 * hour + 50 * minute
  afternoon      | "Afternoon"    | 14 * hour
  evening        | "Evening rush" | 16 * hour + 45 * minute
  overtime       | "Working late" | 19 * hour
  bedtime        | "Night"        | 20 * hour
}

pub fn Period.at(time: Time) -> Period {
  Period.all.last_where(period => period.begins <= time % day) else :night
}

// The next of the three busy periods to begin.
pub fn next_rush(now: Time) -> Time {
  midnight = now - now % day
  starts = [Period.morning, :lunch, :evening].map(period => midnight + period.begins)
  starts.first_where(start => start > now) else starts[0] + day
}

pub data Tempo { pace: Pace = :walk, is_paused: Bool = false, skip_to: Time = 0 }

// How far the tower's clock moves in so many real seconds.
pub fn Tempo.seconds_in(self, real_seconds: F64, now: Time) -> F64 {
  if now < @skip_to { return min(real_seconds * hurried_rate, F64(@skip_to - now)) }
  if @is_paused { return 0.0 }
  real_seconds * (if Period.at(now) is :night | :bedtime { hurried_rate } else { F64(@pace.rate) })
}

expect next_rush(9 * hour) == 11 * hour + 50 * minute
expect next_rush(11 * hour + 50 * minute) == 16 * hour + 45 * minute
expect next_rush(day + 22 * hour) == 2 * day + 7 * hour + 30 * minute

test "a skip stops on time, even while paused, and nights hurry unless paused" {
  paused = Tempo { is_paused: true, skip_to: 12 * hour }
  expect paused.seconds_in(1.0, 12 * hour - 7) == 7.0
  expect paused.seconds_in(1.0, 12 * hour) == 0.0 and paused.seconds_in(1.0, 23 * hour) == 0.0
  expect Tempo {}.seconds_in(0.5, 9 * hour) == 15.0
  expect Tempo {}.seconds_in(0.5, 23 * hour) == 1200.0
}
