fn tally_of(times: [u8]) -> Tally {
  var tally = Tally()
  for seconds in times { tally.add(seconds) }
  tally
}

test "one long time in twenty is beyond the 95%, and one in nineteen isn't" {
  expect tally_of(List.filled(19, u8(7)) + [200]).percentile_95() == 7
  expect tally_of(List.filled(18, u8(7)) + [200]).percentile_95() == 200
}

test "no times give nothing to measure, but times of no seconds do" {
  expect Tally().percentile_95() is none and Tally().longest() is none
  expect tally_of([0, 0]).percentile_95() == 0 and tally_of([0, 0]).longest() == 0
}

test "a tally agrees with the list of its times" (times: List<u8>) {
  enough = times.filter(limit => times.count(time => time <= limit) * 20 >= times.size * 19)
  expect tally_of(times).percentile_95() == enough.min().map(seconds => Int(seconds))
  expect tally_of(times).longest() == times.max().map(seconds => Int(seconds))
}
