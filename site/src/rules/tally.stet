// Some times in whole seconds, kept as how many there were of each length.

pub type Tally { pub readonly count: Int = 0, by_seconds: List<Size> = [] }
  claim @count == @by_seconds.sum()
  claim if @by_seconds.last() is some(longest) { longest > 0 }

pub fn Tally.new() -> Tally { Tally {} }

// How many of the times were exactly so many seconds.
pub spec fn Tally.exactly(self, seconds: Int) -> Int {
  if 0 <= seconds < @by_seconds.size { @by_seconds[seconds] } else { 0 }
}

// How many of the times didn't exceed so many seconds.
pub spec fn Tally.within(self, seconds: Int) -> Int {
  @by_seconds[..min(max(seconds + 1, 0), @by_seconds.size)].sum()
}

pub fn Tally.add(edit self, seconds: Size) {
  claim @count == old @count + 1
  claim every length: Int {
    @exactly(length) == old @exactly(length) + Int(length == seconds)
  }

  if seconds >= @by_seconds.size { @by_seconds.grow_by(seconds + 1 - @by_seconds.size, 0) }
  @by_seconds[seconds] += 1
  @count += 1
}

pub fn Tally.longest(self) -> Int? {
  claim (result is none) == (@count == 0)
  claim if result is some(seconds) { @exactly(seconds) > 0 and @within(seconds) == @count }

  if @by_seconds.is_empty() { none } else { @by_seconds.size - 1 }
}

// The fewest seconds that at least 95% of the times don't exceed.
pub fn Tally.percentile_95(self) -> Int? {
  claim (result is none) == (@count == 0)
  claim if result is some(seconds) {
    @within(seconds - 1) * 100 < @count * 95 <= @within(seconds) * 100
  }

  var seen = 0
  for seconds, times in @by_seconds {
    invariant seen == @by_seconds[..seconds].sum() and (@count == 0 or seen * 100 < @count * 95)

    seen += times
    if seen * 100 >= @count * 95 { return seconds }
  }

  none
}
