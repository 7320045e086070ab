// What each worker is doing, with a count for each activity, and the turnstiles at the street
// doors.
import ./tower { WorkerId, worker_count }

pub table Activity | is_inside: Bool | is_with_lift: Bool {
  at_home          | false           | false
  out_to_lunch     | false           | false
  walking          | true            | false
  waiting          | true            | true
  riding           | true            | true
  on_stairs        | true            | false
  at_desk          | true            | false
  visiting         | true            | false
  dining           | true            | false
}

pub type Census {
  pub readonly activities: List<Activity>,
  pub readonly entered: Int = 0,
  pub readonly left: Int = 0,
  counts: List<Int>,
} where activities.size == worker_count and counts.size == Activity.all.size
  claim every activity: Activity { @counts[Int(activity)] == @activities.count_of(activity) }
  // Everyone who has come in and hasn't gone out is doing something inside.
  claim @entered - @left == @activities.count(activity => activity.is_inside)

pub fn Census.new() -> Census {
  var counts = List.filled(Activity.all.size, 0)
  counts[Int(Activity.at_home)] = worker_count
  Census { activities: List.filled(worker_count, Activity.at_home), counts }
}

pub fn Census.count(self, activity: Activity) -> Int {
  claim result == @activities.count_of(activity)

  @counts[Int(activity)]
}

pub fn Census.record(edit self, worker: WorkerId, activity: Activity) {
  spec was_inside = (old @activities)[worker].is_inside
  claim @activities[worker] == activity
  claim every other: WorkerId {
    other == worker or @activities[other] == (old @activities)[other]
  }

  claim @entered == old @entered + (if activity.is_inside and not was_inside { 1 } else { 0 })
  claim every other: Activity {
    @count(other)
      == old @count(other) + Int(other == activity) - Int(other == (old @activities)[worker])
  }

  before = @activities[worker]
  if activity.is_inside and not before.is_inside { @entered += 1 }
  if before.is_inside and not activity.is_inside { @left += 1 }
  @counts[Int(before)] -= 1
  @counts[Int(activity)] += 1
  @activities[worker] = activity
}

test "going out to lunch passes the turnstiles both ways" {
  var census = Census()
  for activity in [Activity.walking, :at_desk, :out_to_lunch, :walking] {
    census.record(7, activity)
  }

  expect (census.entered, census.left) == (2, 1)
  expect (census.count(:walking), census.count(:at_desk), census.count(:at_home)) == (1, 0, 39_999)
}
