// The figures that the page shows, which are copied from the traffic a few times a second.
import widgets/toasts
import ../rules/agenda { Time }
import ../rules/building { Office }
import ../rules/census { Activity }
import ../rules/score { Score }
import ../rules/traffic { Traffic }
import ./words

pub data Readings {
  now: Time = 0,
  desks_by_office: List<Int> = List.filled(Office.all.size, 0),
  people_by_activity: List<Int> = List.filled(Activity.all.size, 0),
  entered: Int = 0,
  left: Int = 0,
  today: Score = Score.new(0),
}

pub var latest = Readings {}
pub var past_days: List<Score> = []

pub fn take_from(traffic: Traffic) {
  @latest = Readings {
    now: traffic.now(),
    desks_by_office: Office.all.map(office => traffic.building.desks(office)),
    people_by_activity: Activity.all.map(activity => traffic.roll.census.count(activity)),
    entered: traffic.roll.census.entered,
    left: traffic.roll.census.left,
    today: traffic.today,
  }

  // A replay starts the days again.
  @past_days.truncate(traffic.past_days.size)
  for score in traffic.past_days[@past_days.size..] {
    @past_days.push(score)
    toasts.show(verdict(score), duration: 8s)
  }
}

fn verdict(score: Score) -> Text {
  if score.reached_desk == 0 {
    return "Day {score.date + 1} is over, and nobody got to a desk."
  }

  "Day {score.date + 1} is over. {score.reached_desk.with_commas()} got to a desk, and the mean journey took {words.duration(score.journeys.seconds())}."
}

pub fn Readings.desks(self, office: Office) -> Int { @desks_by_office[Int(office)] }

pub fn Readings.people(self, activity: Activity) -> Int { @people_by_activity[Int(activity)] }
