// The figures that the page shows, which are copied from the traffic a few times a second.
import ../rules/agenda { Time }
import ../rules/building { Office }
import ../rules/census { Activity }
import ../rules/score { Score }
import ../rules/traffic { Traffic }

pub data Readings {
  now: Time = 0,
  desks_by_office: List<Int> = List.filled(Office.all.size, 0),
  people_by_activity: List<Int> = List.filled(Activity.all.size, 0),
  entered: Int = 0,
  left: Int = 0,
  today: Score = Score { date: 0 },
}

pub var latest = Readings {}

pub fn take_from(traffic: Traffic) {
  @latest = Readings {
    now: traffic.now(),
    desks_by_office: Office.all.map(office => traffic.building.desks(office)),
    people_by_activity: Activity.all.map(activity => traffic.census.count(activity)),
    entered: traffic.census.entered,
    left: traffic.census.left,
    today: traffic.today,
  }
}

pub fn Readings.desks(self, office: Office) -> Int { @desks_by_office[Int(office)] }

pub fn Readings.people(self, activity: Activity) -> Int { @people_by_activity[Int(activity)] }
