// What the close-up says about a lobby or a worker.
import ../rules/lift { Lift }
import ../rules/tower { Floor, WorkerId, street, worker_count }
import ../rules/traffic { Traffic }
import ./words { floor_name }

pub data Caption { title: Text = "", detail: Text = "" }

pub fn queue_length(lift: Lift, floor: Floor) -> Int {
  lift.waiting.count(booking => booking.trip.from == floor)
}

pub fn of_floor(traffic: Traffic, level: Floor) -> Caption {
  lobby = traffic.building.layout.lobby_at(level)
  floor = lobby else level
  waiting = traffic.roll.lifts.sum(lift => queue_length(lift, floor))
  Caption {
    title: if floor == street {
      "Street lobby"
    } else if lobby is not none {
      "Sky lobby {floor}"
    } else {
      "Floor {floor}"
    },
    detail: "{waiting.with_commas()} waiting",
  }
}

pub fn of_worker(traffic: Traffic, id: WorkerId) -> Caption {
  Caption {
    title: "Worker {(id + 1).with_commas()}, of floor {tower.office_of(id).floor}",
    detail: doing(traffic, id),
  }
}

fn doing(traffic: Traffic, id: WorkerId) -> Text {
  person = traffic.workers[id]
  match traffic.roll.census.activities[id] {
    :at_home => match traffic.building.office_of(id) {
      :open => "At home"
      :stranded => "At home, since no car leads to their floor"
      :demolished => "At home, since their desk was built over"
    }
    :out_to_lunch => "Out to lunch"
    :at_desk => "At their desk"
    :visiting => "Visiting a colleague on {floor_name(person.at.floor)}"
    :dining => "In the café"
    :on_stairs => "Walking down {person.at.floor} flights of stairs"
    :walking => "Walking{onward(traffic, id, person.at.floor)}"
    :waiting | :riding => in_a_lifts_care(traffic, id)
  }
}

fn in_a_lifts_care(traffic: Traffic, id: WorkerId) -> Text {
  proved require traffic.roll.census.activities[id].is_with_lift

  match traffic.roll.care_of(id) {
    :aboard(place, rider) => {
      name = traffic.roll.lifts[place].bank.name()
      "Riding {name} to {floor_name(rider.to)}{onward(traffic, id, rider.to)}"
    }
    :queuing(place, booking) => {
      lift = traffic.roll.lifts[place]
      (number, to) = (lift.column - lift.bank.footprint.left + 1, booking.trip.to)
      "Waiting for car {number} of {lift.bank.name()} to {floor_name(to)}{onward(traffic, id, to)}"
    }
  }
}

// The rides that they plan to take from this floor. Until they've set out for a bank, it's the one
// that's usually quickest.
fn onward(traffic: Traffic, id: WorkerId, from: Floor) -> Text {
  building = traffic.building
  goal = traffic.workers[id].goal.floor
  legs = match traffic.planned_leg(id) {
    some(first) => [first] + building.routes.journey(first.trip.to, goal)
    none => building.routes.journey(from, goal)
  }

  legs
    .map(leg => {
      bank = building.layout.bank(leg.bank) else panic("routes only use the layout's banks")
      ", then {bank.name()} to {floor_name(leg.trip.to)}"
    })
    .join("")
}

// The next worker from `first` on who is setting out on a journey, or failing that, who is inside.
pub fn someone_on_the_move(traffic: Traffic, first: WorkerId) -> WorkerId {
  var anyone_inside: WorkerId? = none
  for step in 0..worker_count {
    id = (first + step) % worker_count
    (activity, person) = (traffic.roll.census.activities[id], traffic.workers[id])
    if activity == :walking
        and person.at.floor != person.goal.floor
        and person.first_called_at is none {
      return id
    }

    if activity.is_inside and anyone_inside is none { anyone_inside = id }
  }

  anyone_inside else first
}
