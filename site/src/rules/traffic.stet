// The tower's day: it wakes each worker when they're due, and decides what they do next.
import ./agenda { Time, day, hour, minute }
import ./building { Building }
import ./census { Activity }
import ./diary { Diary, Errand, scramble }
import ./dispatcher { Rider }
import ./layout { Layout }
import ./roll { DoorEvent, Roll }
import ./routes { Leg }
import ./score { Score }
import ./tower { Trip, WorkerId, desks_per_bay, street, worker_count }
import ./worker { Place, Plan, Spot, Worker }

// Nobody books a car that's quoted a longer wait than this. Later calls can put stops ahead of
// theirs, so the real wait may be longer, and nobody leaves a queue because of that.
pub const patience = 20 * minute
const too_late_to_come_in = 16 * hour
const seconds_per_flight_of_stairs = 12

// The first day begins at this time, whether it's watched or on trial.
pub const first_light = 5 * hour

pub type Traffic {
  pub readonly building: Building,
  pub readonly roll: Roll,
  pub readonly workers: List<Worker>,
  pub readonly today: Score,
  pub readonly past_days: List<Score> = [],
}

pub fn Traffic.new(layout: Layout, start: Time) -> Traffic {
  var roll = Roll.new(start)
  roll.rebuild(layout.banks)
  Traffic {
    building: Building.new(layout),
    roll,
    workers: List.filled(worker_count, Worker { since: start, until: start }),
    today: Score.new(start / day),
  }
}

pub fn Traffic.now(self) -> Time { @roll.now }

// Moves on by one second.
pub fn Traffic.tick(edit self) {
  @wake_those_due()
  for event in @roll.tick() { @hear(event) }
  @wake_those_due()
  if @now() % day == 0 {
    @past_days.push(replace(edit @today, Score.new(@now() / day)))
  }

  @today.note_queues(@now() % day, @roll.census.count(:waiting))
}

// Changes the tower around the people who are in it.
pub fn Traffic.rebuild(edit self, layout: Layout) {
  before = replace(edit @building, Building.new(layout))
  @roll.rebuild(layout.banks)

  // A new bank may have been given an old one's number, but shouldn't get its record.
  @today.waits_by_bank.retain(
    (number, _) => before.layout.bank(number) is some(former)
      and layout.version_of(former) is not none
  )

  // Word of a change to their own office takes a while to reach people at home.
  for id in 0..worker_count {
    if @building.office_of(id) == before.office_of(id) { continue }
    match @roll.census.activities[id] {
      :at_home => @hasten(id, @now() + 1 + scramble(id) % (30 * minute))
      :at_desk if @building.office_of(id) == :demolished => @hasten(id, @now())
      else => {}
    }
  }

  // Whoever has lost their desk or their queue acts now, before another change can restore it.
  @wake_those_due()
}

fn Traffic.hasten(edit self, id: WorkerId, time: Time) {
  if time >= @workers[id].until { return }
  @roll.reschedule(id, @workers[id].until, time)
  @workers[id].until = time
}

fn Traffic.hear(edit self, event: DoorEvent) {
  match event.passage {
    :boarded(id) =>
      @today.add_wait(@roll.lifts[event.lift].bank.number, @now() - @workers[id].since)
    :released(id) => {
      lift = @roll.lifts[event.lift]
      edit rider = @workers[id]
      rider.at = Place { floor: lift.car.floor, spot: lift.column * desks_per_bay + 2 }
      if rider.at.floor == rider.goal.floor and rider.first_called_at is some(start) {
        @today.add_journey(id, @roll.now - start)
      }
    }
  }
}

// ## Deciding what to do

// Each of the functions below ends by giving the worker to a lift, or a later time in the agenda.
fn Traffic.wake_those_due(edit self) {
  while @roll.next_due() is some(id) {
    match @roll.census.activities[id] {
      :at_home => @consider_coming_in(id)
      :at_desk if @building.office_of(id) == :demolished => @begin(id, :home)
      :at_desk => @begin(id, copy @workers[id].errand)
      :out_to_lunch | :dining | :visiting => @begin(id, :desk)
      :on_stairs => @leave_stairs(id)
      :walking => @carry_on(id)
      :waiting | :riding => never
    }
  }
}

fn Traffic.consider_coming_in(edit self, id: WorkerId) {
  now = @now()
  midnight = now - now % day
  arrival = Diary.new(id, now).arrival()
  if now < arrival { return @spend(id, :at_home, arrival - now) }

  has_been_in = @workers[id].last_came_in is some(time) and time >= midnight
  if has_been_in or now > midnight + too_late_to_come_in or @building.office_of(id) != :open {
    return @spend(id, :at_home, midnight + day + scramble(id) % hour - now)
  }

  @today.add_arrival(id)
  @workers[id].last_came_in = now
  @workers[id].has_sat_down = false
  @workers[id].at = worker.street_door(id)
  @begin(id, :desk)
}

fn Traffic.begin(edit self, id: WorkerId, errand: Errand) {
  goal = @goal_of(id, errand) else return @sit_down(id)
  edit person = @workers[id]
  (person.errand, person.goal, person.first_called_at) = (errand, goal, none)
  @carry_on(id)
}

// It's none for a visit to someone who has no office to be visited in.
fn Traffic.goal_of(self, id: WorkerId, errand: Errand) -> Place? {
  floor = @workers[id].at.floor
  match errand {
    :desk => worker.desk_of(id)
    :visit(host) => if @building.office_of(host) == :open { worker.desk_of(host) } else { none }
    :cafe => worker.cafe_table(id, @building.cafe_for(floor))
    :stairs => worker.from_edge(id, floor, 0)
    :lunch_out | :home => worker.street_door(id)
  }
}

// Takes the next step toward the goal.
fn Traffic.carry_on(edit self, id: WorkerId) {
  (at, goal) = (@workers[id].at, @workers[id].goal)
  if at == goal { return @arrive(id) }
  if at.floor == goal.floor { return @walk(id, goal.spot) }

  next = @planned_leg(id) else @choose_leg(id)
  @workers[id].plan = none
  leg = next else return @give_up(id)
  bank = @building.layout.bank(leg.bank) else panic("the cars in service are the layout's")
  if not bank.serves(leg.trip) { panic("a ride is only chosen in a bank that serves it") }
  spot = worker.call_point(id, bank.footprint)
  if at.spot == spot { return @call_car(id, leg.trip) }
  @workers[id].plan = Plan { bank: bank.number, footprint: bank.footprint, to: leg.trip.to }
  @walk(id, spot)
}

// The ride that they've set out for, unless a rebuild has taken its bank, its doors or its use.
pub fn Traffic.planned_leg(self, id: WorkerId) -> Leg? {
  person = @workers[id]
  plan = try person.plan
  layout = @building.layout
  bank = try layout.bank(plan.bank)
  trip = Trip { from: person.at.floor, to: plan.to }
  leads_to_goal = trip.to == person.goal.floor
    or (layout.is_lobby(trip.to) and @building.routes.connects(trip.to, person.goal.floor))
  is_possible = bank.is_found_at(plan.bank, plan.footprint) and bank.serves(trip) and leads_to_goal
  if is_possible { Leg { bank: bank.number, trip } } else { none }
}

// The route is looked up afresh for each ride, since the tower may have changed.
fn Traffic.choose_leg(self, id: WorkerId) -> Leg? {
  spec at = @workers[id].at
  claim result?.trip == @building.routes.next_leg(at.floor, @workers[id].goal.floor)?.trip
  claim if result is some(leg) and @building.layout.banks.count(bank => bank.serves(leg.trip)) > 1 {
    dispatcher.is_best_bank(leg.bank, @roll.lifts, Rider {
      worker: id,
      spot: at.spot,
      trip: leg.trip,
    })
  }

  leg = try @building.routes.next_leg(@workers[id].at.floor, @workers[id].goal.floor)

  // Quotes are most of a day's work, so none is asked for unless there's a choice.
  if @building.layout.banks.count(bank => bank.serves(leg.trip)) <= 1 { return leg }
  best = dispatcher.best_bank(@roll.lifts, @rider(id, leg.trip)) else panic("every bank has cars")
  Leg { ..leg, bank: best }
}

fn Traffic.rider(self, id: WorkerId, trip: Trip) -> Rider {
  Rider { worker: id, spot: @workers[id].at.spot, trip }
}

fn Traffic.call_car(edit self, id: WorkerId, trip: Trip) {
  // People call from the floor that they're on, and ride to their goal's floor or to a lobby. They
  // have walked to a bank that has doors at both floors.
  proved require id < @workers.size and trip.from == @workers[id].at.floor
  proved require trip.to == @workers[id].goal.floor or @building.layout.is_lobby(trip.to)
  proved require @building.layout.banks.any(
    bank => bank.serves(trip) and @workers[id].at.spot == worker.call_point(id, bank.footprint)
  )
  spec caller = Rider { worker: id, spot: (old @workers)[id].at.spot, trip }
  claim Roll.hail(rider: caller) called
  claim before Roll.hail(_, _, limit) { limit == 20 * 60 }
  claim before Traffic.give_up(_, _) { Roll.hail(rider: caller) returned none }

  if @roll.hail(@rider(id, trip), patience) is none { return @give_up(id) }
  edit person = @workers[id]
  person.since = @roll.now
  person.first_called_at = person.first_called_at else @roll.now
}

// Lunch or a visit can be skipped. Anyone else who can't get a car walks down, and goes home.
fn Traffic.give_up(edit self, id: WorkerId) {
  floor = @workers[id].at.floor
  if floor == worker.desk_of(id).floor and @workers[id].errand != :home { return @begin(id, :desk) }
  @today.add_giving_up(id)
  @begin(id, if floor == street { :home } else { :stairs })
}

fn Traffic.arrive(edit self, id: WorkerId) {
  extra = scramble(id) % (20 * minute)
  match @workers[id].errand {
    :desk if @building.office_of(id) == :demolished => @begin(id, :home)
    :desk => @sit_down(id)
    :visit(_) => @spend(id, :visiting, 15 * minute + extra)
    :cafe => @spend(id, :dining, 15 * minute + extra)
    :lunch_out => @spend(id, :out_to_lunch, 25 * minute + extra)
    :stairs => @spend(id, :on_stairs, @workers[id].at.floor * seconds_per_flight_of_stairs)
    :home => @spend(id, :at_home, hour)
  }
}

fn Traffic.sit_down(edit self, id: WorkerId) {
  now = @now()
  edit person = @workers[id]
  if not person.has_sat_down { @today.reached_desk += 1 }
  next = Diary.new(id, now).next_appointment(now)
  (person.has_sat_down, person.errand) = (true, next.errand)
  @spend(id, :at_desk, max(next.time - now, 1))
}

fn Traffic.leave_stairs(edit self, id: WorkerId) {
  @workers[id].at = worker.from_edge(id, street, worker.wing_columns * desks_per_bay)
  @begin(id, :home)
}

fn Traffic.walk(edit self, id: WorkerId, to: Spot) {
  from = replace(edit @workers[id].at.spot, to)
  @workers[id].came_from = from
  @spend(id, :walking, worker.walking_seconds(id, from, to))
}

fn Traffic.spend(edit self, id: WorkerId, activity: Activity, seconds: Int) {
  require 0 < seconds < day
  proved require not activity.is_with_lift

  now = @now()
  @roll.occupy(id, activity, now + seconds)
  (@workers[id].since, @workers[id].until) = (now, now + seconds)
}
