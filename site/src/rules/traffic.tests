import random { Rng }
import ./bank { Bank, Footprint }
import ./blueprints { Blueprint }
import ./car { Kind }
import ./lift { Booking, Lift }
import ./samples { first_day, run_until, sky_lobbies_at_nine, with_banks }
import ./score { FloorScore, Mean }
import ./tower { Bay, Floor }
import ./tinkering { edit_at_random, move_top, tinker }

// That the census agrees with the cars is proved too. That people are where it says is only tested.
fn audit(traffic: Traffic) {
  census = traffic.roll.census
  for lift in traffic.roll.lifts {
    expect lift.car.aboard.all(rider => census.activities[rider.worker] == :riding)
    expect lift.waiting.all(booking => census.activities[booking.worker] == :waiting)
    expect lift.waiting.all(
      booking => traffic.workers[booking.worker].at.floor == booking.trip.from
    )
    expect lift.bank.footprint.spans(lift.car.floor)
    expect lift.is_retired or traffic.building.layout.banks.has(lift.bank)
  }

  expect traffic.roll.lifts.count(lift => not lift.is_retired)
    == traffic.building.layout.banks.sum(bank => bank.footprint.width())

  expect census.count(:riding) == traffic.roll.lifts.sum(lift => lift.car.aboard.size)
  expect census.count(:waiting) == traffic.roll.lifts.sum(lift => lift.waiting.size)

  for id, activity in census.activities {
    person = traffic.workers[id]
    if not activity.is_inside { expect person.at.floor == street }
    if activity == :at_desk { expect person.at == worker.desk_of(id) }
    if not activity.is_with_lift { expect person.until >= traffic.now() }
  }
}

fn run_audited(edit traffic: Traffic, until: Time) {
  while traffic.now() < until {
    run_until(edit traffic, min(traffic.now() + 10 * minute, until))
    audit(traffic)
  }
}

fn expect_everyone_home(traffic: Traffic) {
  expect traffic.roll.census.count(:at_home) == worker_count
  expect traffic.roll.census.entered == traffic.roll.census.left
}

// One car can't cope with so many floors.
const long_shaft = Footprint { left: 30, right: 30, bottom: street, top: 60 }

test "in each furnished tower, everyone who has a desk gets to it and gets home again" {
  set_time_limit(120s)
  layout = each(Blueprint.sky_lobbies, Blueprint.relay, Blueprint.direct).layout()
  var traffic = first_day(layout)
  run_audited(edit traffic, day + hour)

  expect_everyone_home(traffic)
  score = traffic.past_days[0]
  expect score.reached_desk == traffic.building.desks(:open) > 20_000
  expect score.queues.size == 288 and score.queues[9 * 12] > 200 and score.queues[23 * 12] < 5
  expect score.journeys.count > 2 * score.reached_desk and score.waits.count >= score.journeys.count
  expect score.gave_up == 0 and traffic.today.reached_desk == 0
}

// No two banks of a blueprint share two floors, so nobody has a choice of banks.
test "each blueprint's first day has its known waits and journeys, to the second" {
  set_time_limit(120s)
  (blueprint, means, totals) = each(
    (Blueprint.sky_lobbies, (70, 199), (10_235_417, 18_318_045)),
    (Blueprint.relay, (67, 249), (13_025_820, 23_712_007)),
    (Blueprint.direct, (89, 172), (5_601_089, 10_524_782)),
  )
  var traffic = first_day(blueprint.layout())
  run_until(edit traffic, day)

  score = traffic.past_days[0]
  expect score.waits.seconds() == means.0 and score.journeys.seconds() == means.1
  expect (score.waits.total, score.journeys.total) == totals
}

test "there's a morning rush, a lunch and an evening rush, with lulls between them" {
  set_time_limit(120s)
  var traffic = first_day(Blueprint.sky_lobbies.layout()), riding = List<Int>()
  for minutes in [8 * 60 + 45, 11 * 60, 12 * 60 + 45, 15 * 60, 17 * 60 + 30] {
    run_until(edit traffic, minutes * minute)
    riding.push(traffic.roll.census.count(:riding))
    expect (traffic.roll.census.count(:dining) > 1000) == (minutes == 12 * 60 + 45)
  }

  expect riding[0] > 3 * riding[1] and riding[2] > 2 * riding[1] and riding[4] > 3 * riding[3]
}

test "a wait runs from the call to boarding, and a journey to the last floor" {
  layout = with_banks([Footprint { left: 30, right: 30, bottom: street, top: 9 }])
  var traffic = first_day(layout), waiting = 0, riding = 0
  while traffic.today.journeys.count < 5
      or traffic.roll.census.count(:waiting) + traffic.roll.census.count(:riding) > 0 {
    traffic.tick()
    waiting += traffic.roll.census.count(:waiting)
    riding += traffic.roll.census.count(:riding)
  }

  expect traffic.today.waits.total == waiting > 0
  expect traffic.today.journeys.total == waiting + riding
}

test "each journey and each giving up counts to the floor of the worker's desk, wherever it ends" {
  set_time_limit(120s)
  layout = with_banks([Footprint { left: 30, right: 30, bottom: street, top: 14 }])
  var traffic = first_day(layout), floors = List.filled(tower.levels, FloorScore {})

  // This watches the census, and not the score. With one car, each journey is a single ride.
  var called_at = Map<WorkerId, Time>(), quitters = Set<WorkerId>()
  while traffic.now() < day {
    traffic.tick()
    for booking in traffic.roll.lifts[0].waiting {
      _ = called_at.get_or_insert(booking.worker, traffic.now())
    }

    for id, start in copy called_at {
      if traffic.roll.census.activities[id].is_with_lift { continue }
      floors[tower.office_of(id).floor].journeys.add(traffic.now() - start)
      _ = called_at.swap_remove(id)
    }

    // The shortest walk down the stairs takes twelve seconds.
    if traffic.now() % 10 > 0 or traffic.roll.census.count(:on_stairs) == 0 { continue }
    for id in 0..14 * 256 {
      if traffic.roll.census.activities[id] == :on_stairs { quitters.add(id) }
    }
  }

  for id, person in traffic.workers {
    if person.last_came_in is none { continue }
    edit floor = floors[tower.office_of(id).floor]
    floor.came_in += 1
    if quitters.has(id) or not person.has_sat_down { floor.gave_up += 1 }
  }

  expect traffic.past_days[0].floors == floors
  expect traffic.past_days[0].gave_up > 100
}

test "people come back the next day" {
  set_time_limit(120s)
  var traffic = first_day(with_banks([long_shaft]))
  run_until(edit traffic, day + 10 * hour)
  expect traffic.today.date == 1 and traffic.roll.census.count(:at_desk) > 500
}

test "when one car can't cope, people give up, and still all get home" {
  set_time_limit(120s)
  var traffic = first_day(with_banks([long_shaft]))
  run_audited(edit traffic, day + hour)
  expect traffic.past_days[0].gave_up > 5000
  expect_everyone_home(traffic)
}

test "later calls can stretch a wait past twenty minutes, and nobody leaves the queue" {
  set_time_limit(120s)
  layout = with_banks([Footprint { left: 29, right: 34, bottom: street, top: 200 }])
  var traffic = first_day(layout), overdue = Set<WorkerId>(), stayed = 0
  while traffic.now() < 10 * hour {
    traffic.tick()
    for id in overdue {
      expect traffic.roll.census.activities[id].is_with_lift
      if traffic.roll.census.activities[id] == :riding { stayed += 1 }
    }

    overdue = Set.of(
      traffic.roll.lifts
        .flat_map(lift => lift.waiting.map(booking => booking.worker))
        .filter(id => traffic.now() - traffic.workers[id].since >= 20 * minute)
    )
  }

  expect stayed > 100 and traffic.today.gave_up > 5000
}

test "if every shaft is demolished in the rush, people leave by the stairs" {
  set_time_limit(120s)
  var traffic = sky_lobbies_at_nine()
  traffic.rebuild(Layout())
  audit(traffic)

  run_audited(edit traffic, 18 * hour)
  expect traffic.roll.census.count(:on_stairs) > 1000
  run_audited(edit traffic, day + hour)
  expect_everyone_home(traffic)
}

test "a new shaft brings in those it reaches, and sends home those whose desks it takes" {
  var layout = Layout(), traffic = Traffic.new(layout, 14 * hour)
  _ = layout.build(:local, Footprint { left: 30, right: 35, bottom: street, top: 2 })
  traffic.rebuild(layout)
  run_until(edit traffic, 14 * hour + 40 * minute)
  expect traffic.today.reached_desk == 2 * 58 * 4

  _ = layout.build(:local, Footprint { left: 0, right: 9, bottom: street, top: 2 })
  traffic.rebuild(layout)
  run_until(edit traffic, 15 * hour + 20 * minute)
  expect traffic.roll.census.entered - traffic.roll.census.left <= 2 * 48 * 4
  expect traffic.roll.census.activities[..40].all(activity => activity == :at_home)
}

test "a desk that's taken and given back in one second doesn't bring lunch forward" {
  layout = Blueprint.sky_lobbies.layout()
  var traffic = sky_lobbies_at_nine(), with_lobby = copy layout
  with_lobby.set_lobby(10, true)
  traffic.rebuild(with_lobby)
  traffic.rebuild(layout)

  run_until(edit traffic, 9 * hour + 15 * minute)
  expect [Activity.dining, :out_to_lunch, :visiting].map(away => traffic.roll.census.count(away))
    == [0, 0, 0]
}

fn bookings_at(traffic: Traffic, number: Size) -> List<Booking> {
  traffic.roll.lifts.filter(lift => lift.bank.number == number).flat_map(lift => lift.waiting)
}

test "a bank whose doors are closed honors its bookings, and takes no new ones" {
  var layout = Blueprint.sky_lobbies.layout(), traffic = first_day(layout)
  run_until(edit traffic, 8 * hour + 50 * minute)
  expect layout.bank(3)?.name() == "Local D"
  booked = bookings_at(traffic, 3)
  rides_before = traffic.today.waits_at(3).count
  layout.set_doors(3, bank.doors_where(floor => floor == street))
  traffic.rebuild(layout)
  expect bookings_at(traffic, 3) == booked and booked.size > 100

  var on_the_way = copy booked
  while traffic.now() < 9 * hour + 10 * minute {
    traffic.tick()
    for booking in on_the_way {
      expect traffic.roll.census.activities[booking.worker].is_with_lift
        or traffic.workers[booking.worker].at.floor == booking.trip.to
    }

    on_the_way.retain(booking => traffic.roll.census.activities[booking.worker].is_with_lift)
  }

  expect on_the_way.is_empty() and bookings_at(traffic, 3).is_empty()
  expect traffic.today.waits_at(3).count == rides_before + booked.size
}

test "a bank keeps its record of waits, unless it's replaced" {
  var traffic = first_day(Blueprint.sky_lobbies.layout())
  run_until(edit traffic, 8 * hour)
  traffic.rebuild(Blueprint.relay.layout())
  expect traffic.today.waits_at(0).count == 0 and traffic.today.waits_at(3).count > 100
}

test "a bank elsewhere with the same letter and floors doesn't get an old one's record" {
  layout = with_banks([Footprint { left: 40, right: 40, bottom: street, top: 25 }])
  var traffic = first_day(layout)
  run_until(edit traffic, 8 * hour)
  expect traffic.today.waits_at(0).count > 100

  traffic.rebuild(Blueprint.direct.layout())
  expect traffic.today.waits_at(0).count == 0
}

// Two banks, drawn from so few choices that they often resemble another layout's.
fn lookalikes(edit dice: Rng, bottoms: [Floor]) -> Layout {
  var layout = Layout()
  while layout.banks.size < 2 {
    (left, bottom) = (28 + dice.below(6), bottoms[dice.below(bottoms.size)])
    shafts = Footprint { left, right: left + dice.below(2), bottom, top: 3 + dice.below(2) }
    if layout.refusal(shafts) is none { _ = layout.build(:local, shafts) }
  }

  layout
}

// The column and the bottom floor of each car that a bank has in service.
fn shafts_of(traffic: Traffic, number: Size) -> List<(Int, Int)> {
  traffic.roll.lifts
    .filter(lift => lift.bank.number == number and not lift.is_retired)
    .map(lift => (lift.column, lift.bank.footprint.bottom))
}

test "a local keeps its record just when it still has one of its shafts, whatever their top" {
  set_time_limit(120s)
  var dice = random.new(each(0..32))
  var traffic = Traffic.new(lookalikes(edit dice, [street]), 9 * hour)
  run_until(edit traffic, 9 * hour + 5 * minute)
  before = copy traffic
  traffic.rebuild(lookalikes(edit dice, [street, 1]))
  for number in 0..2 {
    record = before.today.waits_at(number)
    is_kept = shafts_of(traffic, number).any(shaft => shafts_of(before, number).has(shaft))
    expect record.count > 0
    expect traffic.today.waits_at(number) == (if is_kept { record } else { Mean {} })
  }
}

// A run is a whole day, so this tries a few seeds in place of hundreds of generated inputs.
test "however the tower is rebuilt under them, everyone gets home" {
  set_time_limit(300s)
  var dice = random.new(each(0..12)), layout = Blueprint.sky_lobbies.layout()
  var traffic = first_day(layout)
  for half_hour in 16..38 {
    run_audited(edit traffic, half_hour * 30 * minute)
    edit_at_random(edit layout, edit dice)
    traffic.rebuild(layout)
    audit(traffic)
  }

  run_audited(edit traffic, day + 2 * hour)
  expect_everyone_home(traffic)
}

test "bursts of changes at any hour lose nobody, and leave nobody at a desk that's gone" {
  set_time_limit(300s)
  var dice = random.new(each(0..8)), layout = Blueprint.sky_lobbies.layout(), previous = Layout()
  var traffic = first_day(layout)
  while traffic.now() < day + hour {
    // Some changes come while the cars that the last one demolished are still emptying.
    for _ in 0..=dice.below(4) {
      tinker(edit layout, edit previous, edit dice)
      traffic.rebuild(layout)
      run_audited(edit traffic, traffic.now() + 1 + dice.below(20))
    }

    for id, activity in traffic.roll.census.activities {
      if activity == :at_desk { expect layout.has_office(tower.office_of(id)) }
    }

    run_audited(edit traffic, traffic.now() + dice.below(2 * hour))
  }

  run_audited(edit traffic, day + 3 * hour)
  expect_everyone_home(traffic)
}

// ## Walking between banks

// Times each rider from their call. `earliest` is when they could be at their car's bank, and
// `crossings` counts those who were given a car in another bank.
data Stopwatch { earliest: Map<WorkerId, Time> = Map(), crossings: Int = 0, too_soon: Int = 0 }

fn Stopwatch.watch(edit self, traffic: Traffic) {
  now = traffic.now()
  for lift in traffic.roll.lifts {
    for rider in lift.car.aboard {
      if @earliest.swap_remove(rider.worker) is some(time) and now < time { @too_soon += 1 }
    }

    for booking in lift.waiting {
      (id, person) = (booking.worker, traffic.workers[booking.worker])
      if person.since != now { continue }
      walk = worker.walking_seconds(id, person.at.spot, worker.call_point(id, lift.bank.footprint))
      @earliest[id] = now + walk
      if walk > 0 { @crossings += 1 }
    }
  }
}

fn run_timed(edit traffic: Traffic, edit stopwatch: Stopwatch, until: Time) {
  while traffic.now() < until {
    stopwatch.watch(traffic)
    traffic.tick()
  }

  stopwatch.watch(traffic)
}

const left_wall = Footprint { left: 0, right: 2, bottom: street, top: 20 }
const right_wall = Footprint { left: 61, right: 63, bottom: street, top: 20 }

test "with a local at each wall, nobody boards sooner than they could have crossed the floor" {
  set_time_limit(120s)
  var traffic = first_day(with_banks([left_wall, right_wall])), stopwatch = Stopwatch {}
  run_timed(edit traffic, edit stopwatch, day)
  expect stopwatch.too_soon == 0

  score = traffic.past_days[0]
  expect (score.reached_desk, score.gave_up) == (4640, 0)
  for number in 0..2 {
    expect score.waits_at(number).count * 100 >= score.waits.count * 40
  }

  var central = first_day(with_banks([Footprint { ..left_wall, left: 29, right: 34 }]))
  run_until(edit central, day)
  expect central.past_days[0].journeys.seconds() == 41 and (score.journeys.seconds() else 0) > 41
}

// Four banks of any kind and width, anywhere across the low floors, so that they share many doors.
fn rivals(edit dice: Rng) -> Layout {
  var layout = Layout()
  while layout.banks.size < 4 {
    (left, bottom) = (dice.below(61), [street, street, 6][dice.below(3)])
    shafts = Footprint { left, right: left + dice.below(3), bottom, top: 12 + 6 * dice.below(3) }
    if layout.refusal(shafts) is none { _ = layout.build(Kind.all[dice.below(4) / 3], shafts) }
  }

  layout
}

// A run is a whole day, so this tries a few seeds in place of hundreds of generated inputs.
test "wherever banks stand, and however they're rebuilt, nobody boards before they could walk there" {
  set_time_limit(300s)
  var dice = random.new(each(0..12)), layout = rivals(edit dice), previous = rivals(edit dice)
  var traffic = first_day(layout), stopwatch = Stopwatch {}
  while traffic.now() < 19 * hour {
    run_timed(edit traffic, edit stopwatch, traffic.now() + 1 + dice.below(hour))
    if dice.below(2) == 0 { layout = rivals(edit dice) }
    tinker(edit layout, edit previous, edit dice)
    traffic.rebuild(layout)
    audit(traffic)
  }

  run_timed(edit traffic, edit stopwatch, day + 2 * hour)
  expect stopwatch.too_soon == 0 and stopwatch.crossings > 100
  expect_everyone_home(traffic)
}

// The workers of the first twenty floors who are walking to a bank.
fn bound_for_a_bank(traffic: Traffic) -> List<WorkerId> {
  List.filled_by(20 * 64 * 4, id => WorkerId(id)).filter(id => {
    person = traffic.workers[id]
    traffic.roll.census.activities[id] == :walking and person.at.floor != person.goal.floor
  })
}

test "riders call at the bank that they set out for, though another has become the better one" {
  set_time_limit(120s)
  layout = with_banks([
    Footprint { ..left_wall, left: 26, right: 28 },
    Footprint { ..left_wall, left: 31, right: 33 },
  ])
  var traffic = first_day(layout), regrets = 0
  run_until(edit traffic, 8 * hour + 30 * minute)
  while traffic.now() < 8 * hour + 45 * minute {
    arriving = bound_for_a_bank(traffic)
      .filter(id => traffic.workers[id].until == traffic.now() + 1)
      .map(id => traffic.rider(id, Trip { from: street, to: traffic.workers[id].goal.floor }))
    regrets += arriving.count(rider => {
      dispatcher.best_bank(traffic.roll.lifts, rider) != bank_before(traffic, rider.worker)?.number
    })

    traffic.tick()
    for rider in arriving {
      expect traffic.roll.census.activities[rider.worker] == :waiting
      expect traffic.workers[rider.worker].at.spot == rider.spot
    }
  }

  expect regrets > 20
}

// The bank that someone is standing at, or is walking to.
fn bank_before(traffic: Traffic, id: WorkerId) -> read Bank? {
  at = traffic.workers[id].at
  traffic.building.layout.bank_at(Bay { floor: at.floor, column: at.spot / desks_per_bay })
}

// Rebuilds in the rush, and follows those who were on their way to Local B to their desks. Returns
// the banks at which they made their first calls.
fn calls_after_rebuild(before: Layout, after: Layout) -> List<Text> {
  var traffic = first_day(before), names = Set<Text>()
  run_until(edit traffic, 8 * hour + 30 * minute)
  walkers = bound_for_a_bank(traffic)
    .filter(id => bank_before(traffic, id)?.number == 1 and after.has_office(tower.office_of(id)))
  expect walkers.size >= 5

  traffic.rebuild(after)
  while traffic.now() < 9 * hour + 30 * minute {
    traffic.tick()
    for id in walkers {
      if traffic.workers[id].first_called_at != traffic.now() { continue }
      shafts = bank_before(traffic, id) else panic("they called where there's no bank")
      expect traffic.workers[id].at.spot == worker.call_point(id, shafts.footprint)
      names.add(shafts.name())
    }
  }

  expect walkers.all(id => traffic.roll.census.activities[id] == :at_desk)
  ["Local A", "Local B", "Local C"].filter(name => names.has(name)).map(name => Text(name))
}

test "riders whose bank is demolished go on to call at another, and reach their desks" {
  expect calls_after_rebuild(with_banks([left_wall, right_wall]), with_banks([left_wall]))
    == ["Local A"]
}

type Mishap = nothing | widened | narrowed | doors_closed | letter_moved

test "riders choose again only if a rebuild rules out their call" {
  set_time_limit(120s)
  before = with_banks([left_wall, Footprint { ..right_wall, left: 59, right: 61 }])

  // Whoever chooses again prefers Local C, an empty new bank that's next to where they are.
  var after = copy before
  _ = after.build(:local, Footprint { ..right_wall, left: 50, right: 58 })
  mishap = each(Mishap.all)
  match mishap {
    :nothing => {}
    :widened => after.reshape(1, Footprint { ..right_wall, left: 59 })
    :narrowed => after.reshape(1, Footprint { ..right_wall, left: 59, right: 59 })
    :doors_closed => after.set_doors(1, bank.doors_where(floor => floor != street))
    :letter_moved => {
      after.demolish(1)
      expect after.build(:local, Footprint { ..left_wall, left: 4, right: 6 }) == 1
    }
  }

  expect calls_after_rebuild(before, after)
    == [if mishap is :doors_closed | :letter_moved { "Local C" } else { "Local B" }]
}

test "nobody calls for a lobby that has gone, or that no longer leads to their floor" {
  var layout =
    with_banks([Footprint { ..left_wall, top: 2 }, Footprint { ..right_wall, bottom: 2 }])
  layout.set_lobby(2, true)
  var traffic = first_day(layout)
  run_until(edit traffic, 8 * hour + 30 * minute)
  walkers = bound_for_a_bank(traffic)
    .filter(id => traffic.workers[id].at.floor == street and traffic.workers[id].goal.floor > 2)
  if each(false, true) { layout.set_lobby(2, false) } else { layout.demolish(1) }
  traffic.rebuild(layout)

  while traffic.now() < 9 * hour {
    traffic.tick()
    expect walkers.all(id => not traffic.roll.census.activities[id].is_with_lift)
  }

  expect walkers.size >= 5 and walkers.all(id => traffic.roll.census.activities[id] == :at_home)
}

// ## Moving a top

const local_h = 7

fn with_top_moved(take traffic: Traffic, number: Size, floors: Int) -> Traffic {
  var layout = copy traffic.building.layout
  move_top(edit layout, number, floors)
  traffic.rebuild(layout)
  audit(traffic)
  traffic
}

fn cars_of(traffic: Traffic, number: Size) -> List<Lift> {
  traffic.roll.lifts.filter(lift => lift.bank.number == number)
}

test "Local H's cars, riders, queues and record carry on when it's raised, and when that's undone" {
  set_time_limit(120s)
  before = sky_lobbies_at_nine()
  raised = with_top_moved(before, local_h, 1)
  expect cars_of(raised, local_h).map(lift => lift.bank.footprint.top) == [126, 126, 126]
  expect cars_of(raised, local_h).map(lift => lift.waiting.size) == [116, 120, 127]
  expect raised.roll.lifts.map(lift => (lift.car, lift.doors, lift.waiting))
    == before.roll.lifts.map(lift => (lift.car, lift.doors, lift.waiting))
  expect raised.today.waits_at(local_h) == before.today.waits_at(local_h)
  expect before.today.waits_at(local_h).count > 100

  undone = with_top_moved(raised, local_h, -1)
  expect undone.roll.lifts == before.roll.lifts and undone.today == before.today
}

test "lowering Local H in the rush loses only what needs floor 125, and its riders still get there" {
  set_time_limit(120s)
  before = sky_lobbies_at_nine()
  var traffic = with_top_moved(before, local_h, -1)
  (former, cars) = (cars_of(before, local_h), cars_of(traffic, local_h))
  expect cars[..3].map(lift => lift.car) == former.map(lift => lift.car)
  expect traffic.today.waits_at(local_h) == before.today.waits_at(local_h)

  // The middle car has riders for 125, so it's replaced.
  expect cars.map(lift => (lift.column, lift.is_retired))
    == [(18, false), (19, true), (20, false), (19, false)]
  for place in [0, 2] {
    staying = former[place].waiting.filter(booking => booking.trip.to != 125)
    expect cars[place].waiting[..staying.size] == staying and staying != former[place].waiting
  }

  expect bookings_at(traffic, local_h).all(booking => booking.trip.to != 125)
  riders = former[1].car.aboard.filter(rider => rider.to == 125)
  run_audited(edit traffic, 9 * hour + 10 * minute)
  expect riders.size > 0 and riders.all(rider => traffic.workers[rider.worker].at.floor == 125)
  expect cars_of(traffic, local_h).size == 3

  run_audited(edit traffic, day + hour)
  expect_everyone_home(traffic)
}

test "an express with another top is another bank, and so is a local with another letter" {
  kind = each(Kind.local, Kind.express)
  var layout = Layout(), other = Layout()
  layout.set_doors(layout.build(kind, left_wall), bank.doors_where(_ => true))
  if kind == :local { _ = other.build(kind, right_wall) }
  _ = other.build(kind, Footprint { ..left_wall, top: 21 })
  var traffic = first_day(layout)
  run_until(edit traffic, 8 * hour + 30 * minute)
  expect traffic.today.waits_at(0).count > 0

  traffic.rebuild(other)
  expect traffic.today.waits_by_bank.size == 0
  expect traffic.roll.lifts.all(lift => lift.is_retired or lift.car.height == 0)
}

// A run is a whole day, so this tries a few seeds in place of hundreds of generated inputs.
test "however tops are moved, riders get out where they asked, and none boards too soon or is lost" {
  set_time_limit(300s)
  var dice = random.new(each(0..6))
  var layout = with_banks([5, 20, 35, 50].map(left => Footprint { ..left_wall, left, right: left }))
  var traffic = first_day(layout), stopwatch = Stopwatch {}
  run_timed(edit traffic, edit stopwatch, 8 * hour)
  while traffic.now() < 19 * hour {
    var aboard = traffic.roll.lifts.flat_map(lift => lift.car.aboard)
    move_top(edit layout, dice.below(4), dice.below(2) * 2 - 1)
    traffic.rebuild(layout)
    audit(traffic)
    for _ in 0..=dice.below(10 * minute) {
      run_timed(edit traffic, edit stopwatch, traffic.now() + 1)
      for rider in aboard {
        expect traffic.roll.census.activities[rider.worker] == :riding
          or traffic.workers[rider.worker].at.floor == rider.to
      }

      aboard.retain(rider => traffic.roll.census.activities[rider.worker] == :riding)
    }
  }

  run_timed(edit traffic, edit stopwatch, day + 2 * hour)
  expect stopwatch.too_soon == 0 and stopwatch.crossings > 100
  expect_everyone_home(traffic)
}
