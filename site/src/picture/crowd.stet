// Where each person who isn't at their desk is drawn. The rules only say which queue or car someone
// is in, so their exact place in it is chosen here.
import shading { Vec2, clamp, fract, mix, saturate, vec2 }
import ../rules/census { Activity }
import ../rules/diary { scramble }
import ../rules/lift { Lift }
import ../rules/tower { Floor, WorkerId, levels, worker_count }
import ../rules/traffic { Traffic }
import ./figures { Figure }
import ./halls
import ./shafts
import ./space

// People stand in this many rows, from the back of the floor to the front.
const rows = 6
const queue_spacing: F32 = 0.075
const shuffling_speed: F32 = 0.9

// `shown_x` is where each worker was last drawn, so that they can shuffle along in a queue.
pub type Crowd { shown_x: List<F32> }

pub fn Crowd.new() -> Crowd { Crowd { shown_x: List.filled(worker_count, F32(0)) } }

// One moment of the traffic, and the figures that have been placed in it so far. `rises` says how
// deep each floor looks, and `stride` is how far someone can have shuffled since the last frame.
type Tableau { fraction: F32, stride: F32, rises: List<F32>, figures_by_row: List<List<Figure>> }

// Returns the figures from back to front, `elapsed` of the tower's seconds after the last call.
pub fn Crowd.arrange(edit self, traffic: Traffic, fraction: F32, elapsed: F32) -> List<Figure> {
  layout = traffic.building.layout
  var tableau = Tableau {
    fraction,
    stride: elapsed * shuffling_speed,
    rises: List.filled_by(levels, floor => if layout.is_lobby(floor) {
      halls.height_of(floor) * halls.floor_rise
    } else {
      0.1
    }),
    figures_by_row: List.filled(rows, List<Figure>()),
  }

  for lift in traffic.roll.lifts {
    tableau.add_passengers(lift, edit @shown_x)
    tableau.add_queues(lift, edit @shown_x)
  }

  for id, activity in traffic.roll.census.activities {
    if activity is :walking | :on_stairs | :dining | :visiting {
      @shown_x[id] = tableau.add_loner(id, activity, traffic)
    }
  }

  var figures = List<Figure>()
  for row in take tableau.figures_by_row { figures.append(row) }
  figures
}

fn figure_of(id: WorkerId, at: Vec2) -> Figure {
  Figure { at, floor: F32(tower.office_of(id).floor), worker: u32(id) }
}

fn Tableau.stand(edit self, id: WorkerId, floor: Floor, take figure: Figure) {
  row = scramble(id + 7) % rows
  depth = (F32(rows - 1 - row) + F32(id % 7) / 7) / F32(rows)
  figure.at.y = -space.elevation(F32(floor)) - 0.06 - @rises[floor] * depth * 0.92
  figure.light = 1 - depth * 0.4
  @figures_by_row[row].push(figure)
}

// Passengers stand ten or twelve abreast, and fill the decks evenly.
fn Tableau.add_passengers(edit self, lift: Lift, edit shown_x: List<F32>) {
  car = shafts.car_position(lift, @fraction)
  decks = shafts.decks_of(lift.car.kind)
  for place, rider in lift.car.aboard {
    (deck, on_deck) = (place % decks, place / decks)
    is_behind = on_deck % 2 == 1
    across = fract(F32(on_deck) * 0.381966 + 0.5) - 0.5
    at = car + vec2(across * 0.88, -F32(deck) - (if is_behind { 0.2 } else { 0.06 }))
    shown_x[rider.worker] = at.x
    @figures_by_row[if is_behind { 0 } else { 1 }].push(figure_of(rider.worker, at))
  }
}

// A queue spreads out on both sides of its car's doors, with the first to call nearest to them.
fn Tableau.add_queues(edit self, lift: Lift, edit shown_x: List<F32>) {
  if lift.waiting.is_empty() { return }
  doors_x = space.column_x(F32(lift.column) + 0.5)
  var lengths = List.filled(levels, 0)
  for booking in lift.waiting {
    (id, floor) = (booking.worker, booking.trip.from)
    lengths[floor] += 1
    reach = F32(lengths[floor]) * queue_spacing + F32(id % 11) * 0.04
    x = within_walls(doors_x + (if id % 2 == 0 { reach } else { -reach }), floor)
    shown_x[id] += clamp(x - shown_x[id], -@stride, @stride)
    @stand(id, floor, figure_of(id, vec2(shown_x[id], 0)))
  }
}

// A queue that reaches a wall doubles back.
fn within_walls(x: F32, floor: Floor) -> F32 {
  wall = space.half_width_of(floor) - 0.2
  (shading.modulo(x - wall, 4 * wall) - 2 * wall).abs() - wall
}

// Places someone who has nothing to do with a lift just now, and returns their x.
fn Tableau.add_loner(edit self, id: WorkerId, activity: Activity, traffic: Traffic) -> F32 {
  person = traffic.workers[id]
  spent = F32(traffic.now() - person.since) + @fraction
  progress = saturate(spent / F32(person.until - person.since))
  var figure = figure_of(id, vec2(space.spot_x(F32(person.at.spot)), 0))
  match activity {
    :walking => {
      figure.at.x = mix(space.spot_x(F32(person.came_from)), figure.at.x, progress)
      figure.gait = spent
    }
    :on_stairs => {
      figure.at = on_fire_escape(F32(person.at.floor) * (1 - progress), shading.sign(figure.at.x))
      figure.gait = spent
      @figures_by_row[0].push(figure)
      return figure.at.x
    }
    else => {
      figure.at.x += F32(id % 13) / 13 * 0.3 - 0.15
      figure.is_seated = activity == :dining
    }
  }

  @stand(id, person.at.floor, figure)
  figure.at.x
}

// The stairs zigzag down the outside of both walls.
fn on_fire_escape(level: F32, side: F32) -> Vec2 {
  wall = space.half_width_of(level.to_int_clamped(0, tower.top_floor))
  vec2(side * (wall + space.stairs_reach(level)), -space.elevation(level))
}
