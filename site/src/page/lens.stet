// The close-up: a second, small picture, which watches a lobby or follows one worker. While the
// pointer is over the tower, it magnifies what's there.
import browser
import icons { Icon }
import shading { Camera2d, Vec2, rgb, vec2 }
import ../picture/marks { Mark }
import ../picture/shafts { Area }
import ../picture/space
import ../rules/layout { Layout }
import ../rules/tower { Floor, WorkerId, street, worker_count }
import ../world { World }
import ./aim
import ./clock
import ./stories { Caption }
import ./viewpoint

const floors_in_view: F32 = 7

// Only the engine can see who is on the move, so `anyone` asks it to choose.
type Subject = lobby(Floor) | worker(WorkerId) | anyone

pub var canvas: HTMLCanvasElement? = none
var subject = Subject.lobby(street)
var center = vec2(0, -floors_in_view / 2)
var caption = Caption {}

// Watches the lobby that's at this point, or follows the worker whose desk is.
pub fn watch_at(point: Vec2, layout: Layout) {
  bay = space.nearest_bay(point)
  if layout.lobby_at(bay.floor) is some(lobby) {
    @subject = :lobby(lobby)
    @center = point
  } else {
    office = tower.offices.bays.find(bay) else panic("the nearest bay is inside the tower")
    desk = (shading.fract(space.column_at(point.x)) * 4).to_int_clamped(0, 3)
    @subject = :worker(office * tower.desks_per_bay + desk)
  }
}

// Things happen too fast to follow at the usual pace.
pub fn follow_someone() {
  @subject = :anyone
  clock.set_pace(:stroll)
}

pub fn watch_next_lobby(layout: Layout) {
  next = if @subject is :lobby(floor) {
    layout.sky_lobbies.first_where(lobby => lobby > floor)
  } else {
    none
  }

  @subject = :lobby(next else street)
}

// Moves the lens for this frame.
pub fn move(world: World, real_seconds: F32) {
  if @subject is :anyone {
    @subject = :worker(stories.someone_on_the_move(world.traffic, Random.below(worker_count)))
  }

  if @subject is :lobby(floor) and not world.traffic.building.layout.is_lobby(floor) {
    @subject = :lobby(street)
  }

  if aim.pointed_at is some(point) {
    @center = point
  } else if @subject is :worker(id) {
    @center = world.position_of(id)
  } else if @subject is :lobby(floor) {
    @center = drift_toward_queue(world, floor, if clock.tempo.is_paused { 0 } else { real_seconds })
  }
}

fn drift_toward_queue(world: World, floor: Floor, real_seconds: F32) -> Vec2 {
  lifts = world.traffic.roll.lifts
  waiting = lifts.sum(lift => stories.queue_length(lift, floor))
  x = if waiting > 0 and lifts.max_by(lift => stories.queue_length(lift, floor)) is some(busiest) {
    shading.mix(@center.x, space.column_x(F32(busiest.column)), real_seconds * 0.2)
  } else {
    @center.x
  }

  reach = space.half_width_of(floor) - 4
  vec2(x.clamp(-reach, reach), -space.elevation(F32(floor)) - floors_in_view * 0.36)
}

pub fn write_caption(world: World) {
  if aim.pointed_at is some(point) {
    @caption = stories.of_floor(world.traffic, space.nearest_bay(point).floor)
  } else if @subject is :worker(id) {
    @caption = stories.of_worker(world.traffic, id)
  } else if @subject is :lobby(floor) {
    @caption = stories.of_floor(world.traffic, floor)
  }
}

pub fn view_for(shown: HTMLCanvasElement) -> Camera2d {
  size = vec2(F32(shown.client_width) / F32(max(shown.client_height, 1)), 1) * floors_in_view
  Camera2d { top_left: @center - size / 2, size }
}

// A ring around the worker who is being followed.
pub fn rings(world: World) -> List<Mark> {
  :worker(id) = @subject else return []
  [
    Mark {
      area: Area { center: world.position_of(id), size: vec2(0.8, 0.8) },
      color: rgb(3, 3, 3),
      is_ring: true,
    },
  ]
}

// `children` go on top of the card.
pub view Lens(layout: Layout, children: view()) {
  <figure class="lens">
    children()
    <canvas id="lens" role="img" aria-label="A close-up" on.mount={@canvas = element}></canvas>
    <figcaption>
      <p><strong>{@caption.title}</strong><span>{@caption.detail}</span></p>
      <div class="strip">
        <button aria-label="Next lobby" data-tip="Next lobby" on.click={watch_next_lobby(layout)}>
          <Icon name={icons.layers}/>
        </button>
        <button aria-label="Follow someone" data-tip="Follow someone" on.click={follow_someone()}>
          <Icon name={icons.footprints}/>
        </button>
        if viewpoint.camera.is_zoomed() {
          <button
            aria-label="Show the whole tower"
            data-tip="Show the whole tower"
            on.click={viewpoint.show_whole()}
          >
            <Icon name={icons.zoom_out}/>
          </button>
        } else {
          <button
            aria-label="Zoom in here"
            data-tip="Zoom in here"
            on.click={viewpoint.zoom_to(@center)}
          >
            <Icon name={icons.zoom_in}/>
          </button>
        }
      </div>
    </figcaption>
  </figure>
}
