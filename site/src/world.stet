// The running world: the tower's traffic, with the things that are only kept in order to draw it.
import shading { Vec2, vec2 }
import ./picture/crowd { Crowd }
import ./picture/figures { Figure }
import ./picture/loom { Loom }
import ./picture/space
import ./rules/agenda { hour, minute }
import ./rules/layout { Layout }
import ./rules/tower { WorkerId }
import ./rules/traffic { Traffic, first_light }
import ./rules/worker

// The page opens with the rush under way.
const opening_time = 8 * hour + 25 * minute

// The rules move in whole seconds, and `fraction` is how far the picture is into the latest one.
// `unaltered` is the traffic as that second left it, if the layout has been changed since.
pub type World {
  pub readonly traffic: Traffic,
  pub readonly fraction: F64 = 0.0,
  pub readonly loom: Loom = Loom(),
  pub readonly figures: List<Figure> = [],
  crowd: Crowd = Crowd(),
  unaltered: Traffic? = none,
}

pub fn World.new(layout: Layout) -> World {
  var world = World { traffic: Traffic.new(layout, first_light) }
  world.advance(F64(opening_time - first_light))
  world
}

// A change takes the place of any other since the clock last moved. So while it's paused, a bank
// can be redrawn or a change undone, and nobody gives up or goes home over what stood in between.
pub fn World.follow_plan(edit self, layout: Layout) {
  if layout == @traffic.building.layout { return }
  if @unaltered is some(traffic) { @traffic = traffic } else { @unaltered = @traffic }
  if layout != @traffic.building.layout { @traffic.rebuild(layout) }
}

// Moves the tower's clock on by so many seconds.
pub fn World.advance(edit self, seconds: F64) {
  @fraction += seconds
  while @fraction >= 1.0 {
    @unaltered = none
    @traffic.tick()
    @loom.watch(@traffic.roll.lifts)
    @fraction -= 1.0
  }

  @figures = @crowd.arrange(@traffic, F32(@fraction), F32(seconds))
}

// The middle of a worker's figure. Anyone who has none is found by their desk.
pub fn World.position_of(self, id: WorkerId) -> Vec2 {
  desk = worker.desk_of(id)
  feet = @figures.first_where(figure => Int(figure.worker) == id)?.at
    else vec2(space.spot_x(F32(desk.spot)), -space.elevation(F32(desk.floor)))
  feet - vec2(0, figures.height / 2)
}
