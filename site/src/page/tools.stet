// The drawing tools, and the change that a stroke of each one asks for.
import ../rules/bank { Footprint }
import ../rules/layout { Layout }
import ../rules/tower { Bay, Floor, street }
import ./changes { Change }

pub table Tool | title: Str | hint: Str {
  look         | "Look"     | "Click a shaft to change it, or a window to follow its worker. Drag to pan, and scroll to zoom."
  local        | "Local"    | "Drag up the tower to draw a shaft that stops at every floor. Drag wider for more cars."
  express      | "Express"  | "Drag out a run for big, fast cars. It gets a lobby at each end, and stops only at lobbies."
  lobby        | "Lobby"    | "Click a floor to make or remove a lobby. Riders can only change cars at one."
  stops        | "Stops"    | "Drag along a shaft to open or close its doors on those floors."
  demolish     | "Demolish" | "Click a shaft or a lobby, and get its offices back."
}

// Whether a stroke has two ends, where a click would do for the other tools.
pub fn Tool.is_dragged(self) -> Bool { self is :local | :express | :stops }

// What to tell someone whose stroke would do nothing.
pub table advice_for(tool: Tool) -> Str {
  :local or :express => "Start in an office, and drag up or down"
  :stops             => "Start on a shaft"
  :lobby             => "The street is always a lobby"
  _                  => "There's no shaft or lobby here"
}

// A drag from one bay to another. An end that's within `snap` floors of a lobby is drawn to it.
pub data Stroke { tool: Tool, from: Bay, to: Bay, snap: Int = 0 }

// It's none if the stroke would do nothing.
pub fn Stroke.change(self, layout: Layout) -> Change? {
  match @tool {
    :look => none
    :local => :build(:local, try @footprint(layout))
    :express => :build(:express, try @footprint(layout))
    :lobby => @lobby_change(layout)
    :stops => @stops_change(layout)
    :demolish => if layout.bank_at(@to) is some(bank) {
      :demolish(bank.number, bank.footprint)
    } else {
      :set_lobby(try @sky_lobby_near(layout, @to.floor), is_lobby: false)
    }
  }
}

fn Stroke.sky_lobby_near(self, layout: Layout, floor: Floor) -> Floor? {
  layout.sky_lobbies
    .filter(lobby => lobby - @snap <= floor <= lobby + max(@snap, 1))
    .min_by(lobby => (lobby - floor).abs())
}

fn Stroke.snapped(self, layout: Layout, floor: Floor) -> Floor {
  @sky_lobby_near(layout, floor) else if floor <= @snap { street } else { floor }
}

// The bank grows from where the drag began, first in height and then in width, until it reaches the
// pointer or meets something.
fn Stroke.footprint(self, layout: Layout) -> Footprint? {
  var start = Bay { ..@from, floor: @snapped(layout, @from.floor) }
  while start.floor != @from.floor and not is_clear(layout, start, start) {
    start.floor += step_toward(start.floor, @from.floor)
  }

  var end = start
  goal = @snapped(layout, @to.floor)
  while end.floor != goal {
    next = Bay { ..end, floor: end.floor + step_toward(end.floor, goal) }
    if not is_clear(layout, start, next) { break }
    end = next
  }

  while end.column != @to.column {
    next = Bay { ..end, column: end.column + step_toward(end.column, @to.column) }
    if not is_clear(layout, start, next) { break }
    end = next
  }

  footprint = Footprint.between(start, end)
  if layout.refusal(footprint) is none { footprint } else { none }
}

fn step_toward(from: Int, to: Int) -> Int {
  if to > from { 1 } else { -1 }
}

fn is_clear(layout: Layout, one: Bay, other: Bay) -> Bool {
  layout.has_room_for(Footprint.between(one, other))
}

fn Stroke.lobby_change(self, layout: Layout) -> Change? {
  if @sky_lobby_near(layout, @to.floor) is some(lobby) { return :set_lobby(lobby, is_lobby: false) }
  if @to.floor == street { none } else { :set_lobby(@to.floor, is_lobby: true) }
}

// The whole stroke does the opposite of what its first floor has.
fn Stroke.stops_change(self, layout: Layout) -> Change? {
  bank = try layout.bank_at(@from)
  shaft = bank.footprint
  start = @snapped(layout, @from.floor).clamp(shaft.bottom, shaft.top)
  end = @snapped(layout, @to.floor).clamp(shaft.bottom, shaft.top)
  span = Footprint { ..shaft, bottom: min(start, end), top: max(start, end) }
  :set_stops(bank.number, span, is_served: not bank.doors[start])
}
