// The drawing tools, and what a stroke of each one does to a layout.
import ../rules/bank { Footprint }
import ../rules/car { Kind }
import ../rules/layout { Layout }
import ../rules/tower { Bay, Floor, street }
import ./words { floor_name }

pub table Tool | title: Str | hint: Str {
  look         | "Look"     | "Click a shaft to change it, or a window to follow its worker. Drag to pan, and scroll to zoom."
  local        | "Local"    | "Drag up the tower to draw a shaft that stops at every floor. Drag wider for more cars."
  express      | "Express"  | "Drag out a run for big, fast cars. It gets a lobby at each end, and stops only at lobbies."
  lobby        | "Lobby"    | "Click a floor to make or remove a lobby. Riders can only change cars at one."
  stops        | "Stops"    | "Drag along a shaft to open or close its doors on those floors."
  demolish     | "Demolish" | "Click a shaft or a lobby, and get its offices back."
}

// Whether a stroke has two ends, where a click would do for the other tools.
pub fn Tool.is_dragged(self) -> Bool { self is :local | :express | :stops }

// What to tell someone whose stroke would do nothing.
pub table advice_for(tool: Tool) -> Str {
  :local or :express => "Start in an office, and drag up or down"
  :stops             => "Start on a shaft"
  :lobby             => "The street is always a lobby"
  _                  => "There's no shaft or lobby here"
}

// A drag from one bay to another. An end that's within `snap` floors of a lobby is drawn to it.
pub data Stroke { tool: Tool, from: Bay, to: Bay, snap: Int = 0 }

pub type Change =
  | build(Kind, Footprint)
  | set_lobby(Floor, is_lobby: Bool)
  | set_stops(bank: Size, Footprint, is_served: Bool)
  | demolish(bank: Size, Footprint)

// It's none if the stroke would do nothing.
pub fn Stroke.change(self, layout: Layout) -> Change? {
  match @tool {
    :look => none
    :local => :build(:local, try @footprint(layout))
    :express => :build(:express, try @footprint(layout))
    :lobby => @lobby_change(layout)
    :stops => @stops_change(layout)
    :demolish => if layout.bank_at(@to) is some(bank) {
      :demolish(bank.number, bank.footprint)
    } else {
      :set_lobby(try @sky_lobby_near(layout, @to.floor), is_lobby: false)
    }
  }
}

fn Stroke.sky_lobby_near(self, layout: Layout, floor: Floor) -> Floor? {
  layout.sky_lobbies
    .filter(lobby => lobby - @snap <= floor <= lobby + max(@snap, 1))
    .min_by(lobby => (lobby - floor).abs())
}

fn Stroke.snapped(self, layout: Layout, floor: Floor) -> Floor {
  @sky_lobby_near(layout, floor) else if floor <= @snap { street } else { floor }
}

// The bank grows from where the drag began, first in height and then in width, until it reaches the
// pointer or meets something.
fn Stroke.footprint(self, layout: Layout) -> Footprint? {
  var start = Bay { ..@from, floor: @snapped(layout, @from.floor) }
  while start.floor != @from.floor and not is_clear(layout, start, start) {
    start.floor += step_toward(start.floor, @from.floor)
  }

  var end = start
  goal = @snapped(layout, @to.floor)
  while end.floor != goal {
    next = Bay { ..end, floor: end.floor + step_toward(end.floor, goal) }
    if not is_clear(layout, start, next) { break }
    end = next
  }

  while end.column != @to.column {
    next = Bay { ..end, column: end.column + step_toward(end.column, @to.column) }
    if not is_clear(layout, start, next) { break }
    end = next
  }

  footprint = Footprint.between(start, end)
  if layout.refusal(footprint) is none { footprint } else { none }
}

fn step_toward(from: Int, to: Int) -> Int {
  if to > from { 1 } else { -1 }
}

fn is_clear(layout: Layout, one: Bay, other: Bay) -> Bool {
  layout.has_room_for(Footprint.between(one, other))
}

fn Stroke.lobby_change(self, layout: Layout) -> Change? {
  if @sky_lobby_near(layout, @to.floor) is some(lobby) { return :set_lobby(lobby, is_lobby: false) }
  if @to.floor == street { none } else { :set_lobby(@to.floor, is_lobby: true) }
}

// The whole stroke does the opposite of what its first floor has.
fn Stroke.stops_change(self, layout: Layout) -> Change? {
  bank = try layout.bank_at(@from)
  shaft = bank.footprint
  start = @snapped(layout, @from.floor).clamp(shaft.bottom, shaft.top)
  end = @snapped(layout, @to.floor).clamp(shaft.bottom, shaft.top)
  span = Footprint { ..shaft, bottom: min(start, end), top: max(start, end) }
  :set_stops(bank.number, span, is_served: not bank.doors[start])
}

// Returns the bank that was built or altered, if there is one.
pub fn Change.apply(self, edit layout: Layout) -> Size? {
  match self {
    :build(kind, footprint) => return layout.build(kind, footprint) catch _ { none }
    :set_lobby(floor, is_lobby) => layout.set_lobby(floor, is_lobby)
    :set_stops(number, span, is_served) => {
      doors = try layout.bank(number)?.doors
      layout.set_doors(number, bank.doors_where(floor => if span.spans(floor) {
        is_served
      } else {
        doors[floor]
      }))

      return number
    }
    :demolish(number, _) => layout.demolish(number)
  }

  none
}

// What it does, and what that costs.
pub fn Change.describe(self, layout: Layout) -> Text {
  var after = copy layout
  _ = @apply(edit after)
  lost = layout.desk_count() - after.desk_count()
  price = if lost >= 0 {
    "takes {lost.with_commas()} desks"
  } else {
    "gives back {(-lost).with_commas()} desks"
  }

  match self {
    :build(_, footprint) =>
      "{footprint.width().with_noun("car", "cars")} from {floors_of(footprint)}: {price}"
    :set_lobby(floor, true) => "A lobby on floor {floor}: {price}"
    :set_lobby(floor, false) => "Remove the lobby on floor {floor}: {price}"
    :set_stops(_, span, is_served) =>
      "{if is_served { "Stop at" } else { "Skip" }} {floors_of(span)}"
    :demolish(number, _) => "Demolish {layout.bank(number)?.name() else "it"}: {price}"
  }
}

fn floors_of(span: Footprint) -> Text {
  if span.bottom == span.top {
    floor_name(span.top)
  } else {
    "{floor_name(span.bottom)} to {span.top}"
  }
}
