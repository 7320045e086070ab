// Where things are in the picture. The unit is one floor's height, x is measured from the tower's
// middle, and y runs down from the street, so the tower's is negative.
import shading { Vec2, clamp, floor }
import ../rules/tower { Bay, Floor, street }
import ../rules/worker { wing_columns }

pub const bay_width: F32 = 1.2
pub const hall_height: F32 = 3
pub const roof: F32 = hall_height + F32(tower.top_floor)
pub const spire: F32 = roof + 24
pub const half_width: F32 = bay_width * F32(tower.columns) / 2

// The height of a floor's carpet. The street's hall is taller than the floors above it.
pub fn elevation(level: F32) -> F32 { level + (hall_height - 1) * clamp(level, 0, 1) }

pub fn level_at(y: F32) -> F32 {
  if -y < hall_height { -y / hall_height } else { 1 - hall_height - y }
}

// The left edge of a column.
pub fn column_x(column: F32) -> F32 { column * bay_width - half_width }

pub fn column_at(x: F32) -> F32 { (x + half_width) / bay_width }

// The middle of a desk's width.
pub fn spot_x(spot: F32) -> F32 { column_x((spot + 0.5) / F32(tower.desks_per_bay)) }

pub fn half_width_of(level: Floor) -> F32 { half_width - F32(tower.setback(level)) * bay_width }

// The street's hall has a wing on each side.
pub fn half_width_of_lobby(level: Floor) -> F32 {
  wing = if level == street { F32(wing_columns) * bay_width } else { 0 }
  half_width_of(level) + wing
}

// How far the stairs are from the wall, at this height.
pub fn stairs_reach(level: F32) -> F32 { 0.45 + (shading.fract(level) - 0.5).abs() * 1.6 }

pub fn is_on_tower(at: Vec2) -> Bool {
  -roof - 1 < at.y < 1 and at.x.abs() < half_width_of(nearest_bay(at).floor) + 0.5
}

pub fn middle_of(bay: Bay) -> Vec2 {
  shading.vec2(column_x(F32(bay.column) + 0.5), -elevation(F32(bay.floor) + 0.5))
}

// The bay of the tower that's nearest to a point.
pub fn nearest_bay(at: Vec2) -> Bay {
  level = floor(level_at(at.y)).to_int_clamped(0, tower.top_floor)
  setback = tower.setback(level)
  column = floor(column_at(at.x)).to_int_clamped(setback, tower.columns - 1 - setback)
  Bay { floor: level, column }
}

test "a point in the middle of a bay picks that bay" (bay: Bay) {
  expect (nearest_bay(middle_of(bay)) == bay) == tower.is_inside(bay.floor, bay.column)
}
