// Where things are in the picture of the stage, which is seen from above and behind the avenue.
import ../rules/items { Bulk }
import ../rules/places { Place, Spot, basket_start, column_count, stage_size }

pub const width = 960.0
pub const height = 720.0

pub data Point { x: F64, y: F64 }

// How far from a place a press can land, and still count.
const reach = 66.0

pub const perch = Point { x: 566.0, y: 580.0 }
pub const heap_center = Point { x: 828.0, y: 630.0 }

// The rows are arcs around a point below the picture.
const fan_center = Point { x: 480.0, y: 786.0 }
const first_row_radius = 385.0
const row_depth = 98.0
const column_angle = 0.172

pub fn Point.distance_to(self, other: Point) -> F64 { (@x - other.x).hypot(@y - other.y) }

pub fn Point.shifted(self, dx: F64, dy: F64) -> Point { Point { x: @x + dx, y: @y + dy } }

// Returns the point as it's written in an SVG path.
pub fn Point.pair(self) -> Text { "{@x.to_fixed(1)} {@y.to_fixed(1)}" }

pub fn Point.toward(self, angle: F64, distance: F64) -> Point {
  @shifted(distance * angle.sin(), -distance * angle.cos())
}

pub table radius_of(bulk: Bulk) -> F64 {
  :small  => 15.0
  :medium => 23.0
  :large  => 32.0
}

// Rows and columns may be fractions, so that 0.5 is the line between the first two.
pub fn on_fan(row: F64, column: F64) -> Point {
  fan_center.toward((column - F64(column_count - 1) / 2.0) * column_angle, row_radius(row))
}

fn row_radius(row: F64) -> F64 { first_row_radius + row * row_depth }

pub fn point_of(place: Place) -> Point {
  if Spot.of(place) is some(spot) {
    return on_fan(F64(places.row_of(spot)), F64(places.column_of(spot)))
  }

  if place < basket_start {
    return Point { x: 812.0 + 70.0 * F64(place - stage_size), y: 478.0 }
  }

  slot = place - basket_start
  Point { x: 76.0 + 76.0 * F64(slot % 3), y: 578.0 + 70.0 * F64(slot / 3) }
}

// Returns the place that a press or a drop at this point was meant for.
pub fn place_near(point: Point) -> Place? {
  nearest = try places.all().min_by(place => point_of(place).distance_to(point))
  if point_of(nearest).distance_to(point) <= reach { nearest } else { none }
}

// The heap grows in a spiral, so that the oldest objects still show.
pub fn on_heap(index: Int) -> Point {
  (angle, distance) = (F64(index) * 2.4, 30.0 * F64(index).pow(0.34))
  heap_center.shifted(1.1 * distance * angle.cos(), 0.55 * distance * angle.sin())
}

// Returns the outline of a part of the fan, as an SVG path.
pub fn sector(near: F64, far: F64, left: F64, right: F64) -> Text {
  (inner, outer) = (row_radius(near), row_radius(far))
  "M{on_fan(near, left).pair()} L{on_fan(far, left).pair()}"
    + " A{outer} {outer} 0 0 1 {on_fan(far, right).pair()} L{on_fan(near, right).pair()}"
    + " A{inner} {inner} 0 0 0 {on_fan(near, left).pair()}Z"
}

pub fn stage_outline() -> Text { sector(-0.5, 3.45, -0.45, 7.45) }
