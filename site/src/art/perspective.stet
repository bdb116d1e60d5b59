// How the stage looks from inside the avenue, where distance makes things smaller. If the objects
// grow with distance, they all seem about the same size from there.
import ../rules/ground { Ground }
import ../rules/items { Bulk, Item }
import ../rules/places { Row, Spot, stage_size }
import ./plan { Point }

const horizon = 96.0
const eye_height = 500.0
const magnification = 2.7

// The stage banks up at the back, so that the last row shows over the one before it.
const bank_height = 30.0

// Every slope that a bird can have keeps the spread under this.
pub const even_spread = 1.35

table distance_to(row: Row) -> F64 {
  0 => 1.0
  1 => 1.3
  2 => 1.7
  3 => 2.13
}

pub data Sight { key id: Int, item: Item, spot: Spot, at: Point, radius: F64 }

pub fn Sight.center(self) -> Point { center_of(@spot, @item.look.bulk) }

// An object stands on its spot, so its middle is a little above it.
pub fn center_of(spot: Spot, bulk: Bulk) -> Point {
  point_of(spot).shifted(0.0, -0.5 * radius_of(spot, bulk))
}

pub fn radius_of(spot: Spot, bulk: Bulk) -> F64 {
  magnification * plan.radius_of(bulk) / distance_to(places.row_of(spot))
}

// Returns what she sees, from the back row to the front, which is the order to paint it in.
pub fn sights(ground: Ground) -> List<Sight> {
  var seen = List<Sight>()
  for spot in reverse 0..stage_size {
    item = ground.at(spot) else continue
    radius = radius_of(spot, item.look.bulk)
    seen.push(Sight { id: item.id, item, spot, at: point_of(spot), radius })
  }

  seen
}

pub fn point_of(spot: Spot) -> Point {
  (row, across) = (places.row_of(spot), F64(places.column_of(spot)) - 3.5)
  rise = if row == places.row_count - 1 { bank_height } else { 0.0 }
  Point {
    x: plan.width / 2.0 + across * (98.0 - 5.0 * F64(row)),
    y: horizon + eye_height / distance_to(row) + 2.2 * across * across - rise,
  }
}

// Returns how many times wider the biggest object looks than the smallest, if there are several.
pub fn spread(seen: [Sight]) -> F64? {
  if seen.size < 2 { return none }
  (try seen.max_by(sight => sight.radius)).radius / (try seen.min_by(sight => sight.radius)).radius
}
