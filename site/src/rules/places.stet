// Every place where an object can lie has a number. The stage comes first, row by row from the
// avenue outward, then the gift leaf, and then the player's basket.

pub const row_count = 4
pub const column_count = 8
pub const stage_size = row_count * column_count
pub const leaf_size = 2
pub const basket_size = 6
pub const basket_start = stage_size + leaf_size
pub const place_count = basket_start + basket_size

pub type Place = Int where 0 <= it < place_count
pub type Spot = Int where 0 <= it < stage_size
pub type Row = Int where 0 <= it < row_count
pub type Zone = stage | leaf | basket

// The stage fans out in four wedges of two columns, named as they're seen from the avenue.
pub table Wedge | label: Str {
  far_left      | "far left"
  left          | "left"
  right         | "right"
  far_right     | "far right"
}

pub fn zone_of(place: Place) -> Zone {
  if place < stage_size { :stage } else if place < basket_start { :leaf } else { :basket }
}

pub fn row_of(spot: Spot) -> Row { spot / column_count }

pub fn column_of(spot: Spot) -> Int { spot % column_count }

pub fn wedge_of(spot: Spot) -> Wedge {
  match column_of(spot) {
    0 | 1 => :far_left
    2 | 3 => :left
    4 | 5 => :right
    else => :far_right
  }
}

pub fn all() -> List<Place> { List.filled_by(place_count, place => place) }
