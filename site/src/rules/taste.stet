// A bird's taste, which gives every arrangement a score.
import random { Rng }
import ./ground { Ground }
import ./items { Bulk, Color, Item, Kind }
import ./places { Place, Row, Spot, Wedge, basket_start, column_count, stage_size }

const eyesore_cost = 12
const points_for_showing = 1
const points_for_wedge = 5
const points_for_row = 4
const points_for_treasure = 3
const points_for_pair = 1

// How soon the objects should grow, on the way out from the avenue.
pub type Slope = late | even | early

pub table bulk_for(slope: Slope, row: Row) -> Bulk {
  _      | 0 => :small
  :late  | 1 => :small
  _      | 1 => :medium
  :early | 2 => :large
  _      | 2 => :medium
  _      | _ => :large
}

// No bird wants anything larger in front of something smaller.
claim every slope: Slope {
  every row in 1..places.row_count { Int(bulk_for(slope, row - 1)) <= Int(bulk_for(slope, row)) }
}

// `colors` has the color of each wedge, from left to right. He can't stand the one that's left out.
pub data Taste { colors: [Color; 4], slope: Slope, treasure: Kind }

pub fn Taste.has_four_colors(self) -> Bool {
  every later in 0..4 {
    every earlier in 0..later { @colors[earlier] != @colors[later] }
  }
}

pub fn draw_taste(edit rng: Rng) -> Taste {
  claim result.has_four_colors()

  colors = rng.sample(Color.all, 4)
  Taste {
    colors: [colors[0], colors[1], colors[2], colors[3]],
    slope: Slope.all[rng.below(Slope.all.size)],
    treasure: Kind.all[rng.below(Kind.all.size)],
  }
}

pub fn Taste.color_for(self, wedge: Wedge) -> Color { @colors[Int(wedge)] }

pub fn Taste.dislikes(self, item: Item) -> Bool {
  item.is_wilted() or not @colors.has(item.look.color)
}

// He judges the stage and the gift leaf, and never looks in the basket.
pub fn Taste.score(self, ground: Ground) -> Int {
  claim result == range_list(0, basket_start).sum(place => @points_at(ground, place))

  var total = 0
  for place in 0..basket_start { total += @points_at(ground, place) }

  total
}

pub fn Taste.points_at(self, ground: Ground, place: Place) -> Int {
  item = ground.at(place) else return 0
  if @dislikes(item) { return -eyesore_cost }
  spot = Spot.of(place) else return 0
  @fit(item, spot) + points_for_pair * pairs_from(ground, spot, item.look.color)
}

// Returns the spot of the object that pleases him most.
pub fn Taste.pride(self, ground: Ground) -> Spot? {
  var best: Spot? = none, best_fit = 0
  for spot in 0..stage_size {
    item = ground.at(spot) else continue
    if not @dislikes(item) and @fit(item, spot) > best_fit {
      best = spot
      best_fit = @fit(item, spot)
    }
  }

  best
}

fn Taste.fit(self, item: Item, spot: Spot) -> Int {
  var points = points_for_showing
  if item.look.color == @color_for(places.wedge_of(spot)) { points += points_for_wedge }
  if item.look.bulk == bulk_for(@slope, places.row_of(spot)) { points += points_for_row }
  if item.look.kind == @treasure { points += points_for_treasure }
  points
}

// Only the neighbors to the right and behind are looked at, so that each pair counts once.
fn pairs_from(ground: Ground, spot: Spot, color: Color) -> Int {
  has_right = places.column_of(spot) < column_count - 1
  has_behind = spot + column_count < stage_size
  var pairs = 0
  if has_right and ground.fresh_look(spot + 1)?.color == color { pairs += 1 }
  if has_behind and ground.fresh_look(spot + column_count)?.color == color { pairs += 1 }
  pairs
}

// The rest of this file is the scoring as README.md gives it. It has its own figures, and calls
// none of the helpers above, so that a slip in one of them can't change both.
pub proof fn judges_as_described(taste: Taste, ground: Ground, item: Item) {
  claim taste.dislikes(item) == is_eyesore(taste, item)
  claim taste.score(ground)
    == range_list(0, 34).sum(place => described_points(taste, ground, place))

  prove every place in 0..34 {
    taste.points_at(ground, place) == described_points(taste, ground, place)
  }
}

spec fn is_eyesore(taste: Taste, item: Item) -> Bool {
  item.is_wilted() or every color in taste.colors { color != item.look.color }
}

// The stage is four rows of eight spots, and the two places after those are the gift leaf.
spec fn described_points(taste: Taste, ground: Ground, place: Place) -> Int {
  item = ground.at(place) else return 0
  if is_eyesore(taste, item) { return -12 }
  if place >= 32 { return 0 }
  (row, column) = (place / 8, place % 8)
  1
    + 5 * Int(item.look.color == taste.colors[column / 2])
    + 4 * Int(item.look.bulk == bulk_for(taste.slope, row))
    + 3 * Int(item.look.kind == taste.treasure)
    + Int(column < 7 and is_partner(item, ground.at(place + 1)))
    + Int(row < 3 and is_partner(item, ground.at(place + 8)))
}

spec fn is_partner(item: Item, neighbor: Item?) -> Bool {
  neighbor is some(other) and not other.is_wilted() and other.look.color == item.look.color
}
