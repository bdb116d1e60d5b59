// Where the arrow keys lead. They treat the fan as a grid, with the basket and the leaf below it.
import ./rules/places { Place, basket_start, stage_size }

pub table Direction | x: Int | y: Int {
  left              | -1     | 0
  right             | 1      | 0
  up                | 0      | 1
  down              | 0      | -1
}

// Returns the nearest place in that direction. One that's straight ahead beats any that's aside.
pub fn neighbor(from: Place, direction: Direction) -> Place? {
  places.all()
    .filter(to => offset(from, to, direction).ahead > 0)
    .min_by(to => offset(from, to, direction).ahead + 10 * offset(from, to, direction).aside)
}

data Offset { ahead: Int, aside: Int }

fn offset(from: Place, to: Place, direction: Direction) -> Offset {
  (dx, dy) = (cell_of(to).0 - cell_of(from).0, cell_of(to).1 - cell_of(from).1)
  Offset {
    ahead: dx * direction.x + dy * direction.y,
    aside: (dx * direction.y - dy * direction.x).abs(),
  }
}

fn cell_of(place: Place) -> (Int, Int) {
  match places.zone_of(place) {
    :stage => (places.column_of(place), places.row_of(place))
    :leaf => (6 + place - stage_size, -1)
    :basket => ((place - basket_start) % 3, -1 - (place - basket_start) / 3)
  }
}
