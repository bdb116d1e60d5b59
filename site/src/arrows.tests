import ./rules/places { place_count }

test "the arrow keys can reach every place from any other" {
  var reached: List<Place> = [each(0..place_count)], done = 0
  while done < reached.size {
    for direction in Direction.all {
      if neighbor(reached[done], direction) is some(next) and not reached.has(next) {
        reached.push(next)
      }
    }

    done += 1
  }

  expect reached.size == place_count
}

test "on the stage, the arrow keys follow the rows and columns" {
  spot = each(0..stage_size)
  (row, column) = (places.row_of(spot), places.column_of(spot))
  if column > 0 { expect neighbor(spot, :left) == spot - 1 }
  if column < 7 { expect neighbor(spot, :right) == spot + 1 }
  if row > 0 { expect neighbor(spot, :down) == spot - 8 }
  if row < 3 { expect neighbor(spot, :up) == spot + 8 }
}
