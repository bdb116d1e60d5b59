import ../rules/items { Bulk }
import ../rules/samples { ground_of, item }
import ../rules/taste { Slope, bulk_for }

test "a stage that follows any bird's slope looks even" {
  slope = each(Slope.late, Slope.even, Slope.early)
  layout: List<(places.Place, Item)> =
    List.filled_by(4, row => (row * 8, item(bulk_for(slope, row), :blue, :cap)))
  expect (spread(sights(ground_of(layout))) else 99.0) < even_spread
}

test "a large object in row 3 hides less than a quarter of the height of anything in row 4" {
  (bulk, column) = (Bulk.all[each(0..3)], each(0..8))
  row_3 = List.filled_by(8, i => (places.Place(16 + i), item(:large, :red, :cap)))
  seen = sights(ground_of(row_3 + [(places.Place(24 + column), item(bulk, :blue, :cap))]))
  far = seen[0]
  for near in seen[1..] {
    overlap = near.radius + far.radius - near.center().distance_to(far.center())
    expect overlap < far.radius / 2.0
  }
}
