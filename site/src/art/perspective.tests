import ../rules/samples { ground_of, item }
import ../rules/taste { Slope, bulk_for }

test "a stage that follows any bird's slope looks even" {
  slope = each(Slope.late, Slope.even, Slope.early)
  layout: List<(places.Place, Item)> =
    List.filled_by(4, row => (row * 8, item(bulk_for(slope, row), :blue, :cap)))
  expect (spread(sights(ground_of(layout))) else 99.0) < even_spread
}
