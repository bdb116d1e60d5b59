test "a press on a place finds that place" {
  place = each(0..places.place_count)
  expect place_near(point_of(place)) == place
}
