import ../rules/samples { item, season_of }

test "what he throws out lands on top of what's already on the heap" {
  evening = season_of([(0, item(:small, :green, :cap)), (1, item(:small, :green, :cap))])
  thrown = trips(night.tidy(evening.taste, evening.ground), 4)
  expect thrown.map(trip => trip.to) == [plan.on_heap(4), plan.on_heap(5)]
}
