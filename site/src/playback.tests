import ./rules/samples { item, season_of }

test "he fetches each object, carries it to its new place, and then goes home" {
  evening = season_of([(7, item(:large, :blue, :shell)), (20, item(:small, :green, :cap))])
  start = Playback { evening, night: night.tidy(evening.taste, evening.ground) }
  poses = List.filled_by(start.last_beat() + 1, beat => Playback { ..start, beat }.pose())
  expect poses.map(pose => pose.at) == [
    plan.perch,
    plan.point_of(20),
    plan.on_heap(0),
    plan.point_of(7),
    plan.point_of(24),
    plan.perch,
  ]
  expect poses.map(pose => pose.faces_right) == [false, true, true, false, false, false]
}

test "what he throws out lands on top of what's already on the heap" {
  evening = season_of([(0, item(:small, :green, :cap)), (1, item(:small, :green, :cap))])
  thrown = trips(night.tidy(evening.taste, evening.ground), 4)
  expect thrown.map(trip => trip.to) == [plan.on_heap(4), plan.on_heap(5)]
}
