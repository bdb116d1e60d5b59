import ../rules/items { Bulk }
import ../rules/night { moves_per_night }
import ../rules/places { Place, basket_start, stage_size }
import ../rules/season { Season }
import ./measuring { is_off_every_spot, is_on }
import ./track { Trip, one_way_track, tracks_of, trade_track }

fn trip_between(from: Place, to: Place) -> Trip {
  Trip { from: plan.point_of(from), to: plan.point_of(to) }
}

test "every trade's number is on its track, off its arrows, and far from the middle of any spot" {
  for from in 0..stage_size {
    for to in from + 1..stage_size {
      track = trade_track(trip_between(from, to))
      number = place_numbers([track])[0]
      expect is_on(track, number)

      // A number's radius is 12, and an arrow is 13 long.
      expect number.distance_to(track.start) > 25.0 and number.distance_to(track.end) > 25.0
      expect is_off_every_spot(number)
    }
  }
}

// A number's radius is 12. Only three together can be so crowded that they come closer to a spot.
fn expect_readable(tracks: [Track]) {
  clearance = if tracks.size < 3 { 32.0 } else { 20.0 }
  numbers = place_numbers(tracks)
  expect numbers.size == tracks.size
  for i, number in numbers {
    expect is_on(tracks[i], number) and numbers[..i].all(other => other.distance_to(number) > 24.0)
    expect not tracks[i].is_trade or is_off_every_spot(number, clearance: clearance)
  }
}

test "all season long, each move's number is on its own track and clear of the others" (
  seed: u32,
  days: [[Place; 6]; 9],
) {
  var season = Season(seed)
  for targets in days {
    for slot, target in targets { season.rearrange(basket_start + slot, target) }

    heap_size = season.heap.size
    season.end_day()
    expect_readable(tracks_of(season.nights[season.nights.size - 1], heap_size))
  }
}

test "three short trades that share spots have room, closer to the spots than usual" {
  tracks = [(0, 2), (1, 8), (1, 10)].map(((from, to)) => trade_track(trip_between(from, to)))
  expect choose_apart(tracks.map(track => options_on(track, 0.0)), []) is none
  expect_readable(tracks)
}

data Route { trip: Trip, is_trade: Bool, options: List<Point> }

// Returns every track that he can leave, with its options in the tightest squeeze.
fn every_route() -> List<Route> {
  var routes = List<Route>()
  ends = List.filled_by(stage_size, spot => plan.point_of(spot))
    + List.filled_by(9 * moves_per_night, plan.on_heap)
  for from in 0..basket_start {
    for to, end in ends {
      if to == from { continue }
      trip = Trip { from: plan.point_of(from), to: end }
      var tracks = Bulk.all.map(bulk => one_way_track(trip, bulk))
      if from < to < stage_size { tracks.push(trade_track(trip)) }
      for track in tracks {
        options = options_on(track, squeezes[squeezes.size - 1])
        routes.push(Route { trip, is_trade: track.is_trade, options })
      }
    }
  }

  routes
}

// Three of its options are so far apart that two other numbers can't block them all.
fn Route.is_roomy(self) -> Bool {
  var far_apart = List<Point>()
  for point in @options.sorted_by(it => it.distance_to(@trip.from)) {
    if far_apart.all(it => it.distance_to(point) > 2.0 * number_spacing) { far_apart.push(point) }
  }

  far_apart.size >= 3
}

fn Route.meets(self, other: Route) -> Bool {
  @options.any(one => other.options.any(two => one.distance_to(two) < number_spacing))
}

// In three moves, he could only make one trip twice, or one trade thrice, by undoing a move.
fn can_share_a_night(a: Route, b: Route, c: Route) -> Bool {
  repeats =
    [(a, b), (a, c), (b, c)].filter(((x, y)) => x.trip == y.trip and x.is_trade == y.is_trade)
  repeats.size <= 1 and repeats.all(((x, _)) => x.is_trade)
}

test "any three moves leave room for their numbers, with a trade's off the middle of every spot" {
  set_time_limit(240s)
  expect moves_per_night == 3
  routes = every_route()
  for route in routes {
    expect not route.options.is_empty()
    expect not route.is_trade or route.options.all(it => is_off_every_spot(it, clearance: 20.0))
  }

  // A number can only be crowded out on a cramped track, by others whose tracks it meets.
  cramped = routes.filter(route => not route.is_roomy())
  for a in cramped {
    near = cramped.filter(other => a.meets(other))
    for i, b in near {
      for c in near[i..] {
        if can_share_a_night(a, b, c) {
          expect choose_apart([a.options, b.options, c.options], []) is not none
        }
      }
    }
  }
}
