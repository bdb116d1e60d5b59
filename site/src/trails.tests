import test_tabs { BrowserTab, css }
import ./browsing { carry, distance, open_morning_after, place }
import ./rules/night { moves_per_night }
import ./rules/places { Place, basket_start, stage_size }
import ./rules/samples { item, three_faults, two_to_trade }
import ./rules/season { Season }

fn between(a: Point, b: Point, share: F64) -> Point {
  a.shifted((b.x - a.x) * share, (b.y - a.y) * share)
}

// This traces the curve its own way, and not by Track.at.
fn is_on(track: Track, point: Point) -> Bool {
  List.filled_by(501, i => F64(i) / 500.0).any(share => {
    (near, far) = (between(track.start, track.bend, share), between(track.bend, track.end, share))
    between(near, far, share).distance_to(point) < 1.0
  })
}

// A large object's radius is 32.
fn is_off_every_spot(point: Point, clearance: F64 = 32.0) -> Bool {
  places.all().all(spot => plan.point_of(spot).distance_to(point) > clearance)
}

fn drawn_track(tab: BrowserTab, number: Int) -> Track {
  path = tab.attribute(css(".trail:nth-child({number}) .track"), "d") else panic("there's no track")
  n = path.replace("M", "").replace("Q", " ").words().list().filter_map(it => it.to_float())
  Track {
    start: Point { x: n[0], y: n[1] },
    bend: Point { x: n[2], y: n[3] },
    end: Point { x: n[4], y: n[5] },
  }
}

// Returns the middle of each number on the screen, in the picture's units.
fn drawn_numbers(tab: BrowserTab) -> List<Point> {
  stage = tab.bounding_box(css(".stage"))
  zoom = stage.width / plan.width
  tab.bounding_boxes(css(".move-number circle")).map(badge => Point {
    x: (badge.x + badge.width / 2.0 - stage.x) / zoom,
    y: (badge.y + badge.height / 2.0 - stage.y) / zoom,
  })
}

test "every trade's number is on its track, off its arrows, and far from the middle of any spot" {
  for from in 0..stage_size {
    for to in from + 1..stage_size {
      track = trade_track(Trip { from: plan.point_of(from), to: plan.point_of(to) })
      badge = place_numbers([track])[0]
      expect is_on(track, badge)

      // A number's radius is 12, and an arrow is 13 long.
      expect badge.distance_to(track.start) > 25.0 and badge.distance_to(track.end) > 25.0
      expect is_off_every_spot(badge)
    }
  }
}

// A number's radius is 12. Only three together can be so crowded that they come closer to a spot.
fn expect_readable(tracks: [Track]) {
  clearance = if tracks.size < 3 { 32.0 } else { 20.0 }
  numbers = place_numbers(tracks)
  expect numbers.size == tracks.size
  for i, number in numbers {
    expect is_on(tracks[i], number) and numbers[..i].all(other => other.distance_to(number) > 24.0)
    expect not tracks[i].is_trade or is_off_every_spot(number, clearance: clearance)
  }
}

test "all season long, each move's number is on its own track and clear of the others" (
  seed: u32,
  days: [[Place; 6]; 9],
) {
  var season = Season(seed)
  for targets in days {
    for slot, target in targets { season.rearrange(basket_start + slot, target) }

    heap_size = season.heap.size
    season.end_day()
    night = season.nights[season.nights.size - 1]
    trips = playback.trips(night, heap_size)
    expect_readable(List.filled_by(trips.size, i => track_of(night.moves[i], trips[i])))
  }
}

fn trip_between(from: Place, to: Place) -> Trip {
  Trip { from: plan.point_of(from), to: plan.point_of(to) }
}

test "three short trades that share spots have room, closer to the spots than usual" {
  tracks = [(0, 2), (1, 8), (1, 10)].map(((from, to)) => trade_track(trip_between(from, to)))
  expect spread(tracks.map(track => track.berths(0.0)), []) is none
  expect_readable(tracks)
}

data Route { trip: Trip, is_trade: Bool, berths: List<Point> }

// Returns every track that he can leave, with its berths in the tightest squeeze.
fn every_route() -> List<Route> {
  var routes = List<Route>()
  ends = List.filled_by(stage_size, spot => plan.point_of(spot))
    + List.filled_by(9 * moves_per_night, plan.on_heap)
  for from in 0..basket_start {
    for to, end in ends {
      if to == from { continue }
      trip = Trip { from: plan.point_of(from), to: end }
      var tracks = Bulk.all.map(bulk => plain_track(trip, bulk))
      if from < to < stage_size { tracks.push(trade_track(trip)) }
      for track in tracks {
        berths = track.berths(squeezes[squeezes.size - 1])
        routes.push(Route { trip, is_trade: track.is_trade, berths })
      }
    }
  }

  routes
}

// Three of its berths are so far apart that two other numbers can't block them all.
fn Route.is_roomy(self) -> Bool {
  var far_apart = List<Point>()
  for point in @berths.sorted_by(it => it.distance_to(@trip.from)) {
    if far_apart.all(it => it.distance_to(point) > 2.0 * badge_spacing) { far_apart.push(point) }
  }

  far_apart.size >= 3
}

fn Route.meets(self, other: Route) -> Bool {
  @berths.any(one => other.berths.any(two => one.distance_to(two) < badge_spacing))
}

// In three moves, he could only make one trip twice, or one trade thrice, by undoing a move.
fn can_share_a_night(a: Route, b: Route, c: Route) -> Bool {
  repeats =
    [(a, b), (a, c), (b, c)].filter(((x, y)) => x.trip == y.trip and x.is_trade == y.is_trade)
  repeats.size <= 1 and repeats.all(((x, _)) => x.is_trade)
}

test "any three moves leave room for their numbers, with a trade's off the middle of every spot" {
  set_time_limit(240s)
  expect moves_per_night == 3
  routes = every_route()
  for route in routes {
    expect not route.berths.is_empty()
    expect not route.is_trade or route.berths.all(it => is_off_every_spot(it, clearance: 20.0))
  }

  // A number can only be crowded out on a cramped track, by others whose tracks it meets.
  cramped = routes.filter(route => not route.is_roomy())
  for a in cramped {
    near = cramped.filter(other => a.meets(other))
    for i, b in near {
      for c in near[i..] {
        if can_share_a_night(a, b, c) {
          expect spread([a.berths, b.berths, c.berths], []) is not none
        }
      }
    }
  }
}

test "a trade's number doesn't cover the shell that its track passes over" with test_tabs {
  tab = open_morning_after([
    (8, item(:medium, :yellow, :shell)),
    (11, item(:medium, :white, :shell)),
    (14, item(:medium, :blue, :shell)),
  ])
  expect tab.texts(css(".report li")) == [
    "He traded the medium yellow shell in far left row 2 with the medium blue shell in far right row 2.",
  ]
  expect tab.is_visible("She stayed 30 s") and tab.texts(css(".move-number")) == ["1"]

  // The number's radius and the shell's add up to 35.
  zoom = tab.bounding_box(css(".stage")).width / plan.width
  expect distance(tab, css(".move-number circle"), place(11)) > 35.0 * zoom
  expect is_on(drawn_track(tab, 1), drawn_numbers(tab)[0])
}

test "two trades whose tracks cross each have a whole number" with test_tabs {
  tab = open_morning_after([
    (2, item(:medium, :red, :shell)),
    (3, item(:medium, :blue, :shell)),
    (9, item(:small, :white, :shell)),
    (12, item(:small, :white, :shell)),
  ])
  expect tab.texts(css(".report li")) == [
    "He traded the medium red shell in left row 1 with the small white shell in right row 2.",
    "He traded the medium blue shell in left row 1 with the small white shell in far left row 2.",
  ]
  expect tab.is_visible("She stayed 41 s") and tab.texts(css(".move-number")) == ["1", "2"]

  numbers = drawn_numbers(tab)
  expect numbers[0].distance_to(numbers[1]) > 24.0
  for i, number in numbers {
    expect is_on(drawn_track(tab, i + 1), number) and is_off_every_spot(number)
  }

  // No track is drawn over a number, and rubbing out the first leaves the second where it was.
  expect tab.count(css(".move-number ~ .trail")) == 0
  carry(tab, 34, 2)
  expect tab.texts(css(".move-number")) == ["2"] and drawn_numbers(tab) == [numbers[1]]
}

test "each move has a numbered track, until its start is covered" with test_tabs {
  tab = open_morning_after(three_faults())
  expect tab.texts(css(".move-number")) == ["1", "2", "3"]
  carry(tab, 34, 7)
  expect tab.texts(css(".move-number")) == ["1", "2"]
}

test "a track runs from where the object was to where it is now" with test_tabs {
  tab = open_morning_after([(7, item(:large, :blue, :shell))])
  expect tab.count(css(".ghost-item .tint-blue")) == 1
  expect distance(tab, css(".ghost-item"), place(7)) < 15.0
  expect distance(tab, css(".trail .arrow"), place(24)) < 60.0
}

test "a track to the heap points at the object that he threw there" with test_tabs {
  tab = open_morning_after([(7, item(:small, :green, :shell))])

  // The arrow stops 8 short of the shell, whose radius is 15.
  transform = tab.attribute(css(".trail .arrow"), "transform") else panic("there's no arrow")
  numbers =
    transform.replace("(", " ").replace(")", " ").words().list().filter_map(it => it.to_float())
  tip = plan.Point { x: numbers[0], y: numbers[1] }
  expect tip.distance_to(plan.on_heap(0)).round() == 23.0
}

test "a trade's track has one number and an arrow to each spot, until either is changed"
    with test_tabs {
  tab = open_morning_after(two_to_trade())
  expect tab.texts(css(".move-number")) == ["1"] and tab.count(css(".trail .arrow")) == 2
  expect distance(tab, css(".track + .arrow"), place(0)) < 45.0
  expect distance(tab, css(".arrow + .arrow"), place(31)) < 45.0
  carry(tab, 34, each(0, 31))
  expect tab.count(css(".trail")) == 0
}
