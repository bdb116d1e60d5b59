import test_tabs { BrowserTab, css }
import ./browsing { distance, open_with, place, sleep_on_it }
import ./rules/places { Place, basket_start, stage_size }
import ./rules/samples { item }
import ./rules/season { Season }

fn between(a: Point, b: Point, share: F64) -> Point {
  a.shifted((b.x - a.x) * share, (b.y - a.y) * share)
}

// This traces the curve its own way, and not by Track.at.
fn is_on(track: Track, point: Point) -> Bool {
  List.filled_by(501, i => F64(i) / 500.0).any(share => {
    (near, far) = (between(track.start, track.bend, share), between(track.bend, track.end, share))
    between(near, far, share).distance_to(point) < 1.0
  })
}

// A large object's radius is 32.
fn is_off_every_spot(point: Point) -> Bool {
  places.all().all(spot => plan.point_of(spot).distance_to(point) > 32.0)
}

fn drawn_track(tab: BrowserTab, number: Int) -> Track {
  path = tab.attribute(css(".trail:nth-child({number}) .track"), "d") else panic("there's no track")
  n = path.replace("M", "").replace("Q", " ").words().list().filter_map(it => it.to_float())
  Track {
    start: Point { x: n[0], y: n[1] },
    bend: Point { x: n[2], y: n[3] },
    end: Point { x: n[4], y: n[5] },
  }
}

// Returns the middle of each number on the screen, in the picture's units.
fn drawn_numbers(tab: BrowserTab) -> List<Point> {
  stage = tab.bounding_box(css(".stage"))
  zoom = stage.width / plan.width
  tab.bounding_boxes(css(".trails circle:has(+ text)")).map(badge => Point {
    x: (badge.x + badge.width / 2.0 - stage.x) / zoom,
    y: (badge.y + badge.height / 2.0 - stage.y) / zoom,
  })
}

test "every trade's number is on its track, off its arrows, and far from the middle of any spot" {
  for from in 0..stage_size {
    for to in from + 1..stage_size {
      track = trade_track(Trip { from: plan.point_of(from), to: plan.point_of(to) })
      badge = track.badge_point()
      expect is_on(track, badge)

      // A number's radius is 12, and an arrow is 13 long.
      expect badge.distance_to(track.start) > 25.0 and badge.distance_to(track.end) > 25.0
      expect is_off_every_spot(badge)
    }
  }
}

// A number's radius is 12.
fn expect_readable(tracks: [Track]) {
  numbers = place_numbers(tracks)
  expect numbers.size == tracks.size
  for i, number in numbers {
    expect is_on(tracks[i], number) and numbers[..i].all(other => other.distance_to(number) > 24.0)
    expect not tracks[i].is_trade or is_off_every_spot(number)
  }
}

test "all season long, each move's number is on its own track and clear of the others" (
  seed: u32,
  days: [[Place; 6]; 9],
) {
  var season = Season(seed)
  for targets in days {
    for slot, target in targets { season.rearrange(basket_start + slot, target) }

    heap_size = season.heap.size
    season.end_day()
    night = season.nights[season.nights.size - 1]
    trips = playback.trips(night, heap_size)
    expect_readable(List.filled_by(trips.size, i => track_of(night.moves[i], trips[i])))
  }
}

test "a trade's number doesn't cover the shell that its track passes over" with test_tabs {
  tab = open_with([
    (8, item(:medium, :yellow, :shell)),
    (11, item(:medium, :white, :shell)),
    (14, item(:medium, :blue, :shell)),
  ])
  sleep_on_it(tab)
  expect tab.texts(css(".report li")) == [
    "He traded the medium yellow shell in far left row 2 with the medium blue shell in far right row 2.",
  ]
  expect tab.is_visible("She stayed 30 s") and tab.texts(css(".trail")) == ["1"]

  // The number's radius and the shell's add up to 35.
  zoom = tab.bounding_box(css(".stage")).width / plan.width
  expect distance(tab, css(".trail circle"), place(11)) > 35.0 * zoom
  expect is_on(drawn_track(tab, 1), drawn_numbers(tab)[0])
}

test "two trades whose tracks cross each have a whole number" with test_tabs {
  tab = open_with([
    (2, item(:medium, :red, :shell)),
    (3, item(:medium, :blue, :shell)),
    (9, item(:small, :white, :shell)),
    (12, item(:small, :white, :shell)),
  ])
  sleep_on_it(tab)
  expect tab.texts(css(".report li")) == [
    "He traded the medium red shell in left row 1 with the small white shell in right row 2.",
    "He traded the medium blue shell in left row 1 with the small white shell in far left row 2.",
  ]
  expect tab.is_visible("She stayed 41 s") and tab.texts(css(".trails text")) == ["1", "2"]

  numbers = drawn_numbers(tab)
  expect numbers[0].distance_to(numbers[1]) > 24.0
  for i, number in numbers {
    expect is_on(drawn_track(tab, i + 1), number) and is_off_every_spot(number)
  }
}
