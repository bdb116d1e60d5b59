import test_tabs { css }
import ./browsing { distance, open_with, place, sleep_on_it }
import ./rules/places { stage_size }
import ./rules/samples { item }

fn between(a: Point, b: Point, share: F64) -> Point {
  a.shifted((b.x - a.x) * share, (b.y - a.y) * share)
}

// This traces the curve its own way, and not by Curve.at.
fn is_on(curve: Curve, point: Point) -> Bool {
  List.filled_by(501, i => F64(i) / 500.0).any(share => {
    (near, far) = (between(curve.start, curve.bend, share), between(curve.bend, curve.end, share))
    between(near, far, share).distance_to(point) < 1.0
  })
}

test "every trade's number is on its track, off its arrows, and far from the middle of any spot" {
  for from in 0..stage_size {
    for to in from + 1..stage_size {
      track = trade_track(Trip { from: plan.point_of(from), to: plan.point_of(to) })
      badge = track.badge_point()
      expect is_on(track, badge)

      // A number's radius is 12, an arrow is 13 long, and a large object's radius is 32.
      expect badge.distance_to(track.start) > 25.0 and badge.distance_to(track.end) > 25.0
      expect places.all().all(spot => plan.point_of(spot).distance_to(badge) > 32.0)
    }
  }
}

test "a trade's number doesn't cover the shell that its track passes over" with test_tabs {
  tab = open_with([
    (8, item(:medium, :yellow, :shell)),
    (11, item(:medium, :white, :shell)),
    (14, item(:medium, :blue, :shell)),
  ])
  sleep_on_it(tab)
  expect tab.texts(css(".report li")) == [
    "He traded the medium yellow shell in far left row 2 with the medium blue shell in far right row 2.",
  ]
  expect tab.is_visible("She stayed 30 s") and tab.texts(css(".trail")) == ["1"]

  // The number's radius and the shell's add up to 35.
  zoom = tab.bounding_box(css(".stage")).width / plan.width
  expect distance(tab, css(".trail circle"), place(11)) > 35.0 * zoom

  // It's on the curve that's drawn.
  path = tab.attribute(css(".track"), "d") else panic("there's no track")
  n = path.replace("M", "").replace("Q", " ").words().list().filter_map(it => it.to_float())
  drawn = Curve {
    start: Point { x: n[0], y: n[1] },
    bend: Point { x: n[2], y: n[3] },
    end: Point { x: n[4], y: n[5] },
  }

  (stage, badge) = (tab.bounding_box(css(".stage")), tab.bounding_box(css(".trail circle")))
  middle = Point {
    x: (badge.x + badge.width / 2.0 - stage.x) / zoom,
    y: (badge.y + badge.height / 2.0 - stage.y) / zoom,
  }

  expect is_on(drawn, middle)
}
