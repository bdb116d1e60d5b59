import test_tabs { BrowserTab, css }
import ./art/measuring { is_off_every_spot, is_on }
import ./browsing { carry, distance, open_morning_after, place }
import ./rules/samples { item, three_faults, two_to_trade }

with test_tabs

fn drawn_track(tab: BrowserTab, number: Int) -> Track {
  path = tab.attribute(css(".track:nth-child({number}) .dots"), "d") else panic("there's no track")
  n = path.replace("M", "").replace("Q", " ").words().list().filter_map(it => it.to_float())
  Track {
    start: Point { x: n[0], y: n[1] },
    bend: Point { x: n[2], y: n[3] },
    end: Point { x: n[4], y: n[5] },
  }
}

// Returns the middle of each number on the screen, in the picture's units.
fn drawn_numbers(tab: BrowserTab) -> List<Point> {
  stage = tab.bounding_box(css(".stage"))
  zoom = stage.width / plan.width
  tab.bounding_boxes(css(".move-number circle")).map(circle => Point {
    x: (circle.x + circle.width / 2.0 - stage.x) / zoom,
    y: (circle.y + circle.height / 2.0 - stage.y) / zoom,
  })
}

test "a trade's number doesn't cover the shell that its track passes over" {
  tab = open_morning_after([
    (8, item(:medium, :yellow, :shell)),
    (11, item(:medium, :white, :shell)),
    (14, item(:medium, :blue, :shell)),
  ])
  expect tab.texts(css(".report li")) == [
    "He traded the medium yellow shell in far left row 2 with the medium blue shell in far right row 2.",
  ]
  expect tab.is_visible("She stayed 30 s") and tab.texts(css(".move-number")) == ["1"]

  // The number's radius and the shell's add up to 35.
  zoom = tab.bounding_box(css(".stage")).width / plan.width
  expect distance(tab, css(".move-number circle"), place(11)) > 35.0 * zoom
  expect is_on(drawn_track(tab, 1), drawn_numbers(tab)[0])
}

test "two trades whose tracks cross each have a whole number" {
  tab = open_morning_after([
    (2, item(:medium, :red, :shell)),
    (3, item(:medium, :blue, :shell)),
    (9, item(:small, :white, :shell)),
    (12, item(:small, :white, :shell)),
  ])
  expect tab.texts(css(".report li")) == [
    "He traded the medium red shell in left row 1 with the small white shell in right row 2.",
    "He traded the medium blue shell in left row 1 with the small white shell in far left row 2.",
  ]
  expect tab.is_visible("She stayed 41 s") and tab.texts(css(".move-number")) == ["1", "2"]

  numbers = drawn_numbers(tab)
  expect numbers[0].distance_to(numbers[1]) > 24.0
  for i, number in numbers {
    expect is_on(drawn_track(tab, i + 1), number) and is_off_every_spot(number)
  }

  // No track is drawn over a number, and rubbing out the first leaves the second where it was.
  expect tab.count(css(".move-number ~ .track")) == 0
  carry(tab, 34, 2)
  expect tab.texts(css(".move-number")) == ["2"] and drawn_numbers(tab) == [numbers[1]]
}

test "each move has a numbered track, until its start is covered" {
  tab = open_morning_after(three_faults())
  expect tab.texts(css(".move-number")) == ["1", "2", "3"]
  carry(tab, 34, 7)
  expect tab.texts(css(".move-number")) == ["1", "2"]
}

test "a track runs from where the object was to where it is now" {
  tab = open_morning_after([(7, item(:large, :blue, :shell))])
  expect tab.count(css(".ghost-item .tint-blue")) == 1
  expect distance(tab, css(".ghost-item"), place(7)) < 15.0
  expect distance(tab, css(".track .arrow"), place(24)) < 60.0
}

test "a track to the heap points at the object that he threw there" {
  tab = open_morning_after([(7, item(:small, :green, :shell))])

  // The arrow stops 8 short of the shell, whose radius is 15.
  transform = tab.attribute(css(".track .arrow"), "transform") else panic("there's no arrow")
  numbers =
    transform.replace("(", " ").replace(")", " ").words().list().filter_map(it => it.to_float())
  tip = plan.Point { x: numbers[0], y: numbers[1] }
  expect tip.distance_to(plan.on_heap(0)).round() == 23.0
}

test "a trade's track has one number and an arrow to each spot, until either is changed" {
  tab = open_morning_after(two_to_trade())
  expect tab.texts(css(".move-number")) == ["1"] and tab.count(css(".track .arrow")) == 2
  expect distance(tab, css(".dots + .arrow"), place(0)) < 45.0
  expect distance(tab, css(".arrow + .arrow"), place(31)) < 45.0
  carry(tab, 34, each(0, 31))
  expect tab.count(css(".track")) == 0
}
