import test_tabs { BrowserTab, css, wait }
import ./art/plan
import ./browsing {
  carry, distance, name_at, open_morning_after, open_season, open_with, place, saved_season,
  sleep_on_it, sleep_through,
}
import ./rules/places { Place }
import ./rules/samples { item, on_day, season_of, slept_until, two_flowers, two_to_trade }

with test_tabs

fn open_three_faults() -> BrowserTab {
  open_with([
    (7, item(:large, :blue, :shell)),
    (20, item(:small, :green, :cap)),
    (32, item(:small, :white, :berry)),
  ])
}

test "dawn lists his corrections, and the stage shows them" {
  tab = open_three_faults()
  sleep_on_it(tab)
  expect tab.texts(css(".report h2")) == ["He disagrees"]
  expect tab.texts(css(".report li")) == [
    "He threw the small green bottle cap on his heap.",
    "He took the small white berry from the gift leaf to left row 1.",
    "He moved the large blue shell from far right row 1 to far left row 4.",
  ]
  expect name_at(tab, 24) == "large blue shell" and name_at(tab, 7) == "empty"
  expect tab.count(css(".piece.discarded .tint-green")) == 1
  expect tab.texts(css(".move-number")) == ["1", "2", "3"]
  carry(tab, 34, 7)
  expect tab.texts(css(".move-number")) == ["1", "2"]
}

test "he says so when he has nothing to correct" {
  tab = open_morning_after([(0, item(:small, :blue, :shell))])
  expect tab.texts(css(".report h2")) == ["He agrees"]
  expect tab.is_visible("He found nothing that one move would improve.")
}

test "the night is acted out a move at a time, and ends by itself" {
  tab = open_three_faults()
  tab.click("Let night fall")
  wait(1s)
  expect name_at(tab, 20) == "small green bottle cap" and tab.count(css(".discarded")) == 0
  wait(1s)
  expect name_at(tab, 20) == "empty" and tab.count(css(".discarded")) == 1
  expect name_at(tab, 7) == "large blue shell" and tab.is_visible("Day 1 of 10")
  wait(5s)
  expect name_at(tab, 7) == "empty" and tab.is_visible("Day 2 of 10")
}

test "a double click spends one night, in which nothing can be touched, and a reload ends it" {
  tab = open_three_faults()
  tab.click(place(7))
  tab.double_click("Let night fall")
  expect tab.count(css(".held")) == 0
  carry(tab, 7, 31)
  tab.reload()
  expect tab.is_visible("Day 2 of 10") and name_at(tab, 24) == "large blue shell"
}

test "wilted flowers are counted, and can be replaced" {
  tab = open_with(two_flowers())
  sleep_through(tab, 3)
  expect name_at(tab, 2) == "wilted small white flower" and tab.count(css(".piece .wilted")) == 2
  wait(1s)
  tab.click("Replace 2 wilted")
  expect name_at(tab, 2) == "small white flower" and tab.count(css(".piece .wilted")) == 0
}

test "a gift that wilts while he's busy is counted and replaced too" {
  // Nine eyesores take all his moves for three nights.
  eyesores = List.filled_by(9, spot => (Place(spot), item(:small, :green, :cap)))
  tab = open_with(eyesores + [(Place(32), item(:small, :blue, :flower))])
  sleep_through(tab, 3)
  expect name_at(tab, 32) == "wilted small blue flower"
  wait(1s)
  tab.click("Replace 1 wilted")
  expect name_at(tab, 32) == "small blue flower"
}

test "a step within one wedge and row is reported as a nudge" {
  tab = open_morning_after([(0, item(:small, :blue, :cap)), (9, item(:medium, :blue, :cap))])
  expect tab.texts(css(".report li"))
    == ["He nudged the small blue bottle cap along far left row 1."]
}

test "a trade is acted out, with both objects moving as he carries the first" {
  tab = open_with(two_to_trade())
  tab.click("Let night fall")
  wait(1s)
  expect name_at(tab, 0) == "large yellow shell" and name_at(tab, 31) == "small blue shell"
  wait(1s)
  expect name_at(tab, 31) == "large yellow shell" and name_at(tab, 0) == "small blue shell"
  expect tab.count(css(".night .facing.right")) == 1 and tab.count(css(".discarded")) == 0
}

test "a trade's track has one number and an arrow to each spot, until either is changed" {
  tab = open_morning_after(two_to_trade())
  expect tab.texts(css(".move-number")) == ["1"] and tab.count(css(".trail .arrow")) == 2
  expect distance(tab, css(".track + .arrow"), place(0)) < 45.0
  expect distance(tab, css(".arrow + .arrow"), place(31)) < 45.0
  carry(tab, 34, each(0, 31))
  expect tab.count(css(".trail")) == 0
}

test "a trade has one sentence, which names the earlier spot first, and is tallied for both objects" {
  tab = open_morning_after(two_to_trade())
  expect tab.texts(css(".report li")) == [
    "He traded the large yellow shell in far left row 1 with the small blue shell in far right row 4.",
  ]
  expect tab.is_visible("He has one small note") and tab.is_visible("She stayed 20 s")
  expect tab.texts(css(".tally")).join("") == "||||"
  for box in [
    "blue goes far left",
    "yellow goes far right",
    "small goes in row 1",
    "large goes in row 4",
  ] {
    expect tab.texts(box) == ["|"]
  }
}

test "a track runs from where the object was to where it is now" {
  tab = open_morning_after([(7, item(:large, :blue, :shell))])
  expect tab.count(css(".ghost-item .tint-blue")) == 1
  expect distance(tab, css(".ghost-item"), place(7)) < 15.0
  expect distance(tab, css(".trail .arrow"), place(24)) < 60.0
}

test "a track to the heap points at the object that he threw there" {
  tab = open_morning_after([(7, item(:small, :green, :shell))])
  expect tab.texts(css(".report h2")) == ["He has one small note"]

  // The arrow stops 8 short of the shell, whose radius is 15.
  transform = tab.attribute(css(".trail .arrow"), "transform") else panic("there's no arrow")
  numbers =
    transform.replace("(", " ").replace(")", " ").words().list().filter_map(it => it.to_float())
  tip = plan.Point { x: numbers[0], y: numbers[1] }
  expect tip.distance_to(plan.on_heap(0)).round() == 23.0
}

test "placing a gift isn't reported as a disagreement" {
  tab = open_morning_after([(32, item(:small, :blue, :shell))])
  expect tab.texts(css(".report h2")) == ["He accepts your gift"]
  expect tab.is_visible("He found nothing else that one move would improve.")
}

test "the last dawn lists his corrections too" {
  var evening = slept_until(9, season_of([]))
  evening.rearrange(34, 32)
  gift = evening.ground.at(32) else panic("the basket was empty")
  tab = open_season(evening)
  sleep_on_it(tab)
  expect tab.is_visible("She flies on") and tab.texts(css(".move-number")) == ["1"]
  expect tab.count(css(".report li"), showing: gift.name()) == 1
}

test "every dawn lists each of that night's moves, and no others" {
  set_time_limit(120s)
  tab = open_season(on_day(1, 1))
  for day in 2..=10 {
    // A gift gives him something to do on every night.
    tab.press_in(place(34), "enter")
    tab.press_in(place(32), "enter")
    sleep_on_it(tab)
    moves = saved_season(tab).nights[day - 2].moves
    expect not moves.is_empty()
    expect tab.texts(css("[aria-live] li")) == moves.map(wording.move_sentence)
  }
}
