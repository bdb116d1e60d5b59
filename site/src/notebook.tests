import test_tabs { BrowserTab, css }
import ./browsing {
  distance, open_morning_after, open_season, open_with, place, sleep_on_it, sleep_through,
}
import ./rules/samples { corner, item, on_day }

with test_tabs

fn tally(tab: BrowserTab, label: Str) -> Text { tab.texts(label).join("") }

test "the notebook tallies where he took things, and not where they came from" {
  tab = open_with([
    (7, item(:large, :blue, :shell)),
    (30, item(:small, :blue, :shell)),
    (20, item(:small, :green, :cap)),
    (2, item(:small, :white, :flower)),
  ])
  sleep_through(tab, 4)
  expect tally(tab, "blue goes far left") == "||"
  expect tally(tab, "green goes on the heap") == "|"
  expect tally(tab, "large goes in row 4") == "|" and tally(tab, "small goes in row 1") == "|"

  // The white flower is on the heap because it wilted, and nothing else has been tallied.
  expect tab.count(css(".discarded .tint-white")) == 1
  expect tab.texts(css(".tally")).join("") == "|||||"
}

test "a tally has up to five strokes, and then becomes a figure" {
  boxes = ["red goes right", "large goes in row 4"]
  tab = open_morning_after([(corner, item(:large, :red, :shell))])
  for day in 3..=7 {
    tab.click("Put it back my way")
    sleep_on_it(tab)
    if day == 6 { expect boxes.all(box => tally(tab, box) == "|||||") }
  }

  for box in boxes {
    expect tally(tab, box) == "6" and tab.attribute(box, "aria-description") == "seen 6 times"
  }
}

test "a guess is chalked on the stage, replaces those it contradicts, and can be rubbed out" {
  tab = open_with([])
  for label in ["red goes left", "red goes on the heap", "white goes right", "blue goes right"] {
    tab.click(label)
  }

  tab.click("small goes in row 2")
  tab.click("large goes in row 2")
  tab.reload()
  expect tab.count(css(".box[aria-pressed=true]")) == 3
  expect tab.count(css(".chalk-wedge")) == 1 and tab.count(css(".chalk-wedge.tint-blue")) == 1
  expect tab.count(css(".chalk-heap.tint-red")) == 1
  expect tab.count(css(".chalk-ring")) == 8 and tab.count(css(".chalk-ring[r='32']")) == 8
  expect distance(tab, css(".chalk-wedge"), place(20)) < 80.0
  tab.click("blue goes right")
  expect tab.count(css(".chalk-wedge")) == 0
}

test "a guess that's ticked while he makes his last moves counts" {
  evening = on_day(9, 1)
  tab = open_season(evening)
  tab.click("Let night fall")
  tab.click("he treasures {evening.taste.treasure.plural}")
  tab.click("Skip to dawn")
  expect tab.is_visible("You worked out 1 of his 10 secrets. They're all in your notes now.")
}

test "a tick is kept on any day or night before the ending" {
  set_time_limit(120s)
  (day, is_night) = (each(1..10), each(false, true))
  tab = open_season(on_day(day, 1))
  if is_night { tab.click("Let night fall") }
  tab.click("blue goes left")
  tab.reload()
  expect tab.count(css(".box[title='blue goes left'][aria-pressed=true]")) == 1
}

test "at the ending, a screen reader is told which boxes are true" {
  tab = open_with([(0, item(:small, :blue, :shell))])
  sleep_through(tab, 9)
  expect tab.name_of(css(".box[title='blue goes far left']")) == "It's true that blue goes far left"
  expect tab.name_of(css(".box[title='blue goes left']")) == "blue goes left"
}
