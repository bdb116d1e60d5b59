import test_tabs { css }
import ./browsing { name_at, open_morning_after, open_season, place, saved_season, sleep_on_it }
import ./rules/samples { item, on_day, season_of, slept_until, three_faults, two_to_trade }

with test_tabs

test "dawn lists his corrections, and the stage shows them" {
  tab = open_morning_after(three_faults())
  expect tab.texts(css(".report h2")) == ["He disagrees"]
  expect tab.texts(css(".report li")) == [
    "He threw the small green bottle cap on his heap.",
    "He took the small white berry from the gift leaf to left row 1.",
    "He moved the large blue shell from far right row 1 to far left row 4.",
  ]
  expect name_at(tab, 24) == "large blue shell" and name_at(tab, 7) == "empty"
  expect tab.count(css(".piece.discarded .tint-green")) == 1
}

test "he says so when he has nothing to correct" {
  tab = open_morning_after([(0, item(:small, :blue, :shell))])
  expect tab.texts(css(".report h2")) == ["He agrees"]
  expect tab.is_visible("He found nothing that one move would improve.")
}

test "one throw is one small note" {
  tab = open_morning_after([(7, item(:small, :green, :shell))])
  expect tab.texts(css(".report h2")) == ["He has one small note"]
}

test "a step within one wedge and row is reported as a nudge" {
  tab = open_morning_after([(0, item(:small, :blue, :cap)), (9, item(:medium, :blue, :cap))])
  expect tab.texts(css(".report li"))
    == ["He nudged the small blue bottle cap along far left row 1."]
}

test "a trade has one sentence, which names the earlier spot first, and is tallied for both objects" {
  tab = open_morning_after(two_to_trade())
  expect tab.texts(css(".report li")) == [
    "He traded the large yellow shell in far left row 1 with the small blue shell in far right row 4.",
  ]
  expect tab.is_visible("He has one small note") and tab.is_visible("She stayed 20 s")
  expect tab.texts(css(".tally")).join("") == "||||"
  for box in [
    "blue goes far left",
    "yellow goes far right",
    "small goes in row 1",
    "large goes in row 4",
  ] {
    expect tab.texts(box) == ["|"]
  }
}

test "placing a gift isn't reported as a disagreement" {
  tab = open_morning_after([(32, item(:small, :blue, :shell))])
  expect tab.texts(css(".report h2")) == ["He accepts your gift"]
  expect tab.is_visible("He found nothing else that one move would improve.")
}

test "the last dawn lists his corrections too" {
  var evening = slept_until(9, season_of([]))
  evening.rearrange(34, 32)
  gift = evening.ground.at(32) else panic("the basket was empty")
  tab = open_season(evening)
  sleep_on_it(tab)
  expect tab.is_visible("She flies on") and tab.texts(css(".move-number")) == ["1"]
  expect tab.count(css(".report li"), showing: gift.name()) == 1
}

test "every dawn lists each of that night's moves, and no others" {
  set_time_limit(120s)
  tab = open_season(on_day(1, 1))
  for day in 2..=10 {
    // A gift gives him something to do on every night.
    tab.press_in(place(34), "enter")
    tab.press_in(place(32), "enter")
    sleep_on_it(tab)
    moves = saved_season(tab).nights[day - 2].moves
    expect not moves.is_empty()
    expect tab.texts(css("[aria-live] li")) == moves.map(wording.move_sentence)
  }
}
