import test_tabs { css }
import ./browsing { carry, name_at, open_season, open_with, save_of, sleep_on_it, write_save }
import ./rules/samples {
  day_5_with, item, outwit, played_until, season_of, slept_until, three_greens,
}
import ./rules/season { Season }

with test_tabs

fn last_evening(play: fn(edit Season)) -> Season {
  var played = played_until(9, season_of([(0, item(:small, :blue, :shell))]), play)
  play(edit played)
  played
}

test "a well kept stage wins her, and the notebook is marked against his real taste" {
  tab = open_season(last_evening(it => outwit(edit it)))
  for label in [
    "blue goes far left",
    "red goes left",
    "green goes on the heap",
    "he treasures feathers",
  ] {
    tab.click(label)
  }

  expect tab.count(css(".truth")) == 0 and tab.count(css(".bride")) == 0
  sleep_on_it(tab)
  expect tab.is_visible("She stays!") and tab.count(css(".bride")) == 1
  expect tab.is_visible("You granted 5 of her 5 wishes.")
  expect tab.is_visible("You worked out 3 of his 10 secrets. They're all in your notes now.")
  expect tab.texts(css(".notebook header p")) == ["The dark boxes show what he really wanted."]
  expect tab.count(css(".truth")) == 10 and tab.count(css(".mistake")) == 1
  expect tab.count(css(".truth[title='medium goes in row 3']")) == 1
  expect tab.is_disabled(css(".truth[title='red goes right']"))
}

test "a bare stage loses her, can't be changed afterward, and leads on to another bird" {
  tab = open_season(last_evening(_ => {}))
  tab.click("red goes left")
  expect tab.count(css(".piece")) == 1 + 6
  sleep_on_it(tab)
  expect tab.is_visible("She flies on") and tab.count(css(".bride")) == 0
  expect tab.count(css(".piece")) == 1 and name_at(tab, 34) == "empty"
  carry(tab, 0, 1)
  expect name_at(tab, 0) == "small blue shell" and not tab.is_visible("Let night fall")
  tab.click("Help another bird")
  expect tab.is_visible("Day 1 of 10") and tab.is_visible("Let night fall")
  expect tab.count(css(".box[aria-pressed=true]")) == 0
}

test "a tab that hasn't heard of the ending can't change the notes" {
  var played = last_evening(_ => {})
  tab = open_season(played)
  played.end_day()
  write_save(tab, save_of(played), is_heard: false)
  tab.click("blue goes far left")
  expect tab.is_visible("His secrets are all in your notes now.")
  expect tab.count(css(".box[aria-pressed=true]")) == 0
}

test "the ending only counts his secrets for someone who has ticked a guess" {
  has_guessed = each(false, true)
  tab = open_season(last_evening(_ => {}))
  if has_guessed { tab.click("red goes left") }
  sleep_on_it(tab)
  expect tab.has_text(css(".outcome"), "You worked out 0 of his 10 secrets.") == has_guessed
  expect tab.is_visible("You granted 0 of her 5 wishes.")
}

test "the ending counts a wish that was granted days ago" {
  played = slept_until(10, day_5_with([(31, item(:large, :red, :shell))] + three_greens()))
  expect open_season(played).is_visible("You granted 1 of her 5 wishes.")
}

test "starting over asks first, and cuts a night short" {
  tab = open_with([(0, item(:small, :green, :shell))])
  tab.click("Start over")
  tab.click("Cancel")
  expect tab.count(css(".piece")) == 1
  tab.click("Let night fall")
  tab.click("Start over")
  tab.click("Leave him")
  expect tab.count(css(".piece")) == 14 and tab.count(css(".night")) == 0
}
