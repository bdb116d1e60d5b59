import test_tabs { css, open_tab }
import ./browsing { hint_in, name_at, open_season, place, saved_season, sleep_on_it }

with test_tabs

test "the first morning has the storm's litter and a full basket" {
  tab = open_tab("/")
  expect tab.is_visible("Day 1 of 10")
  expect tab.count(css(".piece")) == 8 + 6
}

test "the first day and night go as README.md says, whichever bird it is" {
  slot = each(0..6)
  season = Season(slot)
  tab = open_season(season)
  tab.click(place(34 + slot))
  expect hint_in(tab).starts_with("Where should the")
  find = name_at(tab, 34 + slot)
  empty = season.ground.places.find(none) else panic("the storm filled the stage")
  tab.click(place(empty))
  expect name_at(tab, empty) == find

  tab.click("Let night fall")
  expect hint_in(tab) == "Hush. He's at work."
  tab.click("Skip to dawn")
  moves = tab.count(css(".report li"))
  expect tab.is_visible("Day 2 of 10") and moves >= 1 and tab.count(css(".move-number")) == moves
  expect tab.has_text(css(".courtship h2"), "She stayed")
  expect saved_season(tab).ground.count_in_basket() == 6

  tab.click("blue goes far left")
  expect tab.count(css(".chalk-wedge.tint-blue")) == 1
}

test "every tab fits a phone" {
  tab = open_tab("/")
  tab.resize(360, 740)
  sleep_on_it(tab)
  for outlook in Outlook.all {
    tab.click(outlook.label)
    expect not tab.overflows_horizontally(css("html"))
  }
}

test "random play never breaks the page" {
  set_time_limit(120s)
  open_tab("/").run_random_steps(80)
}
