import test_tabs { css, open_tab }
import ./browsing { open_season, read_save, save_of, sleep_on_it, sleep_through, write_save }
import ./rules/samples { item, season_of, slept_until }

with test_tabs

test "the first morning has the storm's litter and a full basket" {
  tab = open_tab("/")
  expect tab.is_visible("Day 1 of 10")
  expect tab.count(css(".piece")) == 8 + 6
}

test "a save that breaks the rules is refused, and a new season begins" {
  tab = open_season(slept_until(2, season_of([(0, item(:small, :green, :shell))])))
  expect tab.is_visible("Day 2 of 10")

  // A bird who likes green would never have thrown that shell out.
  write_save(tab, read_save(tab).replace(`"colors":["blue"`, `"colors":["green"`))
  tab.reload()
  expect tab.is_visible("Day 1 of 10")
}

test "two tabs that both let night fall spend just one" {
  tab = open_season(season_of([]))
  write_save(tab, save_of(slept_until(2, season_of([]))), is_heard: false)
  sleep_on_it(tab)
  expect tab.is_visible("Day 2 of 10")
}

test "every tab fits a phone" {
  tab = open_tab("/")
  tab.resize(360, 740)
  sleep_on_it(tab)
  for outlook in Outlook.all {
    tab.click(outlook.label)
    expect not tab.overflows_horizontally(css("html"))
  }
}

test "random play never breaks the page" {
  set_time_limit(120s)
  open_tab("/").run_random_steps(80)
}

test "the game goes on when the browser can't save it" {
  tab = open_tab("/")
  tab.set_storage_full(true)
  sleep_through(tab, 2)
  expect tab.is_visible("Day 3 of 10")
}
