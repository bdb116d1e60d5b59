import test_tabs { css, open_tab }
import ./browsing { sleep_on_it }

with test_tabs

test "the first morning has the storm's litter and a full basket" {
  tab = open_tab("/")
  expect tab.is_visible("Day 1 of 10")
  expect tab.count(css(".piece")) == 8 + 6
}

test "every tab fits a phone" {
  tab = open_tab("/")
  tab.resize(360, 740)
  sleep_on_it(tab)
  for outlook in Outlook.all {
    tab.click(outlook.label)
    expect not tab.overflows_horizontally(css("html"))
  }
}

test "random play never breaks the page" {
  set_time_limit(120s)
  open_tab("/").run_random_steps(80)
}
