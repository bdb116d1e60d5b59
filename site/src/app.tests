import test_tabs { css, open_tab }

with test_tabs

test "the first morning has the storm's litter and a full basket" {
  tab = open_tab("/")
  expect tab.is_visible("Day 1 of 10")
  expect tab.count(css(".piece")) == 8 + 6
}
