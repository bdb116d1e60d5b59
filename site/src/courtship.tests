import test_tabs { css }
import ./browsing { open_with, sleep_on_it }
import ./rules/samples { item }

test "her stay is judged after his corrections, and is charted by day" with test_tabs {
  feather = item(:small, :blue, :feather)
  tab = open_with([
    (0, feather),
    (1, feather),
    (7, item(:small, :yellow, :feather)),
    (6, item(:small, :yellow, :feather)),
    (31, item(:small, :red, :feather)),
  ])
  expect tab.is_visible("She visits at dawn") and tab.count(css(".bar")) == 0
  sleep_on_it(tab)

  // Five perfect feathers earn 13 each, and two pairs earn 1 each.
  expect tab.texts(css(".courtship h2")) == ["She stayed 1 min 7 s"]
  expect tab.attribute(css(".courtship li:has(.bar)"), "aria-label") == "Day 2: 1 min 7 s"
  expect (tab.attribute(css(".bar"), "style") else "").contains("13%")
  expect (tab.attribute(css(".courtship ol"), "style") else "").contains("80%")
}
