// The button that replaces what has wilted.
import test_tabs { css, wait }
import ./browsing { name_at, open_with, place, sleep_through }
import ./rules/places { Place }
import ./rules/samples { item, two_flowers }

with test_tabs

// A click just after dawn would be taken for a late one on "Skip to dawn". See skipping.tests.
fn wait_out_daybreak() { wait(1s) }

test "wilted flowers are counted, and can be replaced" {
  tab = open_with(two_flowers())
  sleep_through(tab, 3)
  expect name_at(tab, 2) == "wilted small white flower" and tab.count(css(".piece .wilted")) == 2
  wait_out_daybreak()
  tab.click("Replace 2 wilted")
  expect name_at(tab, 2) == "small white flower" and tab.count(css(".piece .wilted")) == 0
}

test "a gift that wilts while he's busy is counted and replaced too" {
  // Nine eyesores take all his moves for three nights.
  eyesores = List.filled_by(9, spot => (Place(spot), item(:small, :green, :cap)))
  tab = open_with(eyesores + [(Place(32), item(:small, :blue, :flower))])
  sleep_through(tab, 3)
  expect name_at(tab, 32) == "wilted small blue flower"
  wait_out_daybreak()
  tab.click("Replace 1 wilted")
  expect name_at(tab, 32) == "small blue flower"
}

test "a wilted flower in the basket is replaced there" {
  tab = open_with([(0, item(:small, :blue, :flower))])
  sleep_through(tab, 3)
  tab.drag(place(0), place(34))
  expect name_at(tab, 34) == "wilted small blue flower"
  wait_out_daybreak()
  tab.click("Replace 1 wilted")
  expect name_at(tab, 34) == "small blue flower" and not tab.has_text(css(".buttons"), "Replace")
}
