import test_tabs { BrowserTab, css }
import ./browsing { open_season }
import ./rules/places { Place }
import ./rules/samples { busy_morning }
import ./rules/season { Season }

with test_tabs

// It's day 4, and the one wilted object is in this place.
fn wilted_in(place: Place) -> Season {
  var season = busy_morning()
  season.rearrange(28, place)
  season
}

fn warns_of_wilting(tab: BrowserTab) -> Bool { tab.has_text(css(".hint"), "cost him a move") }

test "a wilted flower that's back in the basket isn't said to cost him a move" {
  tab = open_season(wilted_in(34))
  expect not warns_of_wilting(tab) and tab.is_visible("Replace 1 wilted")
}

test "the warning about wilting shows just when he would spend a move on it" {
  var season = wilted_in(each(0, 7, 24, 28, 31, 32, 33, 34, 39))
  tab = open_season(season)
  season.end_day()
  expect warns_of_wilting(tab) == season.heap.any(it => it.is_wilted())
}
