import test_tabs { BrowserTab, css }
import ./browsing { open_season }
import ./rules/places { Place }
import ./rules/samples { item, season_of }
import ./rules/season { Season }

with test_tabs

// It's day 4, and the one wilted object is in this place.
fn with_wilted_flower(place: Place) -> Season {
  var morning = season_of([(0, item(:small, :blue, :flower))])
  for _ in 0..3 { morning.end_day() }

  morning.rearrange(0, place)
  morning
}

fn warns_of_wilting(tab: BrowserTab) -> Bool { tab.has_text(css(".hint"), "cost him a move") }

test "a wilted flower that's back in the basket isn't said to cost him a move" {
  tab = open_season(with_wilted_flower(34))
  expect not warns_of_wilting(tab) and tab.is_visible("Replace 1 wilted")
}

test "the warning about wilting shows just when he would spend a move on it" {
  var season = with_wilted_flower(each(0, 7, 24, 31, 32, 33, 34, 39))
  tab = open_season(season)
  season.end_day()
  expect warns_of_wilting(tab) == season.heap.any(it => it.is_wilted())
}
