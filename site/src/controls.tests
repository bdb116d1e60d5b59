import test_tabs { BrowserTab, css }
import ./browsing { carry, hint_in, open_season, open_with, sleep_on_it, sleep_through }
import ./rules/places { Place }
import ./rules/samples { busy_morning, item }
import ./rules/season { Season }

with test_tabs

test "the line follows the basket as it empties" {
  tab = open_with(List.filled_by(4, slot => (Place(34 + slot), item(:small, :blue, :shell))))
  expect hint_in(tab).starts_with("Drag your finds onto the stage")
  for slot in 0..3 {
    carry(tab, 34 + slot, slot)
    expect hint_in(tab) == "What's still in your basket at dusk goes back to the forest."
  }

  carry(tab, 37, 3)
  expect hint_in(tab) == "Your basket is empty. Move anything you like, or let him have his say."
}

test "the line warns of the last chance on day 9, and then says that the season is over" {
  tab = open_with([(0, item(:small, :blue, :shell))])
  sleep_through(tab, 7)
  expect tab.is_visible("Day 8 of 10") and hint_in(tab).starts_with("Drag your finds")
  sleep_on_it(tab)
  expect hint_in(tab) == "She chooses at dawn, so this is your last chance to help."
  sleep_on_it(tab)
  expect hint_in(tab)
    == "The season is over. See it through her eyes, or look in on the young males."
}

// It's day 4, and the one wilted object is in this place.
fn wilted_in(place: Place) -> Season {
  var season = busy_morning()
  season.rearrange(28, place)
  season
}

fn warns_of_wilting(tab: BrowserTab) -> Bool { tab.has_text(css(".hint"), "cost him a move") }

test "a wilted flower that's back in the basket isn't said to cost him a move" {
  tab = open_season(wilted_in(34))
  expect not warns_of_wilting(tab) and tab.is_visible("Replace 1 wilted")
}

test "the warning about wilting shows just when he would spend a move on it" {
  var season = wilted_in(each(0, 7, 24, 28, 31, 32, 33, 34, 39))
  tab = open_season(season)
  season.end_day()
  expect warns_of_wilting(tab) == season.heap.any(it => it.is_wilted())
}
