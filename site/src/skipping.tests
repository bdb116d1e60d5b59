import test_tabs { BoundingBox, BrowserTab, css, wait }
import ./browsing { name_at, open_season }
import ./rules/samples { item, season_of }

with test_tabs

const skip = "Skip to dawn"

// Two flowers will have wilted by morning.
fn open_third_night(width: Int) -> BrowserTab {
  var season = season_of([(0, item(:small, :blue, :flower)), (2, item(:small, :white, :flower))])
  for _ in 0..2 { season.end_day() }

  tab = open_season(season)
  tab.resize(width, 800)
  tab.click("Let night fall")
  tab
}

fn watch_until_dawn(tab: BrowserTab) {
  while tab.is_visible(skip) { wait(50ms) }
}

// Clicks the middle of a part of the window, whatever is there now.
fn click_in(tab: BrowserTab, box: BoundingBox) {
  page = tab.bounding_box(css("main"))
  tab.point_at(css("main"), box.x + box.width / 2.0 - page.x, box.y + box.height / 2.0 - page.y)
  tab.pointer_down()
  tab.pointer_up()
}

fn flowers(tab: BrowserTab) -> List<Text> { [name_at(tab, 0), name_at(tab, 2)] }

const wilted: List<Text> = ["wilted small blue flower", "wilted small white flower"]

test "a double click on skipping replaces nothing, and one press a second later does" {
  tab = open_third_night(each(1280, 390))
  button = tab.bounding_box(skip)
  click_in(tab, button)
  wait(150ms)
  click_in(tab, button)
  expect tab.is_visible("Day 4 of 10") and flowers(tab) == wilted
  expect tab.is_visible("Replace 2 wilted")

  wait(1s)
  tab.click("Replace 2 wilted")
  expect flowers(tab) == ["small blue flower", "small white flower"]
}

test "a click just after the night has ended by itself replaces nothing" {
  tab = open_third_night(each(1280, 390))
  button = tab.bounding_box(skip)
  watch_until_dawn(tab)
  wait(100ms)
  click_in(tab, button)
  expect tab.is_visible("Day 4 of 10") and flowers(tab) == wilted
}
