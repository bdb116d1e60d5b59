// Helpers for the tests that open the page.
import json
import test_tabs { BrowserTab, css, open_blank_tab }
import ./art/plan
import ./game { Save }
import ./rules/items { Item }
import ./rules/places { Place }
import ./rules/samples { season_of }
import ./rules/season { Season }

const save_key = "bowerbird"

// Returns what the page would save of this season, with no guess ticked.
pub fn save_of(season: Season) -> Text { json.encode(Save(season)) }

pub fn read_save(tab: BrowserTab) -> Text {
  tab.stored(:local, save_key) else panic("nothing was saved")
}

pub fn saved_season(tab: BrowserTab) -> Season { json.decode<Save>(read_save(tab)).season }

// Saves this as another tab would, or with none clears the save. A frozen tab doesn't hear of it.
pub fn write_save(tab: BrowserTab, save: Str?, is_heard: Bool = true) {
  tab.store(:local, save_key, save, is_heard: is_heard)
}

pub fn open_save(save: Str) -> BrowserTab {
  tab = open_blank_tab()
  write_save(tab, save)
  tab.visit("/")
  tab
}

pub fn open_season(season: Season) -> BrowserTab { open_save(save_of(season)) }

// Opens a first day with the sample taste and only these objects.
pub fn open_with(layout: [(Place, Item)]) -> BrowserTab { open_season(season_of(layout)) }

pub fn place(number: Place) -> Text { css("#place-{number}") }

// Returns the name that the page gives to what's in a place.
pub fn name_at(tab: BrowserTab, number: Place) -> Text {
  label = tab.attribute(place(number), "aria-label") else panic("a place has no label")
  label.cut_text(": ").1 else panic("a place's label has no contents")
}

// Returns the line under the picture.
pub fn hint_in(tab: BrowserTab) -> Text { tab.texts(css(".hint")).join("") }

pub fn point_at_place(tab: BrowserTab, number: Place) {
  at = plan.point_of(number)
  tab.point_at(css(".stage"), at.x, at.y)
}

pub fn carry(tab: BrowserTab, from: Place, to: Place) {
  tab.click(place(from))
  tab.click(place(to))
}

pub fn sleep_on_it(tab: BrowserTab) {
  tab.click("Let night fall")
  tab.click("Skip to dawn")
}

pub fn sleep_through(tab: BrowserTab, nights: Int) {
  for _ in 0..nights { sleep_on_it(tab) }
}

// Opens the morning after a first day with only these objects.
pub fn open_morning_after(layout: [(Place, Item)]) -> BrowserTab {
  tab = open_with(layout)
  sleep_on_it(tab)
  tab
}

// Returns how many pixels apart the middles of two elements are.
pub fn distance(tab: BrowserTab, one: Str, other: Str) -> F64 {
  (a, b) = (tab.bounding_box(one), tab.bounding_box(other))
  (a.x + a.width / 2.0 - b.x - b.width / 2.0).hypot(a.y + a.height / 2.0 - b.y - b.height / 2.0)
}
