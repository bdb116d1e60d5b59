import test_tabs { BrowserTab, css, wait }
import ./browsing { distance, open_season, open_with, place, sleep_on_it }
import ./rules/items { Item }
import ./rules/places { Place }
import ./rules/samples { corner, day_5_with, item, on_day, season_of, three_greens }

with test_tabs

fn open_day_5(in_corner: Item, decoys: [(Place, Item)]) -> BrowserTab {
  open_season(day_5_with([(Place(corner), in_corner)] + decoys))
}

test "day 1 says that wishes will come, unless the season has none" {
  expect open_with([]).has_text(css(".report"), "From day 5 she'll have wishes of her own.")
  expect not open_season(season_of([], wishes: none)).screen().contains("wish")
}

test "a wish is marked and named on its own day, and explained on day 5" {
  tab = open_with([])
  var named = List<Text>()
  for day in 1..=10 {
    named.append(tab.texts(css(".wish h3")))
    expect tab.count(css(".wish-mark")) == Int(5 <= day <= 9)
    expect tab.count(css(".place[aria-label*=wish]")) == Int(5 <= day <= 9)
    expect tab.has_text(css(".report"), "keep him busy") == (day == 5)
    if day < 10 { sleep_on_it(tab) }
  }

  expect named == [
    "She wishes for red in far right row 4, spot 2.",
    "She wishes for blue in right row 1, spot 1.",
    "She wishes for blue in far right row 4, spot 1.",
    "She wishes for white in right row 4, spot 2.",
    "She wishes for yellow in right row 4, spot 1.",
  ]
}

test "tomorrow's wish doesn't show while the night is acted out" {
  tab = open_season(on_day(4, 1))
  tab.click("Let night fall")
  wait(1s)
  expect tab.count(css(".wish-mark")) == 0 and not tab.screen().contains("wish")
  tab.click("Skip to dawn")
  expect tab.count(css(".wish-mark")) == 1
}

test "the mark is drawn over what fills its spot, on the stage and in her view" {
  tab = open_day_5(item(:large, :blue, :cap), [])
  expect tab.attribute(place(corner), "aria-label")
    == "Stage far right row 4, spot 2, where she wishes for red: large blue bottle cap"
  expect distance(tab, css(".piece ~ .wish-mark.tint-red .band"), place(corner)) < 1.0
  tab.click("Her view")
  expect distance(tab, css(".sight ~ .wish-mark.tint-red .band"), css(".sight .body")) < 1.0
  expect tab.attribute(css(".scene"), "aria-label")
    == "The stage, seen from the avenue. She wishes for red in far right row 4, spot 2."
}

test "the page says the same whether or not the wish will last the night" {
  red = item(:large, :red, :shell)
  doomed = open_day_5(red, []).screen()
  expect open_day_5(red, three_greens()).screen().replace("small green shell", "empty") == doomed
}
