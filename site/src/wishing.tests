import test_tabs { BrowserTab, css, wait }
import ./browsing { distance, name_at, open_season, open_with, place, sleep_on_it, sleep_through }
import ./rules/items { Item }
import ./rules/places { Place }
import ./rules/samples {
  corner, day_5_with, item, on_day, sample_wishes, season_of, slept_until, three_greens,
}

with test_tabs

fn open_day_5(in_corner: Item, decoys: [(Place, Item)]) -> BrowserTab {
  open_season(day_5_with([(Place(corner), in_corner)] + decoys))
}

test "day 1 says that wishes will come, unless the season has none" {
  expect open_with([]).has_text(css(".report"), "From day 5 she'll have wishes of her own.")
  expect not open_season(season_of([], wishes: none)).screen().contains("wish")
}

test "a wish is marked and named on its own day, and explained on day 5" {
  tab = open_with([])
  var named = List<Text>()
  for day in 1..=10 {
    named.append(tab.texts(css(".wish h3")))
    expect tab.count(css(".wish-mark")) == Int(5 <= day <= 9)
    expect tab.count(css(".place[aria-label*=wish]")) == Int(5 <= day <= 9)
    expect tab.has_text(css(".report"), "keep him busy") == (day == 5)
    if day < 10 { sleep_on_it(tab) }
  }

  expect named == [
    "She wishes for red in far right row 4, spot 2.",
    "She wishes for blue in right row 1, spot 1.",
    "She wishes for blue in far right row 4, spot 1.",
    "She wishes for white in right row 4, spot 2.",
    "She wishes for yellow in right row 4, spot 1.",
  ]
}

test "tomorrow's wish doesn't show while the night is acted out" {
  tab = open_season(on_day(4, 1))
  tab.click("Let night fall")
  wait(1s)
  expect tab.count(css(".wish-mark")) == 0 and not tab.screen().contains("wish")
  tab.click("Skip to dawn")
  expect tab.count(css(".wish-mark")) == 1
}

test "the mark is drawn over what fills its spot, on the stage and in her view" {
  tab = open_day_5(item(:large, :blue, :cap), [])
  expect tab.attribute(place(corner), "aria-label")
    == "Stage far right row 4, spot 2, where she wishes for red: large blue bottle cap"
  expect distance(tab, css(".piece ~ .wish-mark.tint-red .band"), place(corner)) < 1.0
  tab.click("Her view")
  expect distance(tab, css(".sight ~ .wish-mark.tint-red .band"), css(".sight .body")) < 1.0
  expect tab.attribute(css(".scene"), "aria-label")
    == "The stage, seen from the avenue. She wishes for red in far right row 4, spot 2."
}

test "the page says the same whether or not the wish will last the night" {
  red = item(:large, :red, :shell)
  doomed = open_day_5(red, []).screen()
  expect open_day_5(red, three_greens()).screen().replace("small green shell", "empty") == doomed
}

const red_granted = "Her wish for red in far right row 4, spot 2, was granted."
const red_missed = "Her wish for red in far right row 4, spot 2, was missed."

// Returns what the morning says of yesterday's wish, and of her stay.
fn news(tab: BrowserTab) -> List<Text> { tab.texts(css(".report .wish-outcome, .courtship h2")) }

test "with nothing else to do, he undoes her wish" {
  tab = open_day_5(item(:large, :red, :shell), [])
  sleep_on_it(tab)
  expect tab.texts(css(".report li"))
    == ["He moved the large red shell from far right row 4 to right row 4."]
  expect news(tab) == ["{red_missed} He undid it with move 1.", "She stayed 10 s"]
  tab.click("Diary")
  expect tab.texts(css(".entry .wish-outcome")) == ["{red_missed} He undid it with move 1."]
}

test "a wish is granted while he's busy, and still counts after he has moved its object" {
  tab = open_day_5(item(:large, :red, :shell), three_greens())
  sleep_on_it(tab)
  expect news(tab) == [red_granted, "She stayed 25 s"] and tab.count(css(".discarded")) == 3
  tab.click("Young males")
  expect tab.count(css(".pip figure:nth-of-type(2) [data-spot='31'] .tint-red")) == 1

  sleep_on_it(tab)
  blue_missed = "Her wish for blue in right row 1, spot 1, was missed."
  expect name_at(tab, 28) == "large red shell" and news(tab) == [blue_missed, "She stayed 30 s"]
  expect tab.texts(css(".share")) == ["20 s of it for 1 wish."]
  tab.reload()
  tab.click("Diary")
  expect tab.texts(css(".entry .wish-outcome")) == [blue_missed, red_granted]
  expect tab.texts(css(".entry:has(.wish-outcome) h3")) == ["Night 6", "Night 5"]
}

test "the chart and the diary show how much of each stay came from wishes" {
  tab = open_day_5(item(:large, :red, :shell), three_greens())
  sleep_through(tab, 2)
  expect [4, 5, 6].map(
    nth => tab.attribute(css(".courtship li:nth-child({nth})"), "aria-label") else ""
  ) == ["Day 5: 0 s", "Day 6: 25 s (20 s of it for 1 wish)", "Day 7: 30 s (20 s of it for 1 wish)"]
  expect tab.count(css(".wished")) == 2
  expect (tab.attribute(css("li:nth-child(5) .wished"), "style") else "").contains("80%")
  tab.click("Diary")
  expect tab.texts(css(".entry figcaption"))[..3] == [
    "At dawn she stayed 30 s (20 s of it for 1 wish)",
    "At dawn she stayed 25 s (20 s of it for 1 wish)",
    "At dawn she stayed 0 s",
  ]
}

fn open_green_wish() -> BrowserTab {
  var wishes = sample_wishes
  wishes[0].color = :green
  open_season(
    day_5_with([(Place(corner), item(:large, :green, :shell))] + three_greens(), wishes: wishes)
  )
}

test "a wish for the color that he can't stand is granted, and its cost still counts" {
  tab = open_green_wish()
  sleep_on_it(tab)
  expect news(tab)
    == ["Her wish for green in far right row 4, spot 2, was granted.", "She stayed 8 s"]
  expect tab.texts(css(".share"))
    == ["8 s of it for 1 wish, which earned 20 s before the stage cost 12 s."]
}

test "a flower that wilts in the morning grants her wish, and one that had wilted at dusk doesn't" {
  (nights_out, outcome, seconds) = each((2, red_granted, 25), (3, red_missed, 0))
  tab = open_day_5(item(:large, :red, :flower, nights_out: nights_out), three_greens())
  sleep_on_it(tab)
  expect news(tab) == [outcome, "She stayed {seconds} s"]
  expect name_at(tab, corner) == "wilted large red flower"
}

test "the last dawn reports the last wish" {
  tab = open_season(slept_until(9, season_of([])))
  sleep_on_it(tab)
  expect news(tab)[0] == "Her wish for yellow in right row 4, spot 1, was missed."
}
