// Earlier versions of the page wrote these saves, which all have the sample taste. No later rule
// may cost a player such a save.
import test_tabs { css }
import ./browsing { name_at, open_save, sleep_on_it }

with test_tabs

// The first version of the page wrote this.
const first_version: Str = embed "golden/finished_season.json"

// These are from before she had wishes and he could trade. Both have a full stage, on which he
// agreed with a jumble from the second night on.
const on_day_6: Str = embed "golden/day_6_before_wishes.json"
const won_with_320: Str = embed "golden/won_before_wishes.json"

// This is from before things could be put back. He has traded, thrown out and placed a gift.
const on_day_2: Str = embed "golden/day_2_before_putting_back.json"

test "a season that the first version saved still loads" {
  tab = open_save(first_version)
  expect tab.is_visible("Day 10 of 10")
  expect tab.is_visible("You worked out 1 of his 10 secrets. They're all in your notes now.")
  tab.click("Diary")
  expect tab.texts(css(".heap li"))
    == ["small green bottle cap", "wilted small white flower", "wilted small red berry"]
}

test "a season that was won with 320 seconds is still won, with the same diary and stays" {
  tab = open_save(won_with_320)
  expect tab.is_visible("She stays!") and tab.is_visible("She stayed 5 min 20 s")
  expect (tab.attribute(css(".courtship ol"), "style") else "").contains("75%")
  tab.click("Diary")
  expect tab.texts(css(".entry figcaption")).map(it => it.replace("At dawn she stayed ", ""))
    == List<Text>.filled(4, "5 min 20 s") + List<Text>.filled(4, "5 min 50 s") + ["6 min 12 s"]
  expect tab.texts(css(".entry li")) == [
    "He threw the small green bottle cap on his heap.",
    "He took the large white shell from the gift leaf to left row 4.",
  ]
  expect not tab.screen().contains("wish")
}

test "a season that was saved on day 6 goes on with no wishes, and takes five minutes to win" {
  tab = open_save(on_day_6)
  for day in 6..=10 {
    expect tab.is_visible("Day {day} of 10") and not tab.screen().contains("wish")
    expect tab.is_visible("It takes a visit of 5 min on day 10 to win her.")
    if day < 10 { sleep_on_it(tab) }
  }

  expect tab.is_visible("She stays!")
}

test "the next bird after an old season has wishes, and takes 400 seconds" {
  is_finished = each(false, true)
  tab = open_save(if is_finished { won_with_320 } else { on_day_6 })
  tab.click("Start over")
  if not is_finished { tab.click("Leave him") }
  tab.reload()
  expect tab.is_visible("It takes a visit of 6 min 40 s on day 10 to win her.")
}

test "he may trade on an old season's remaining nights" {
  tab = open_save(on_day_6)
  expect tab.is_visible("He agrees")
  sleep_on_it(tab)
  expect tab.texts(css(".report li")) == [
    "He traded the large yellow shell in far left row 1 with the small blue feather in far right row 4.",
  ]
}

test "a night that an earlier version saved can be put back" {
  tab = open_save(on_day_2)
  expect tab.count(css(".track")) == 3
  tab.click("Put it back my way")
  tab.reload()
  expect [0, 2, 20, 31, 32].map(place => name_at(tab, place))
    == ["large yellow shell", "empty", "empty", "small blue shell", "small white berry"]
  expect tab.count(css(".track")) == 0 and tab.is_visible("She stayed 30 s")
}

test "a trade can be put back in a season with no wishes" {
  tab = open_save(on_day_6)
  sleep_on_it(tab)
  tab.click("Put it back my way")
  expect name_at(tab, 0) == "large yellow shell" and name_at(tab, 31) == "small blue feather"
}
