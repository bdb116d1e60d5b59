import test_tabs { css, wait }
import ./browsing { hint_in, open_with, sleep_through }
import ./rules/samples { corner, item }

with test_tabs

test "the diary has the latest night first, and the heap keeps everything" {
  tab = open_with([(0, item(:small, :blue, :flower)), (9, item(:large, :green, :cap))])
  tab.click("Diary")
  expect tab.is_visible("He hasn't rejected anything yet.") and tab.count(css(".entry")) == 0
  sleep_through(tab, 4)
  tab.reload()
  tab.click("Diary")
  expect tab.texts(css(".heap li")) == ["large green bottle cap", "wilted small blue flower"]
  expect tab.texts(css(".entry h3")) == ["Night 4", "Night 3", "Night 2", "Night 1"]
  expect tab.count(css(".entry [data-spot]")) == 3
  expect tab.texts(css(".entry li")) == [
    "He threw the wilted small blue flower on his heap.",
    "He threw the large green bottle cap on his heap.",
  ]
  expect tab.texts(css(".entry figcaption"))[..2]
    == ["At dawn she stayed 0 s", "At dawn she stayed 10 s"]
}

test "opening the diary ends the night, and putting things back there changes no entry" {
  tab = open_with([(20, item(:small, :green, :cap)), (corner, item(:large, :red, :shell))])
  tab.click("Let night fall")
  wait(1s)
  tab.click("Diary")
  expect tab.is_visible("Day 2 of 10") and hint_in(tab) == ""
  entry: List<Text> = [
    "Night 1",
    "He threw the small green bottle cap on his heap.",
    "He moved the large red shell from far right row 4 to right row 4.",
    "At dawn she stayed 10 s",
  ]
  expect tab.texts(css(".entry h3, .entry li, .entry figcaption")) == entry

  tab.click("Put it back my way")
  expect hint_in(tab) == "What he threw out stays on his heap."
  expect tab.texts(css(".entry h3, .entry li, .entry figcaption")) == entry
  expect tab.count(css(".entry [data-spot='28'] .tint-red")) == 1
}
