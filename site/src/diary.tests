import test_tabs { css }
import ./browsing { open_with, sleep_through }
import ./rules/samples { item }

test "the diary has the latest night first, and the heap keeps everything" with test_tabs {
  tab = open_with([(0, item(:small, :blue, :flower)), (9, item(:large, :green, :cap))])
  tab.click("Diary")
  expect tab.is_visible("He hasn't rejected anything yet.") and tab.count(css(".entry")) == 0
  sleep_through(tab, 4)
  tab.reload()
  tab.click("Diary")
  expect tab.texts(css(".heap li")) == ["large green bottle cap", "wilted small blue flower"]
  expect tab.texts(css(".entry h3")) == ["Night 4", "Night 3", "Night 2", "Night 1"]
  expect tab.count(css(".entry [data-spot]")) == 3
  expect tab.texts(css(".entry li")) == [
    "He threw the wilted small blue flower on his heap.",
    "He threw the large green bottle cap on his heap.",
  ]
  expect tab.texts(css(".entry figcaption"))[..2]
    == ["At dawn she stayed 0 s", "At dawn she stayed 10 s"]
}
