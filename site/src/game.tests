import test_tabs { css, open_blank_tab }

with test_tabs

// The first version of the page wrote this. No later rule may cost a player such a save.
const first_version_save: [u8] = embed "golden/finished_season.json"

test "a season that the first version saved still loads" {
  tab = open_blank_tab()
  tab.store(:local, "bowerbird", first_version_save.utf8_lossy())
  tab.visit("/")
  expect tab.is_visible("Day 10 of 10")
  expect tab.is_visible("You worked out 1 of his 10 secrets. They're all in your notes now.")
  tab.click("Diary")
  expect tab.texts(css(".heap li"))
    == ["small green bottle cap", "wilted small white flower", "wilted small red berry"]
}
