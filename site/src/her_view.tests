import test_tabs { css }
import ./browsing { open_with }
import ./rules/samples { item }

with test_tabs

test "she sees only the stage, back row first, with far things smaller" {
  tab = open_with([
    (0, item(:large, :blue, :shell)),
    (31, item(:small, :yellow, :feather)),
    (32, item(:small, :red, :cap)),
    (34, item(:small, :red, :cap)),
  ])
  tab.click("Her view")
  expect tab.count(css(".sight")) == 2
  expect tab.attribute(css(".sight:has(.tint-blue)"), "transform")
    == "translate(137.0 579.8) scale(8.64)"
  expect tab.attribute(css(".sight:has(.tint-yellow):has(+ .sight)"), "transform")
    == "translate(770.5 318.2) scale(1.90)"
  expect tab.texts(css(".caption span")) == [
    "From here the biggest thing looks 4.5 times as wide as the smallest.",
    "Of all of it, he's proudest of the small yellow feather.",
  ]
}

test "sizes that grow with distance look even, and he's never proud of an eyesore" {
  tab = open_with([(0, item(:small, :green, :feather)), (24, item(:large, :green, :shell))])
  tab.click("Her view")
  expect tab.texts(css(".caption span"))
    == ["From here everything looks about the same size. It's a fine illusion."]
}

test "nightfall brings back the stage, where he can be watched" {
  tab = open_with([])
  tab.click("Her view")
  expect tab.is_visible("There's hardly anything to look at yet.")
  tab.click("Let night fall")
  expect tab.count(css(".stage.night")) == 1
}
