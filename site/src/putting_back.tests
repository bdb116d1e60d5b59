import test_tabs { BrowserTab, css, wait }
import ./browsing { carry, name_at, open_morning_after, open_season, open_with, place, sleep_on_it }
import ./rules/places { basket_start }
import ./rules/samples {
  busy_morning, corner, day_5_with, item, season_of, slept_until, three_greens, two_to_trade,
}

with test_tabs

const button = "Put it back my way"

// Names what's on the stage and the leaf.
fn laid_out(tab: BrowserTab) -> List<Text> {
  places.all()[..basket_start]
    .filter(number => name_at(tab, number) != "empty")
    .map(number => "{number}: {name_at(tab, number)}")
}

fn basket(tab: BrowserTab) -> List<Text> {
  places.all()[basket_start..].map(number => name_at(tab, number))
}

const trade =
  "He traded the large yellow shell in far left row 1 with the small blue shell in far right row 4."

test "a trade is put back and stays in the record, and he makes it again" {
  tab = open_morning_after(two_to_trade())
  finds = basket(tab)
  expect tab.count(css(".track")) == 1 and not finds.has("empty")
  tab.click(button)
  for _ in 0..2 {
    expect laid_out(tab) == ["0: large yellow shell", "31: small blue shell"]
    expect tab.count(css(".track")) == 0 and not tab.is_visible(button) and basket(tab) == finds
    expect tab.texts(css(".report li")) == [trade] and tab.is_visible("She stayed 20 s")
    expect tab.texts(css(".tally")).join("") == "||||"
    tab.reload()
  }

  sleep_on_it(tab)
  expect tab.is_visible("Day 3 of 10") and tab.texts(css(".report li")) == [trade]
  expect tab.is_visible(button) and tab.count(css(".track")) == 1
}

test "a gift that he moved twice goes back to the leaf, and no track comes back that day" {
  tab = open_morning_after([
    (0, item(:small, :red, :shell)),
    (1, item(:small, :blue, :shell)),
    (32, item(:small, :blue, :cap)),
  ])
  expect tab.texts(css(".report li")) == [
    "He took the small blue bottle cap from the gift leaf to far left row 2.",
    "He moved the small red shell from far left row 1 to right row 1.",
    "He moved the small blue bottle cap from far left row 2 to far left row 1.",
  ]
  expect tab.count(css(".track")) == 3
  tab.click(button)
  expect laid_out(tab) == ["0: small red shell", "1: small blue shell", "32: small blue bottle cap"]
  expect tab.count(css(".track")) == 0 and tab.is_visible("She stayed 31 s")
  carry(tab, 32, 20)
  tab.reload()
  expect tab.count(css(".track")) == 0
}

test "a wilted flower is still wilted when it's put back" {
  tab = open_season(busy_morning())
  expect tab.is_visible("Day 4 of 10") and laid_out(tab) == ["28: wilted large red flower"]
  tab.click(button)
  expect laid_out(tab) == ["31: wilted large red flower"]
}

test "a replacement goes back in its stead, and lasts three more nights" {
  tab = open_season(busy_morning())
  tab.click("Replace 1 wilted")
  tab.click(button)
  expect laid_out(tab) == ["31: large red flower"]
  for name in ["large red flower", "large red flower", "wilted large red flower"] {
    sleep_on_it(tab)
    expect laid_out(tab) == ["28: {name}"]
  }
}

// Returns all that the page says of the past, with the pictures in the diary and of the young
// males.
fn history(tab: BrowserTab) -> List<Text> {
  var found = tab.texts(css("aside"))
  for outlook in ["Diary", "Young males"] {
    tab.click(outlook)
    found.append(tab.texts(css("[role=tabpanel]")))
    found.append([28, 31].map(spot => "{tab.count(css("[data-spot='{spot}']"))}"))
  }

  tab.click("The stage")
  found
}

test "putting back what she wished for doesn't grant the wish, or change what Pip saw" {
  tab = open_season(day_5_with([(corner, item(:large, :red, :shell))]))
  sleep_on_it(tab)
  tab.click("red goes right")
  before = history(tab)
  tab.click(button)
  expect laid_out(tab) == ["31: large red shell"] and history(tab) == before
  expect tab.texts(css(".report .wish-outcome, .courtship h2")) == [
    "Her wish for red in far right row 4, spot 2, was missed. He undid it with move 1.",
    "She stayed 10 s",
  ]
  expect tab.count(css(".box[aria-pressed=true]")) == 1
  tab.click("Young males")
  expect tab.count(css(".pip figure:nth-of-type(2) [data-spot='28'] .tint-red")) == 1
}

test "it's offered whenever the stage and the leaf look as he left them" {
  tab = open_morning_after(two_to_trade())
  carry(tab, 34, 35)
  expect tab.is_visible(button)
  elsewhere = each(12, 33)
  carry(tab, 34, elsewhere)
  expect not tab.is_visible(button)
  carry(tab, elsewhere, 34)
  expect tab.is_visible(button)
}

test "it isn't offered on day 1, in the night, or after a night with no move" {
  tab = open_with([(corner, item(:large, :red, :shell))])
  expect not tab.is_visible(button)
  for has_moved in [true, false] {
    tab.click("Let night fall")
    while tab.is_visible("Skip to dawn") {
      expect not tab.is_visible(button)
      wait(400ms)
    }

    expect tab.is_visible(button) == has_moved
  }
}

test "it's offered on day 9, but not on day 10 after three moves" {
  var season = slept_until(8, season_of([(0, item(:small, :blue, :shell))]))
  season.rearrange(0, corner)
  tab = open_season(season)
  sleep_on_it(tab)
  expect tab.is_visible("Day 9 of 10") and tab.is_visible(button)
  for (from, to) in [(34, 32), (35, 33), (0, 31)] { carry(tab, from, to) }

  sleep_on_it(tab)
  expect tab.count(css(".report li")) == 3 and not tab.is_visible(button)
}

test "what's being held is let go" {
  tab = open_morning_after([(7, item(:large, :red, :cap))])
  tab.click(place(34))
  expect tab.count(css(".held")) == 1
  tab.click(button)
  expect tab.count(css(".held")) == 0 and tab.count(css(".track")) == 0
}

const heap_note = "What he threw out stays on his heap."

test "what he threw out stays on his heap, and the page says so for the rest of that day" {
  tab = open_morning_after([(20, item(:small, :green, :cap)), (corner, item(:large, :red, :shell))])
  expect not tab.has_text(css(".hint"), heap_note)
  tab.click(button)
  expect laid_out(tab) == ["31: large red shell"] and tab.count(css(".discarded .tint-green")) == 1
  expect tab.has_text(css(".hint"), heap_note)

  tab.click("Let night fall")
  expect tab.texts(css(".hint")) == ["Hush. He's at work."]
  tab.click("Skip to dawn")
  tab.click(button)
  expect not tab.has_text(css(".hint"), heap_note)
}

test "it isn't offered after three throws" {
  tab = open_morning_after(three_greens())
  expect laid_out(tab) == [] and tab.count(css(".discarded")) == 3
  expect not tab.is_visible(button) and not tab.has_text(css(".hint"), heap_note)
}

test "it isn't offered if all he did was throw something out" {
  tab = open_morning_after([(0, item(:small, :green, :shell))])
  for _ in 0..2 {
    expect tab.texts(css(".report li")) == ["He threw the small green shell on his heap."]
    expect tab.is_visible("Day 2 of 10") and not tab.is_visible(button)
    expect tab.count(css(".track")) == 1
    tab.reload()
  }
}

test "it's offered after a throw and a move, and takes back only the move" {
  tab = open_morning_after([(8, item(:small, :green, :shell)), (14, item(:medium, :blue, :shell))])
  expect laid_out(tab) == ["8: medium blue shell"]
  tab.click(button)
  expect laid_out(tab) == ["14: medium blue shell"] and not tab.is_visible(button)
  expect tab.count(css(".discarded .tint-green")) == 1 and tab.has_text(css(".hint"), heap_note)
}

test "of two gifts, the one that he placed goes back to its own place on the leaf" {
  tab = open_morning_after([(32, item(:small, :green, :shell)), (33, item(:small, :blue, :shell))])
  expect tab.texts(css(".report li")) == [
    "He threw the small green shell on his heap.",
    "He took the small blue shell from the gift leaf to far left row 1.",
  ]
  expect tab.is_visible("He has one small note") and tab.is_visible("She stayed 10 s")
  tab.click(button)
  expect laid_out(tab) == ["33: small blue shell"]
}

test "the keyboard can press it, and goes on from the same place among the buttons" {
  (key, neighbor) = each(("tab", "Let night fall"), ("shift+tab", "Replace 1 wilted"))
  tab = open_season(busy_morning())
  tab.focus("Replace 1 wilted")
  tab.press("tab")
  expect tab.is_focused(button)

  // The second press mustn't fall on another button.
  for _ in 0..2 { tab.press("enter") }

  expect tab.is_focused(css(".berth")) and laid_out(tab) == ["31: wilted large red flower"]
  expect tab.count(css(".night")) == 0
  tab.press(key)
  expect tab.is_focused(neighbor)
}

test "the three buttons fit in one row, and none ever takes the place of putting back" {
  set_time_limit(120s)
  (width, height) = each((320, 568), (390, 844), (900, 600), (1024, 600), (1280, 720))
  tab = open_season(busy_morning())
  tab.resize(width, height)
  labels = ["Replace 1 wilted", button, "Let night fall"]
  [first, middle, last] = labels.map(label => tab.bounding_box(label)) else panic("there are three")
  expect first.x >= 0.0 and first.x + first.width < middle.x and middle.x + middle.width < last.x
  expect last.x + last.width <= F64(width) and first.y == middle.y and middle.y == last.y
  expect not (labels[..] + [css("html")]).any(target => tab.overflows_horizontally(target))

  tab.click(button)
  expect tab.bounding_box("Replace 1 wilted").x == first.x
  expect tab.bounding_box("Let night fall").x == last.x

  // So a late click on this can't take back the night.
  tab.click("Let night fall")
  skip = tab.bounding_box("Skip to dawn")
  expect skip.x + skip.width < middle.x
}
