import test_tabs { BoundingBox, BrowserTab, css, wait }
import ./browsing { name_at, open_season, read_save, save_of }
import ./rules/samples { before_wilting, corner, item, slept_until, two_flowers }

with test_tabs

const skip = "Skip to dawn"

// Two flowers will have wilted by morning.
fn open_third_night(width: Int) -> BrowserTab {
  tab = open_season(before_wilting(two_flowers()))
  tab.resize(width, 800)
  tab.click("Let night fall")
  tab
}

fn watch_until_dawn(tab: BrowserTab) {
  while tab.is_visible(skip) { wait(50ms) }
}

type Press = click | tap

// Presses a part of the window, whatever is there now. `across` goes from 0 at its left to 1.
fn press_in(tab: BrowserTab, box: BoundingBox, across: F64 = 0.5, press: Press = :click) {
  page = tab.bounding_box(css("main"))
  (x, y) = (box.x + box.width * across - page.x, box.y + box.height * 0.75 - page.y)
  match press {
    :click => {
      tab.point_at(css("main"), x, y)
      tab.pointer_down()
      tab.pointer_up()
    }
    :tap => {
      tab.finger_down(css("main"), x, y)
      tab.finger_up()
    }
  }
}

fn flowers(tab: BrowserTab) -> List<Text> { [name_at(tab, 0), name_at(tab, 2)] }

const wilted: List<Text> = ["wilted small blue flower", "wilted small white flower"]

test "a double click on skipping replaces nothing, and one press a second later does" {
  tab = open_third_night(each(1280, 390))
  button = tab.bounding_box(skip)
  press_in(tab, button)
  wait(150ms)
  press_in(tab, button)
  expect tab.is_visible("Day 4 of 10") and flowers(tab) == wilted
  expect tab.is_visible("Replace 2 wilted")

  wait(1s)
  tab.click("Replace 2 wilted")
  expect flowers(tab) == ["small blue flower", "small white flower"]
}

test "a click just after the night has ended by itself replaces nothing" {
  tab = open_third_night(each(1280, 390))
  button = tab.bounding_box(skip)
  watch_until_dawn(tab)
  wait(100ms)
  press_in(tab, button)
  expect tab.is_visible("Day 4 of 10") and flowers(tab) == wilted
}

test "the keyboard can replace them at once, but not by pressing the same key twice" {
  tab = open_third_night(1280)
  tab.press_in(skip, "enter")
  tab.press("enter")
  expect flowers(tab) == wilted
  tab.press_in("Replace 2 wilted", "enter")
  expect flowers(tab) == ["small blue flower", "small white flower"]
}

test "a late double click replaces nothing, though its second half comes after half a second" {
  tab = open_third_night(1280)
  button = tab.bounding_box(skip)
  watch_until_dawn(tab)
  wait(400ms)
  press_in(tab, button)
  wait(300ms)
  press_in(tab, button)
  expect flowers(tab) == wilted
}

test "for half a second after dawn, no press where the button was changes the game" {
  set_time_limit(240s)

  // The page has three layouts, which meet at 896 and 992 pixels. Night 9 brings the ending.
  (width, day) = (each(320, 896, 897, 992, 993, 1920), each(3, 9))
  (is_watched, press) = each((false, Press.click), (true, Press.tap))

  // In the morning a flower will have wilted, and there will be a move to put back.
  var evening =
    before_wilting([(0, item(:small, :blue, :flower)), (1, item(:small, :blue, :shell))], day: day)
  evening.rearrange(1, corner)
  morning = slept_until(day + 1, evening)
  tab = open_season(evening)
  tab.resize(width, 800)
  tab.click("Let night fall")
  tab.hover(skip)
  button = tab.bounding_box(skip)
  if is_watched { watch_until_dawn(tab) } else { tab.click(skip) }

  for across in [0.02, 0.25, 0.5, 0.75, 0.98] {
    wait(100ms)
    press_in(tab, button, across: across, press: press)
    expect read_save(tab) == save_of(morning)
  }
}
