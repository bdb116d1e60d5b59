import test_tabs { BrowserTab, css, open_blank_tab, open_tab, wait }
import ./browsing { carry, name_at, open_with, place, point_at_place }
import ./rules/places { Place }
import ./rules/samples { item }

with test_tabs

fn open_two_finds() -> BrowserTab {
  open_with([(34, item(:small, :blue, :berry)), (35, item(:large, :red, :shell))])
}

test "one click picks an object up and another puts it down, where it stays after a reload" {
  tab = open_two_finds()
  tab.click("Basket 1: small blue berry")
  expect tab.is_visible("Where should the small blue berry go?")
  tab.click("Stage right row 2, spot 1: empty")
  tab.reload()
  expect name_at(tab, 12) == "small blue berry" and name_at(tab, 34) == "empty"
}

test "an object is drawn in its place, at its size and in its color" {
  tab = open_with([(35, item(:large, :red, :shell))])
  expect (tab.attribute(css(".piece"), "style") else "").contains(
    "translate(152px, 578px) scale(3.2)"
  )
  expect tab.count(css(".piece .tint-red")) == 1
}

test "dropping one object on another trades them, and leaves the hand empty" {
  tab = open_two_finds()
  tab.drag(place(34), place(0))
  tab.drag(place(35), place(0))
  expect name_at(tab, 0) == "large red shell" and name_at(tab, 35) == "small blue berry"
  expect tab.count(css(".held")) == 0
}

test "a drag that ends on the heap, or is cut short by Escape, changes nothing" {
  tab = open_two_finds()
  point_at_place(tab, 34)
  tab.pointer_down()
  tab.point_at(css(".stage"), plan.heap_center.x, plan.heap_center.y)
  expect tab.count(css(".held")) == 1
  tab.pointer_up()
  point_at_place(tab, 34)
  tab.pointer_down()
  point_at_place(tab, 35)
  tab.press("escape")
  tab.pointer_up()
  expect name_at(tab, 34) == "small blue berry" and tab.count(css(".held")) == 0
}

test "a finger can drag, whatever a second finger does, and can then tap" {
  tab = open_two_finds()
  (from, other, to) = (plan.point_of(34), plan.point_of(35), plan.point_of(20))
  tab.finger_down(css(".stage"), from.x, from.y)
  tab.finger_move(css(".stage"), to.x, to.y)
  tab.finger_down(css(".stage"), other.x, other.y, finger: 2)
  tab.finger_up(finger: 2)
  tab.finger_up()
  tab.tap(place(35))
  tab.tap(place(21))
  expect name_at(tab, 20) == "small blue berry" and name_at(tab, 21) == "large red shell"
}

test "the keyboard can carry an object from the basket to the stage" {
  tab = open_two_finds()
  tab.focus(place(34))
  for key in ["right", "enter", "up", "right", "space"] { tab.press(key) }

  expect name_at(tab, 2) == "large red shell"
}

test "each arrow key moves the focus its own way" {
  (key, to) = each(("left", 10), ("right", 12), ("up", 19), ("down", 3))
  tab = open_with([])
  tab.focus(place(11))
  tab.press(key)
  expect tab.is_focused(place(to))
}

test "an object that another tab moves is no longer held in this one" {
  tab = open_two_finds()
  tab.click(place(34))
  other = open_tab("/")
  carry(other, 35, 34)
  tab.click(place(5))
  expect name_at(tab, 5) == "empty" and name_at(tab, 34) == "large red shell"
}

fn open_on_touch_screen(width: Int, height: Int) -> BrowserTab {
  tab = open_blank_tab()
  tab.add_touch_screen()
  tab.resize(width, height)
  tab.visit("/")
  tab
}

test "a phone on its side can be scrolled past the stage" {
  tab = open_on_touch_screen(667, 375)
  tab.scroll_by(css("h1"), 0.0, 150.0)
  wait(1s)
  top = tab.bounding_box(css(".stage")).y
  tab.finger_down(css("main"), 40.0, 400.0)
  tab.finger_move(css("main"), 40.0, 200.0)
  tab.finger_up()
  expect tab.bounding_box(css(".stage")).y < top
}

test "on any touch screen the whole stage shows at once, with room for a finger to scroll" {
  (short, long) = each((320, 568), (375, 667), (390, 844), (430, 932), (600, 680), (768, 1024))
  tab = open_on_touch_screen(short, long)
  for (width, height) in [(short, long), (long, short)] {
    tab.resize(width, height)
    stage = tab.bounding_box(css(".stage"))
    expect stage.width >= 300.0 and stage.width <= F64(width)
    expect stage.height <= F64(height) - 44.0

    // A press is only found in the picture if the picture fills its element.
    expect (stage.width * 0.75 - stage.height).abs() < 1.0
  }
}

// Touches a place, and slides this many of the screen's pixels to the right before letting go.
fn tap_shakily(tab: BrowserTab, number: Place, pixels: F64) {
  at = plan.point_of(number)
  slip = pixels * plan.width / tab.bounding_box(css(".stage")).width
  tab.finger_down(css(".stage"), at.x, at.y)
  tab.finger_move(css(".stage"), at.x + slip, at.y)
  tab.finger_up()
}

test "on a phone, a tap that slips by six pixels picks an object up" {
  tab = open_two_finds()
  tab.resize(360, 740)
  tap_shakily(tab, 34, 6.0)
  expect tab.is_visible("Where should the small blue berry go?")
}

test "in a window of any size, a shaky tap is a tap and the shortest drag is a drag" {
  (width, height) = each((320, 568), (390, 844), (768, 1024), (1920, 1080))
  tab = open_with([(0, item(:small, :blue, :berry)), (34, item(:large, :red, :shell))])
  tab.resize(width, height)
  tap_shakily(tab, 34, 10.0)
  tap_shakily(tab, 0, 10.0)
  expect name_at(tab, 0) == "large red shell" and name_at(tab, 34) == "small blue berry"

  // No two places are closer than those in the first row.
  (from, to) = (plan.point_of(0), plan.point_of(1))
  tab.finger_down(css(".stage"), from.x, from.y)
  tab.finger_move(css(".stage"), to.x, to.y)
  tab.finger_up()
  expect name_at(tab, 1) == "large red shell" and tab.count(css(".held")) == 0
}
