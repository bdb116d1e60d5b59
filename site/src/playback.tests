import test_tabs { css, wait }
import ./browsing { carry, name_at, open_with, place }
import ./rules/samples { item, season_of, three_faults, two_to_trade }

test "he fetches each object, carries it to its new place, and then goes home" {
  evening = season_of([(7, item(:large, :blue, :shell)), (20, item(:small, :green, :cap))])
  start = Playback { evening, night: night.tidy(evening.taste, evening.ground) }
  poses = List.filled_by(start.last_beat() + 1, beat => Playback { ..start, beat }.pose())
  expect poses.map(pose => pose.at) == [
    plan.perch,
    plan.point_of(20),
    plan.on_heap(0),
    plan.point_of(7),
    plan.point_of(24),
    plan.perch,
  ]
  expect poses.map(pose => pose.faces_right) == [false, true, true, false, false, false]
}

test "the night is acted out a move at a time, and ends by itself" with test_tabs {
  tab = open_with(three_faults())
  tab.click("Let night fall")
  wait(1s)
  expect name_at(tab, 20) == "small green bottle cap" and tab.count(css(".discarded")) == 0
  wait(1s)
  expect name_at(tab, 20) == "empty" and tab.count(css(".discarded")) == 1
  expect name_at(tab, 7) == "large blue shell" and tab.is_visible("Day 1 of 10")
  wait(5s)
  expect name_at(tab, 7) == "empty" and tab.is_visible("Day 2 of 10")
}

test "a trade is acted out, with both objects moving as he carries the first" with test_tabs {
  tab = open_with(two_to_trade())
  tab.click("Let night fall")
  wait(1s)
  expect name_at(tab, 0) == "large yellow shell" and name_at(tab, 31) == "small blue shell"
  wait(1s)
  expect name_at(tab, 31) == "large yellow shell" and name_at(tab, 0) == "small blue shell"
  expect tab.count(css(".night .facing.right")) == 1 and tab.count(css(".discarded")) == 0
}

test "a double click spends one night, in which nothing can be touched, and a reload ends it"
    with test_tabs {
  tab = open_with(three_faults())
  tab.click(place(7))
  tab.double_click("Let night fall")
  expect tab.count(css(".held")) == 0
  carry(tab, 7, 31)
  tab.reload()
  expect tab.is_visible("Day 2 of 10") and name_at(tab, 24) == "large blue shell"
}
