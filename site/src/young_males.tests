import test_tabs { BrowserTab, css }
import ./browsing { carry, open_with, sleep_on_it }
import ./rules/ground { Display }
import ./rules/items { Look }
import ./rules/samples { item }

with test_tabs

fn open_five_good_objects() -> BrowserTab {
  open_with([
    (0, item(:small, :blue, :shell)),
    (2, item(:small, :white, :shell)),
    (4, item(:small, :red, :shell)),
    (6, item(:small, :yellow, :shell)),
    (7, item(:large, :blue, :cap)),
  ])
}

test "a young male copies the corrected stage, and only once he has visited" {
  tab = open_five_good_objects()
  sleep_on_it(tab)
  expect tab.count(css(".onlooker")) == 1 and tab.is_visible("Pip has come to study the stage.")
  tab.click("Young males")
  expect tab.texts(css(".pip p")) == ["He has copied 4 of 5 objects.", "He'll visit on day 4."]
  expect tab.count(css(".pip figure:nth-of-type(1) [data-spot='24'] .tint-blue")) == 1
  expect tab.count(css(".pip figure:nth-of-type(2) [data-spot]")) == 4
  expect tab.texts(css(".tuck p"))
    == ["He has nothing to copy yet.", "He'll visit on day 3.", "He hasn't seen your stage."]
  expect tab.count(css(".tuck [data-spot]")) == 0
}

test "two young males who came on different days copy different displays" {
  tab = open_five_good_objects()
  sleep_on_it(tab)

  // The first find is parked on the gift leaf, to make room in the basket for the blue shell.
  carry(tab, 34, 32)
  carry(tab, 0, 34)
  sleep_on_it(tab)
  tab.click("Young males")
  expect tab.texts(css(".tuck figcaption")) == ["What he saw on day 3", "His practice stage"]
  expect tab.count(css(".pip figure:nth-of-type(2) [data-spot='0']")) == 1
  expect tab.count(css(".tuck figure:nth-of-type(2) [data-spot='0']")) == 0
  expect tab.count(css(".tuck figure:nth-of-type(2) [data-spot='24']")) == 1
}

test "each young male comes on his own days" {
  tab = open_with([])
  var company = List<Text>()
  for _ in 2..=9 {
    sleep_on_it(tab)
    company.push(tab.texts(css(".report .aside")).filter(it => it.contains("study")).join(""))
  }

  expect company == [
    "Pip has come to study the stage.",
    "Tuck has come to study the stage.",
    "Pip has come to study the stage.",
    "",
    "Pip has come to study the stage.",
    "Tuck has come to study the stage.",
    "Pip and Wisp have come to study the stage.",
    "",
  ]
  sleep_on_it(tab)
  tab.click("Young males")
  expect tab.texts(css("figure:nth-of-type(1) figcaption"))
    == ["What he saw on day 10", "What he saw on day 7", "What he saw on day 8"]
}

test "what he hasn't yet cleared away is put down to an earlier visit" {
  shell = Look { kind: :shell, color: :blue, bulk: :small }
  back_row: Display = List.filled_by(32, spot => if spot >= 30 { some(shell) } else { none })
  front_row: Display = List.filled_by(32, spot => if spot < 5 { some(shell) } else { none })
  pip = Apprentice(:pip).after_morning(2, back_row).after_morning(4, front_row)
  expect progress(pip) == "He has copied 4 of 5 objects, and has 2 left from an earlier visit."
}
