import test_tabs { BrowserTab, css, open_tab, wait }
import ./browsing {
  name_at, open_save, open_season, place, read_save, save_of, sleep_on_it, sleep_through,
  write_save,
}
import ./rules/samples { busy_morning, item, on_day, season_of, slept_until }

with test_tabs

const unreadable = "from a later version"

fn names_in(tab: BrowserTab) -> List<Text> { places.all().map(place => name_at(tab, place)) }

test "a first morning that hasn't been touched is the same in every tab, and after a reload" {
  tab = open_tab("/")
  first_sight = names_in(tab)
  expect names_in(open_tab("/")) == first_sight
  tab.reload()
  expect names_in(tab) == first_sight
}

test "a save that can't be read isn't written over just by opening the page" {
  tab = open_save(unreadable)
  expect tab.is_visible("Day 1 of 10")
  expect read_save(tab) == unreadable
}

test "a save that breaks the rules is refused, and a new season begins" {
  tab = open_season(slept_until(2, season_of([(0, item(:small, :green, :shell))])))
  expect tab.is_visible("Day 2 of 10")

  // A bird who likes green would never have thrown that shell out.
  write_save(tab, read_save(tab).replace(`"colors":["blue"`, `"colors":["green"`))
  tab.reload()
  expect tab.is_visible("Day 1 of 10")
}

test "two tabs that both let night fall spend just one" {
  tab = open_season(season_of([]))
  write_save(tab, save_of(slept_until(2, season_of([]))), is_heard: false)
  sleep_on_it(tab)
  expect tab.is_visible("Day 2 of 10")
}

test "a tab that hasn't heard of a new bird neither spends nor acts out his night" {
  tab = open_season(season_of([(0, item(:small, :green, :shell))]))
  other = on_day(each(1, 2), 2)
  write_save(tab, save_of(other), is_heard: false)
  tab.click("Let night fall")
  expect tab.count(css(".night")) == 0 and tab.is_visible("Day {other.day()} of 10")
  expect read_save(tab) == save_of(other)
}

test "a tab that was left on an ending doesn't throw away the season that another has begun" {
  tab = open_season(on_day(10, 1))
  write_save(tab, save_of(on_day(6, 2)), is_heard: false)
  tab.click("Help another bird")
  expect tab.texts(css(".day")) == ["Day 6 of 10"]
}

test "a yes to leaving one bird doesn't throw away the next" {
  tab = open_season(on_day(3, 1))
  tab.click("Start over")
  write_save(tab, save_of(on_day(6, 2)))
  tab.click("Leave him")
  expect tab.texts(css(".day")) == ["Day 6 of 10"]
}

test "a night is cut short when another tab goes on to another bird" {
  tab = open_season(on_day(3, 1))
  tab.click("Let night fall")
  write_save(tab, save_of(on_day(6, 2)))
  expect tab.texts(css(".day")) == ["Day 6 of 10"] and tab.count(css(".night")) == 0
}

type Control = carry | replace | put_back | tick | night | start_over
type Elsewhere = moved | ticked | slept | finished | other_bird

fn use(tab: BrowserTab, control: Control) {
  match control {
    :carry => {
      tab.press_in(place(34), "enter")
      tab.press_in(place(20), "enter")
    }
    :replace => tab.click("Replace 1 wilted")
    :put_back => tab.click("Put it back my way")
    :tick => tab.click("blue goes left")
    :night => tab.click("Let night fall")
    :start_over => {
      tab.click("Start over")
      tab.click("Leave him")
    }
  }
}

// Returns what another tab has saved, after it went on from this season.
fn saved_after(elsewhere: Elsewhere, season: Season) -> Text {
  var save = Save { season }
  match elsewhere {
    :moved => save.season.rearrange(34, 35)
    :ticked => save.guesses = [:wedge(:left, :blue)]
    :slept => save.season.end_day()
    :finished => save.season = slept_until(10, season)
    :other_bird => save.season = on_day(4, 2)
  }

  json.encode(save)
}

test "each control changes the game when the player has seen it as it's saved" {
  tab = open_season(busy_morning())
  use(tab, Control.all[each(0..Control.all.size)])
  expect read_save(tab) != save_of(busy_morning())
}

test "no control changes a game that the player hasn't seen, and the tab catches up" {
  set_time_limit(120s)
  control = Control.all[each(0..Control.all.size)]
  elsewhere = Elsewhere.all[each(0..Elsewhere.all.size)]
  tab = open_season(busy_morning())
  newer = saved_after(elsewhere, busy_morning())
  write_save(tab, newer, is_heard: false)
  use(tab, control)
  expect read_save(tab) == newer

  wait(10s)
  day = json.decode<Save>(newer).season.day()
  expect tab.texts(css(".day")) == ["Day {day} of 10"]
}

test "an open tab plays on if its save becomes unreadable, and sets that text aside" {
  tab = open_season(busy_morning())
  write_save(tab, unreadable, is_heard: false)
  use(tab, Control.all[each(0..Control.all.size)])
  expect tab.stored(:local, "bowerbird.unread") == unreadable
}

// This is saved just as a Save is, but its guesses can be anything.
data RawSave { season: Season, guesses: List<Guess> }
RawSave is Json

fn loads_with(ticks: List<Guess>) -> Bool {
  json.try_decode<Save>(json.encode(RawSave { season: Season(1), guesses: ticks })) is not none
}

test "a save is refused if its notes tick one box twice, or two that can't both be right" {
  expect loads_with([:outcast(:green), :wedge(:left, :red)])
  expect not loads_with([:outcast(:green), :outcast(:green)])
  expect not loads_with([:outcast(:green), :outcast(:red)])
  expect not loads_with([:outcast(:green), :wedge(:left, :green)])
}

test "a save loads just if its guesses could have been ticked in that order" (ticks: List<Guess>) {
  var ticked = List<Guess>()
  for guess in ticks { toggle(edit ticked, guess) }

  expect loads_with(ticked)
  expect loads_with(ticks) == (ticked == ticks)
}

test "the game can be played and begun again, whatever is wrong with the storage" {
  trouble = each("unreadable", "cleared", "full")
  tab = open_season(on_day(1, 1))
  match trouble {
    "unreadable" => {
      write_save(tab, unreadable)
      tab.reload()
    }
    "cleared" => write_save(tab, none)
    else => tab.set_storage_full(true)
  }

  sleep_on_it(tab)
  expect tab.texts(css(".day")) == ["Day 2 of 10"]
  use(tab, :start_over)
  expect tab.texts(css(".day")) == ["Day 1 of 10"]
}

test "the game goes on when the browser can't save it" {
  tab = open_tab("/")
  tab.set_storage_full(true)
  sleep_through(tab, 2)
  expect tab.is_visible("Day 3 of 10")
}
