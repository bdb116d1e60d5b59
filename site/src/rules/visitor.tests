import ./places { Place, basket_start, stage_size, place_count }
import ./samples {
  arrange_well, item, outwit, played_until, replace_wilted, sample_taste, season_of, slept_until,
}
import ./items { Item }
import ./forage
import ./taste

fn final_stay(take played: Season, play: fn(edit Season)) -> Int {
  latest_stay(played_until(10, played, play))?.seconds() else panic("she never came")
}

// This player fills the first empty spots, and replaces what has wilted, but learns nothing.
fn arrange_blindly(edit played: Season) {
  replace_wilted(edit played)
  for from in basket_start..place_count {
    to = played.ground.places[..stage_size].find(none) else return
    played.rearrange(from, to)
  }
}

test "she chooses a bird whose helper knows his taste and keeps him busy" {
  expect final_stay(Season(each(0..8)), it => outwit(edit it)) >= 400
}

test "in a season with no wishes, knowing his taste is enough" {
  seed = each(0..8)
  finds = forage.storm_litter(seed) + forage.basketful(seed, 1)
  old_season = Season.starting_with(seed, Season(seed).taste, none, finds)
  expect final_stay(old_season, it => arrange_well(edit it)) >= 300
}

test "she isn't won by doing nothing, or by just filling the stage" {
  seed = each(0..8)
  expect final_stay(Season(seed), _ => {}) < 400
  expect final_stay(Season(seed), it => arrange_blindly(edit it)) < 400
}

// Three full rows and the two back spots at the far left earn 260, and their 31 pairs 31 more.
fn ending_with(feathers: Int) -> Season {
  layout: List<(Place, Item)> = List.filled_by(26, spot => {
    bulk = taste.bulk_for(sample_taste.slope, places.row_of(spot))
    color = sample_taste.color_for(places.wedge_of(spot))
    (spot, item(bulk, color, if spot < feathers { :feather } else { :shell }))
  })

  played_until(10, season_of(layout, wishes: none), it => { expect not is_won(it) })
}

test "with no wishes, exactly five minutes wins her, but only at the last dawn" {
  won = ending_with(3)
  expect latest_stay(won)?.seconds() == 300 and is_won(won)
  expect not is_won(ending_with(2))
}

test "a stage that's worse than a bare one holds her for no time, and never for less" {
  var played = season_of(List.filled_by(4, spot => (Place(spot), item(:small, :green, :cap))))
  played.end_day()
  expect sample_taste.score(played.nights[0].dawn()) == -12
  expect latest_stay(played)?.seconds() == 0
}

test "a stay belongs to the day of its dawn, so day 1 and the days to come have none" {
  played = slept_until(3, season_of([(0, item(:small, :blue, :shell))]))
  expect List.filled_by(5, day => stay_on(played, day)?.seconds()) == [none, none, 10, 10, none]
}
