import ./places { Place, basket_start, stage_size, place_count }
import ./samples { arrange_well, item, sample_taste, season_of }
import ./items { Item }
import ./taste

fn final_stay(seed: Int, play: fn(edit Season)) -> Int {
  var played = Season(seed)
  while not played.is_over() {
    play(edit played)
    played.end_day()
  }

  seconds_stayed(played, played.nights[played.nights.size - 1])
}

// This player fills the first empty spots, and replaces what has wilted, but learns nothing.
fn arrange_blindly(edit played: Season) {
  for place in 0..place_count { played.freshen(place) }
  for from in basket_start..place_count {
    to = played.ground.places[..stage_size].find(none) else return
    played.rearrange(from, to)
  }
}

test "she chooses a bird whose helper knows his taste" {
  seed = each(0..8)
  expect final_stay(seed, it => arrange_well(edit it)) >= seconds_to_win
}

test "she isn't won by doing nothing, or by just filling the stage" {
  seed = each(0..8)
  expect final_stay(seed, _ => {}) < seconds_to_win
  expect final_stay(seed, it => arrange_blindly(edit it)) < seconds_to_win
}

// Three full rows and the two back spots at the far left earn 260, and their 31 pairs 31 more.
fn ending_with(feathers: Int) -> Season {
  layout: List<(Place, Item)> = List.filled_by(26, spot => {
    bulk = taste.bulk_for(sample_taste.slope, places.row_of(spot))
    color = sample_taste.color_for(places.wedge_of(spot))
    (spot, item(bulk, color, if spot < feathers { :feather } else { :shell }))
  })

  var played = season_of(layout)
  while not played.is_over() {
    expect not is_won(played)
    played.end_day()
  }

  played
}

test "exactly five minutes wins her, but only at the last dawn" {
  won = ending_with(3)
  expect seconds_stayed(won, won.nights[8]) == 300 and is_won(won)
  expect not is_won(ending_with(2))
}

test "a stage that's worse than a bare one holds her for no time, and never for less" {
  var played = season_of(List.filled_by(4, spot => (Place(spot), item(:small, :green, :cap))))
  played.end_day()
  expect sample_taste.score(played.nights[0].dawn()) == -12
  expect seconds_stayed(played, played.nights[0]) == 0
}
