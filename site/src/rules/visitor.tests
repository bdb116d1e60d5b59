import ./places { basket_start, stage_size, place_count }
import ./samples { arrange_well }

fn final_stay(seed: Int, play: fn(edit Season)) -> Int {
  var played = Season(seed)
  while not played.is_over() {
    play(edit played)
    played.end_day()
  }

  seconds_stayed(played, played.nights[played.nights.size - 1])
}

// This player fills the first empty spots, and replaces what has wilted, but learns nothing.
fn arrange_blindly(edit played: Season) {
  for place in 0..place_count { played.freshen(place) }
  for from in basket_start..place_count {
    to = played.ground.places[..stage_size].find(none) else return
    played.rearrange(from, to)
  }
}

test "she chooses a bird whose helper knows his taste" {
  seed = each(0..8)
  expect final_stay(seed, it => arrange_well(edit it)) >= seconds_to_win
}

test "she isn't won by doing nothing, or by just filling the stage" {
  seed = each(0..8)
  expect final_stay(seed, _ => {}) < seconds_to_win
  expect final_stay(seed, it => arrange_blindly(edit it)) < seconds_to_win
}
