// How the page puts things into words.
import ./rules/ground { Ground }
import ./rules/moves { Move }
import ./rules/night { Night }
import ./rules/places { Place, Spot, basket_start, stage_size }
import ./rules/visitor { Stay }
import ./rules/wishes { Wish }

pub fn spot_name(spot: Spot) -> Text {
  "{places.wedge_of(spot).label} row {places.row_of(spot) + 1}"
}

fn full_spot_name(spot: Spot) -> Text { "{spot_name(spot)}, spot {places.column_of(spot) % 2 + 1}" }

pub fn wish_name(wish: Wish) -> Text { "{wish.color.name} in {full_spot_name(wish.spot)}" }

// Names a place and what's in it, for a screen reader. No two places have the same name.
pub fn place_label(ground: Ground, place: Place, wish: Wish?) -> Text {
  name = match places.zone_of(place) {
    :stage => "Stage {full_spot_name(place)}"
    :leaf => "Gift leaf {place - stage_size + 1}"
    :basket => "Basket {place - basket_start + 1}"
  }

  note = if wish is some(hers) and hers.spot == place {
    ", where she wishes for {hers.color.name}"
  } else {
    ""
  }

  "{name}{note}: {ground.at(place)?.name() else "empty"}"
}

pub fn move_sentence(move: Move) -> Text {
  name = move.item.name()
  match move.kind() {
    :throw => "He threw the {name} on his heap."
    :plain(to) => plain_move_sentence(name, move.from, to)
    :trade(to, other) =>
      "He traded the {name} in {spot_name(move.from)} with the {other.name()} in {spot_name(to)}."
  }
}

fn plain_move_sentence(name: Str, start: Place, to: Spot) -> Text {
  from = Spot.of(start) else return "He took the {name} from the gift leaf to {spot_name(to)}."
  if spot_name(from) == spot_name(to) { return "He nudged the {name} along {spot_name(to)}." }
  "He moved the {name} from {spot_name(from)} to {spot_name(to)}."
}

// Placing a gift is no criticism of the player, so it doesn't count here.
pub fn verdict(night: Night) -> Str {
  match night.moves.count(move => move.from < stage_size or move.is_throw()) {
    0 => if night.moves.is_empty() { "He agrees" } else { "He accepts your gift" }
    1 => "He has one small note"
    else => "He disagrees"
  }
}

pub fn stay_length(stay: Stay) -> Text {
  total = duration(stay.seconds())
  if stay.granted == 0 { total } else { "{total} ({wish_share(stay)})" }
}

pub fn wish_share(stay: Stay) -> Text {
  "{duration(stay.seconds_from_wishes())} of it for {stay.granted.with_noun("wish", "wishes")}"
}

pub fn duration(seconds: Int) -> Text {
  if seconds < 60 { return "{seconds} s" }
  if seconds % 60 == 0 { "{seconds / 60} min" } else { "{seconds / 60} min {seconds % 60} s" }
}
