// How the page puts things into words.
import ./ground { Ground }
import ./places { Place, Spot, basket_start, stage_size }

pub fn spot_name(spot: Spot) -> Text {
  "row {places.row_of(spot) + 1}, {places.wedge_of(spot).label}"
}

// Names a place and what's in it, for a screen reader. No two places have the same name.
pub fn place_label(ground: Ground, place: Place) -> Text {
  name = match places.zone_of(place) {
    :stage => "Stage {spot_name(place)} {places.column_of(place) % 2 + 1}"
    :leaf => "Gift leaf {place - stage_size + 1}"
    :basket => "Basket {place - basket_start + 1}"
  }

  "{name}: {ground.at(place)?.name() else "empty"}"
}
