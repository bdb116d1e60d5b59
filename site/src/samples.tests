// Objects, grounds and a taste for the tests to share.
import ./ground { Ground }
import ./items { Bulk, Color, Item, Kind, Look }
import ./places { Place }
import ./taste { Taste }

// He wants blue, white, red and yellow from left to right, in rows of small, medium, medium and
// large. He treasures feathers, and can't stand green.
pub const sample_taste = Taste {
  colors: [:blue, :white, :red, :yellow],
  slope: :even,
  treasure: :feather,
}

pub fn item(bulk: Bulk, color: Color, kind: Kind, nights_out: Int = 0) -> Item {
  Item { id: 0, look: Look { kind, color, bulk }, nights_out }
}

// Each object gets the number of its place as its id.
pub fn ground_of(layout: [(Place, Item)]) -> Ground {
  var ground = Ground()
  for (place, thing) in layout {
    if not ground.holds(place) { ground.put(place, Item { ..thing, id: place }) }
  }

  ground
}
