// What lies where, on the stage, on the gift leaf and in the basket.
import json { Json }
import ./items { Item, Look }
import ./places { Place, basket_start, place_count, stage_size }

// The fresh objects on a stage, spot by spot, as a visitor sees them.
pub type Display = List<Look?> where it.size == stage_size

pub type Ground { pub readonly places: List<Item?> }
  claim @places.size == place_count
  // No object is in two places at once.
  claim every a in 0..place_count {
    every b in 0..a { @places[a] is none or @places[a]?.id != @places[b]?.id }
  }

pub Ground is Json

pub fn Ground.new() -> Ground {
  claim every place: Place { result.at(place) is none }

  Ground { places: List.filled(place_count, none) }
}

pub fn Ground.at(self, place: Place) -> Item? { @places[place] }

pub fn Ground.holds(self, id: Int) -> Bool { @places.any(item => item?.id == id) }

pub fn Ground.has_ids_below(self, limit: Int) -> Bool {
  @places.all(held => if held is some(item) { item.id < limit } else { true })
}

// Puts a new object in a place, or with none empties it.
pub fn Ground.put(edit self, place: Place, item: Item?) {
  proved require if item is some(new) { not @holds(new.id) }

  @places[place] = item
}

pub fn Ground.swap(edit self, a: Place, b: Place) {
  claim @at(a) == (old self).at(b) and @at(b) == (old self).at(a)
  claim every other: Place {
    other == a or other == b or @at(other) == (old self).at(other)
  }

  @places.swap(a, b)
}

pub fn Ground.empty_basket(edit self) {
  claim every place: Place {
    @at(place) == if place < basket_start { (old self).at(place) } else { none }
  }

  for place in basket_start..place_count { @places[place] = none }
}

pub fn Ground.aged(self) -> Ground {
  claim every place: Place { result.at(place) == @at(place).map(item => item.aged()) }

  Ground { places: @places.map(held => held.map(item => item.aged())) }
}

pub fn Ground.fresh_look(self, place: Place) -> Look? {
  item = try @at(place)
  if item.is_wilted() { none } else { item.look }
}

pub fn Ground.display(self) -> Display {
  claim every spot in 0..stage_size {
    result[spot]
      == if @at(spot) is some(item) and not item.is_wilted() { some(item.look) } else { none }
  }

  List.filled_by(stage_size, spot => @fresh_look(spot))
}

// Compares the stage and the leaf, and takes no notice of age.
pub fn Ground.is_laid_out_like(self, other: Ground) -> Bool {
  every place in 0..basket_start { @at(place)?.look == other.at(place)?.look }
}

pub fn Ground.count_in_basket(self) -> Int {
  @places[basket_start..].count(held => held is not none)
}

pub fn Ground.count_wilted(self) -> Int { @places.count(held => held?.is_wilted() else false) }

pub fn Ground.has_wilted_outside_basket(self) -> Bool {
  @places[..basket_start].any(held => held?.is_wilted() else false)
}
