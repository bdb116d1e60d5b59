// The objects that the picture of the stage has to draw.
import ./art/plan { Point }
import ./rules/ground { Ground }
import ./rules/items { Item }
import ./rules/places { Place, place_count }

const heap_shrinkage = 0.7

// `place` is none for an object on the heap.
pub data Piece { key id: Int, item: Item, place: Place?, at: Point, radius: F64 }

// They're in the order of their ids, since an element that changes places with another one would
// jump to its new position, and not glide there.
pub fn pieces_of(ground: Ground, heap: [Item]) -> List<Piece> {
  // Nothing is left out of the picture.
  claim every place: Place {
    ground.at(place) is none
      or result.any(piece => piece.place == place and ground.at(place) == piece.item)
  }

  claim every item in heap {
    result.any(piece => piece.place is none and piece.item == item)
  }

  var pieces = List<Piece>()
  for place in 0..place_count {
    item = ground.at(place) else continue
    radius = plan.radius_of(item.look.bulk)
    pieces.push(Piece { id: item.id, item, place, at: plan.point_of(place), radius })
  }

  for index, item in heap {
    radius = plan.radius_of(item.look.bulk) * heap_shrinkage
    pieces.push(Piece { id: item.id, item, place: none, at: plan.on_heap(index), radius })
  }

  pieces.sorted_by(piece => piece.id)
}
