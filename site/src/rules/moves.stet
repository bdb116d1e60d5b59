// The moves that a bird can make, and how he chooses one.
import ./ground { Ground }
import ./items { Item }
import ./places { Place, Spot, basket_start, stage_size }
import ./taste { Taste }

// He carries an object to an empty spot on the stage, or if `to` is none, to his heap.
pub data Move { item: Item, from: Place, to: Spot? }

pub fn Move.is_possible(self, ground: Ground) -> Bool {
  // He can take anything from the stage's 32 spots or the leaf's two, and nothing from the basket.
  claim result
    == (@from < 34
      and ground.at(@from) == @item
      and (@to is not some(spot) or ground.at(spot) is none))

  is_free = if @to is some(spot) { ground.at(spot) is none } else { true }
  @from < basket_start and ground.at(@from) == @item and is_free
}

pub fn Move.throws_out(self, id: Int) -> Bool { @to is none and @item.id == id }

pub fn Move.applied_to(self, ground: Ground) -> Ground {
  // A move adds no object, and takes away only the one that goes to the heap.
  claim if @is_possible(ground) {
    every id: Int {
      result.holds(id) == (ground.holds(id) and not @throws_out(id))
    }
  }

  // It disturbs nothing but the place that it leaves and the spot that it fills.
  claim if @is_possible(ground) {
    every place: Place {
      result.at(place)
        == if place == @from { none } else if @to == place { some(@item) } else { ground.at(place) }
    }
  }

  var after = ground
  match @to {
    some(spot) => after.swap(@from, spot)
    none => after.put(@from, none)
  }

  after
}

pub fn Move.turns(self, before: Ground, after: Ground) -> Bool {
  @is_possible(before) and after == @applied_to(before)
}

// Returns the move that improves the ground most, or none if no move would improve it. Of moves
// that are equally good, he makes the first that he thinks of.
pub fn best_move(taste: Taste, ground: Ground) -> Move? {
  claim if result is some(move) {
    move.is_possible(ground) and taste.score(move.applied_to(ground)) > taste.score(ground)
  }

  claim if result is some(move) and move.to is none { taste.dislikes(move.item) }
  claim if result is some(move) { is_unbeaten(taste, ground, move) }
  claim if result is none { is_content(taste, ground) }

  best = try possible_moves(ground).max_by(move => taste.score(move.applied_to(ground)))
  proof if best.to is none and not taste.dislikes(best.item) {
    keeps_what_he_likes(taste, ground, best)
  }

  if taste.score(best.applied_to(ground)) > taste.score(ground) { best } else { none }
}

// No other move would do more for the ground.
pub spec fn is_unbeaten(taste: Taste, ground: Ground, move: Move) -> Bool {
  every other: Move {
    if other.is_possible(ground) {
      taste.score(other.applied_to(ground)) <= taste.score(move.applied_to(ground))
    }
  }
}

// No move at all would improve the ground.
pub spec fn is_content(taste: Taste, ground: Ground) -> Bool {
  every move: Move {
    if move.is_possible(ground) { taste.score(move.applied_to(ground)) <= taste.score(ground) }
  }
}

fn possible_moves(ground: Ground) -> List<Move> {
  claim every move: Move { result.has(move) == move.is_possible(ground) }

  var moves = List<Move>()
  for from in 0..basket_start {
    item = ground.at(from) else continue
    moves.push(Move { item, from, to: none })
    for to in 0..stage_size {
      if ground.at(to) is none { moves.push(Move { item, from, to }) }
    }
  }

  moves
}

// Throwing out a fresh object of a color that he likes never improves anything, so he never does.
proof fn keeps_what_he_likes(taste: Taste, ground: Ground, move: Move) {
  require move.is_possible(ground) and move.to is none and not taste.dislikes(move.item)
  claim taste.score(move.applied_to(ground)) <= taste.score(ground)

  after = move.applied_to(ground)

  // No place scores more without the object than it did with it, so neither does the whole.
  sum_le(
    range_list(0, basket_start),
    place => taste.points_at(after, place),
    place => taste.points_at(ground, place),
  )
}
