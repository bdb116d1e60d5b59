// The moves that a bird can make, and how he chooses one.
import ./ground { Ground }
import ./items { Item }
import ./places { Place, Spot, basket_start, stage_size }
import ./taste { Taste }

// This is a move as a save holds it. To tell one kind of move from another, ask `kind`.
pub data Move { item: Item, from: Place, to: Spot?, partner: Item? = none }

// A throw takes an object to his heap, and a plain move takes it to an empty spot on the stage. A
// trade exchanges it with its partner, which is in the later of their two spots.
pub type MoveKind = throw | plain(to: Spot) | trade(to: Spot, partner: Item)

pub fn Move.kind(self) -> MoveKind {
  // Other claims rest on this, so it has to be right by itself.
  claim match result {
    :throw => @to is none
    :plain(to) => @to == to and @partner is none
    :trade(to, partner) => @to == to and @partner == partner
  }

  to = @to else return :throw
  if @partner is some(partner) { :trade(to, partner) } else { :plain(to) }
}

pub fn Move.is_throw(self) -> Bool {
  claim result == (@to is none)

  @kind() is :throw
}

pub fn Move.is_trade(self) -> Bool {
  claim result == (@to is not none and @partner is not none)

  @kind() is :trade(_, _)
}

// Returns the objects that these moves put on his heap, in order.
pub fn thrown_by(moves: [Move]) -> List<Item> {
  moves.filter(move => move.is_throw()).map(move => move.item)
}

pub fn Move.is_possible(self, ground: Ground) -> Bool {
  // He can take anything from the stage's 32 spots or the leaf's two, and nothing from the basket.
  claim if @partner is none {
    result
      == (@from < 34
        and ground.at(@from) == @item
        and (@to is not some(spot) or ground.at(spot) is none))
  }

  // Both objects of a trade are on the stage.
  claim if @partner is some(other) {
    result
      == (@to is some(spot)
        and @from < spot < 32
        and ground.at(@from) == @item
        and ground.at(spot) == other)
  }

  if @from >= basket_start or ground.at(@from) != @item { return false }
  spot = @to else return @partner is none
  ground.at(spot) == @partner and (@partner is none or @from < spot)
}

// He only trades objects that are both fresh and of colors that he likes.
pub spec fn Move.is_open_to(self, taste: Taste, ground: Ground) -> Bool {
  @is_possible(ground)
    and (@kind() is not :trade(_, other) or not (taste.dislikes(@item) or taste.dislikes(other)))
}

// Returns the journey of each object that this moves, as a move of its own.
pub fn Move.legs(self) -> List<Move> {
  there = Move { ..self, partner: none }
  :trade(spot, other) = @kind() else return [there]
  [there, Move { item: other, from: spot, to: Spot(@from) }]
}

pub fn Move.throws_out(self, id: Int) -> Bool { @is_throw() and @item.id == id }

pub fn Move.applied_to(self, ground: Ground) -> Ground {
  // A move adds no object, and takes away only the one that goes to the heap.
  claim if @is_possible(ground) {
    every id: Int {
      result.holds(id) == (ground.holds(id) and not @throws_out(id))
    }
  }

  // It disturbs nothing but the place that it leaves and the spot that it fills.
  claim if @is_possible(ground) {
    every place: Place {
      result.at(place)
        == if place == @from {
          @partner
        } else if @to == place {
          some(@item)
        } else {
          ground.at(place)
        }
    }
  }

  var after = ground
  match @kind() {
    :throw => after.put(@from, none)
    :plain(to) | :trade(to, _) => after.swap(@from, to)
  }

  after
}

pub fn Move.turns(self, before: Ground, after: Ground) -> Bool {
  @is_possible(before) and after == @applied_to(before)
}

// Returns the move that improves the ground most, or none if no move would improve it. Of moves
// that are equally good, he makes the first that he thinks of, and he thinks of trades last.
pub fn best_move(taste: Taste, ground: Ground) -> Move? {
  claim if result is some(move) {
    move.is_open_to(taste, ground) and taste.score(move.applied_to(ground)) > taste.score(ground)
  }

  claim if result is some(move) and move.is_throw() { taste.dislikes(move.item) }
  claim if result is some(move) { is_unbeaten(taste, ground, move) }
  claim if result is some(move) { waits_its_turn(taste, ground, move) }
  claim if result is none { is_content(taste, ground) }

  choices = throws_and_plain_moves(ground) + trades(taste, ground)
  best = try choices.max_by(move => taste.score(move.applied_to(ground)))
  proof if best.is_throw() and not taste.dislikes(best.item) {
    keeps_what_he_likes(taste, ground, best)
  }

  if taste.score(best.applied_to(ground)) > taste.score(ground) { best } else { none }
}

// No other move would do more for the ground.
pub spec fn is_unbeaten(taste: Taste, ground: Ground, move: Move) -> Bool {
  every other: Move {
    if other.is_open_to(taste, ground) {
      taste.score(other.applied_to(ground)) <= taste.score(move.applied_to(ground))
    }
  }
}

// He only makes a trade if every move that's as good is a trade too, and none has earlier spots.
pub spec fn waits_its_turn(taste: Taste, ground: Ground, move: Move) -> Bool {
  not move.is_trade() or every other: Move {
    if other.is_open_to(taste, ground)
        and taste.score(other.applied_to(ground)) == taste.score(move.applied_to(ground)) {
      other.is_trade() and rank_of(move) <= rank_of(other)
    }
  }
}

spec fn rank_of(trade: Move) -> Int { 32 * trade.from + (trade.to else 0) }

spec fn are_in_order(listed: [Move]) -> Bool {
  every later in 0..listed.size {
    every earlier in 0..later { rank_of(listed[earlier]) < rank_of(listed[later]) }
  }
}

// No move at all would improve the ground.
pub spec fn is_content(taste: Taste, ground: Ground) -> Bool {
  every move: Move {
    if move.is_open_to(taste, ground) {
      taste.score(move.applied_to(ground)) <= taste.score(ground)
    }
  }
}

fn throws_and_plain_moves(ground: Ground) -> List<Move> {
  claim every move: Move {
    result.has(move) == (not move.is_trade() and move.is_possible(ground))
  }

  var moves = List<Move>()
  for from in 0..basket_start {
    invariant every move: Move {
      moves.has(move) == (not move.is_trade() and move.is_possible(ground) and move.from < from)
    }

    item = ground.at(from) else continue
    moves.push(Move { item, from, to: none })
    for to in 0..stage_size {
      invariant every move: Move {
        moves.has(move)
          == (not move.is_trade()
            and move.is_possible(ground)
            and (move.from < from
              or (move.from == from and (move.to is not some(spot) or spot < to))))
      }

      if ground.at(to) is none { moves.push(Move { item, from, to }) }
    }
  }

  moves
}

fn trades(taste: Taste, ground: Ground) -> List<Move> {
  claim every move: Move {
    result.has(move) == (move.is_trade() and move.is_open_to(taste, ground))
  }

  claim are_in_order(result)

  var moves = List<Move>()
  for from in 0..stage_size {
    item = ground.at(from) else continue
    if taste.dislikes(item) { continue }
    for to in from + 1..stage_size {
      invariant every move: Move {
        moves.has(move)
          == (move.is_trade() and move.is_open_to(taste, ground) and rank_of(move) < 32 * from + to)
      }

      partner = ground.at(to) else continue
      if not taste.dislikes(partner) { moves.push(Move { item, from, to, partner }) }
    }
  }

  moves
}

// Throwing out a fresh object of a color that he likes never improves anything, so he never does.
pub proof fn keeps_what_he_likes(taste: Taste, ground: Ground, move: Move) {
  require move.is_possible(ground) and move.is_throw() and not taste.dislikes(move.item)
  claim taste.score(move.applied_to(ground)) <= taste.score(ground)

  after = move.applied_to(ground)

  // No place scores more without the object than it did with it, so neither does the whole.
  sum_le(
    range_list(0, basket_start),
    place => taste.points_at(after, place),
    place => taste.points_at(ground, place),
  )
}
