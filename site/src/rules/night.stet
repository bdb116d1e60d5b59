// One night's work.
import json { Json }
import ./ground { Ground }
import ./items { Item, are_distinct }
import ./moves { Move, best_move, is_content, is_unbeaten, thrown_by, waits_its_turn }
import ./places { Place }
import ./taste { Taste }

pub const moves_per_night = 3

// `grounds` has the ground at dusk, and then after each move.
pub type Night { pub readonly grounds: List<Ground>, pub readonly moves: List<Move> }
  claim @moves.size <= moves_per_night and @grounds.size == @moves.size + 1
  // Nothing changes in the night except by those moves.
  claim every i, move in @moves { move.turns(@grounds[i], @grounds[i + 1]) }

pub Night is Json

pub fn Night.dusk(self) -> Ground { @grounds[0] }

pub fn Night.dawn(self) -> Ground { @grounds[@moves.size] }

pub fn Night.rejected(self) -> List<Item> {
  claim every item: Item {
    result.has(item) == @moves.any(move => move.is_throw() and move.item == item)
  }

  thrown_by(@moves)
}

// Takes his moves back on the next day's ground, last first. It goes by place, since an object may
// have been replaced since. What he threw out stays on his heap.
pub fn Night.take_back(self, edit ground: Ground) {
  proved require ground.is_laid_out_like(@dawn())
  claim @looks_as_before(0, ground) and @leads_back(0, old ground, ground)

  // If this moves nothing, every object of the dawn was already in its place at dusk.
  claim if ground == old ground {
    every place: Place {
      @dawn().at(place) is none or @dawn().at(place) == @dusk().at(place)
    }
  }

  for i, move in reverse @moves {
    invariant @looks_as_before(i, ground) and @leads_back(i, old ground, ground)

    match move.kind() {
      :throw => {}
      :plain(to) | :trade(to, _) => ground.swap(move.from, to)
    }
  }
}

// The stage and the leaf look as they did before this move, but for what he went on to throw out.
spec fn Night.looks_as_before(self, move: Int, ground: Ground) -> Bool {
  every place in 0..34 {
    ground.at(place)?.look
      == if @grounds[move].at(place) is some(item) and every later in move..@moves.size {
        not @moves[later].is_throw() or @moves[later].item != item
      } {
        some(item.look)
      } else {
        none
      }
  }
}

// Each object of the dawn lay somewhere before this move, and its stand-in is there now.
spec fn Night.leads_back(self, move: Int, morning: Ground, now: Ground) -> Bool {
  every left: Place {
    if @dawn().at(left) is some(item) {
      any was: Place {
        @grounds[move].at(was) == item and now.at(was) == morning.at(left)
      }
    }
  }
}

pub fn Night.only_improves(self, taste: Taste) -> Bool {
  every i in 0..@moves.size { taste.score(@grounds[i + 1]) > taste.score(@grounds[i]) }
}

pub fn tidy(taste: Taste, dusk: Ground) -> Night {
  claim result.dusk() == dusk and result.only_improves(taste)
  claim every i, move in result.moves { move.is_open_to(taste, result.grounds[i]) }
  claim every i, move in result.moves { is_unbeaten(taste, result.grounds[i], move) }
  claim every i, move in result.moves { waits_its_turn(taste, result.grounds[i], move) }

  // He makes three moves, and only stops early when he can find nothing to improve.
  claim result.moves.size == 3 or (result.moves.size < 3 and is_content(taste, result.dawn()))
  claim every move in result.moves { not move.is_throw() or taste.dislikes(move.item) }

  // Each object that was there at dusk is either there at dawn or has been thrown out.
  claim every id: Int {
    result.dawn().holds(id)
      == (dusk.holds(id) and not result.moves.any(move => move.throws_out(id)))
  }

  claim every move in result.moves { dusk.holds(move.item.id) }
  claim are_distinct(result.rejected())

  var grounds: List<Ground> = [dusk], made = List<Move>()
  while made.size < moves_per_night {
    invariant every id: Int {
      grounds[made.size].holds(id) == (dusk.holds(id) and not made.any(move => move.throws_out(id)))
    }

    move = best_move(taste, grounds[made.size]) else break
    grounds.push(move.applied_to(grounds[made.size]))
    made.push(move)
  }

  Night { grounds, moves: made }
}
