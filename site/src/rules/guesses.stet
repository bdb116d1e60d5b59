// The player's guesses about his taste, and the evidence for them.
import ./items { Bulk, Color, Kind }
import ./moves { Move }
import ./night { Night }
import ./places { Row, Wedge }
import ./taste { Taste, bulk_for }

pub type Guess = wedge(Wedge, Color) | outcast(Color) | row(Row, Bulk) | treasure(Kind)

// There's a color for each wedge and for the heap, a size for each row, and a treasure.
pub const secret_count = 10

pub fn Guess.is_right(self, taste: Taste) -> Bool {
  match self {
    :wedge(wedge, color) => taste.color_for(wedge) == color
    :outcast(color) => not taste.colors.has(color)
    :row(row, bulk) => bulk_for(taste.slope, row) == bulk
    :treasure(kind) => taste.treasure == kind
  }
}

// Counts the times that he has been seen to do what the guess says. Both objects of a trade count.
pub fn Guess.sightings(self, nights: [Night]) -> Int {
  nights.sum(night => night.moves.flat_map(move => move.legs()).count(leg => @is_borne_out_by(leg)))
}

// A wilted object goes to the heap whatever its color, so that's no evidence.
fn Guess.is_borne_out_by(self, move: Move) -> Bool {
  look = move.item.look
  match self {
    :wedge(wedge, color) => look.color == color and move.to.map(places.wedge_of) == wedge
    :outcast(color) => look.color == color and move.is_throw() and not move.item.is_wilted()
    :row(row, bulk) => look.bulk == bulk and move.to.map(places.row_of) == row
    :treasure(_) => false
  }
}

table contradicts(one: Guess, other: Guess) -> Bool {
  :wedge(a, x) | :wedge(b, y) => a == b or x == y
  :wedge(_, x) | :outcast(y)  => x == y
  :outcast(x)  | :wedge(_, y) => x == y
  :outcast(_)  | :outcast(_)  => true
  :row(a, _)   | :row(b, _)   => a == b
  :treasure(_) | :treasure(_) => true
  _            | _            => false
}

// No guess contradicts or repeats another.
pub fn agree(guesses: [Guess]) -> Bool {
  every later in 0..guesses.size {
    every earlier in 0..later { not contradicts(guesses[later], guesses[earlier]) }
  }
}

// Rubs a guess out if it's there. Otherwise pencils it in, in place of any that it contradicts.
pub fn toggle(edit guesses: List<Guess>, guess: Guess) {
  claim if agree(old guesses) { agree(guesses) }

  was_there = guesses.has(guess)
  guesses.retain(other => not contradicts(guess, other))
  if not was_there { guesses.push(guess) }
}
