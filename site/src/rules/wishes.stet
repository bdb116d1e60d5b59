// What the female wishes to see. He takes no notice of it.
import random { Rng }
import ./ground { Ground }
import ./items { Color }
import ./night { Night }
import ./places { Spot, stage_size }
import ./taste { Taste }

pub const first_wish_day = 5
pub const wish_count = 5

pub data Wish { spot: Spot, color: Color }

// The spots differ, and she never asks for the color that he gives that wedge.
pub spec fn are_her_own(wishes: [Wish; 5], taste: Taste) -> Bool {
  every later, wish in wishes {
    wish.color != taste.colors[wish.spot % 8 / 2]
      and every earlier in 0..later { wishes[earlier].spot != wish.spot }
  }
}

// Returns a wish for each day, from the first on.
pub fn draw_wishes(edit rng: Rng, taste: Taste) -> [Wish; wish_count] {
  claim are_her_own(result, taste)

  spots = rng.sample(List<Spot>.filled_by(stage_size, spot => spot), wish_count)
  [
    draw_wish(edit rng, taste, spots[0]),
    draw_wish(edit rng, taste, spots[1]),
    draw_wish(edit rng, taste, spots[2]),
    draw_wish(edit rng, taste, spots[3]),
    draw_wish(edit rng, taste, spots[4]),
  ]
}

fn draw_wish(edit rng: Rng, taste: Taste, spot: Spot) -> Wish {
  his = Int(taste.color_for(places.wedge_of(spot)))
  steps_away = 1 + rng.below(Color.all.size - 1)
  Wish { spot, color: Color.all[(his + steps_away) % Color.all.size] }
}

pub fn Wish.is_shown_by(self, ground: Ground) -> Bool {
  claim result
    == (ground.at(@spot) is some(item) and not item.is_wilted() and item.look.color == @color)

  ground.fresh_look(@spot)?.color == @color
}

// Returns the number of the move that took it off the stage for good, counting from 1.
pub fn Wish.undone_by(self, night: Night) -> Int? {
  claim if result is some(number) {
    1 <= number <= night.moves.size
      and @is_shown_by(night.grounds[number - 1])
      and every later in number..night.grounds.size { not @is_shown_by(night.grounds[later]) }
  }

  // He isn't blamed for a wish that was granted, or that was never on the stage.
  claim (result is none)
    == (@is_shown_by(night.dawn()) or every ground in night.grounds { not @is_shown_by(ground) })

  last_shown = try night.grounds.find_last_where(ground => @is_shown_by(ground))
  if last_shown < night.moves.size { last_shown + 1 } else { none }
}
