// What the forest provides. A season's seed decides it all, so a reload changes nothing.
import random { Rng }
import ./items { Bulk, Color, Kind, Look }
import ./places { Place, basket_size, basket_start, stage_size }

const storm_leftovers = 8

pub data Find { place: Place, look: Look }

// A basket has every color in it, so that any guess about a color can be tried on any day.
pub fn basketful(seed: Int, day: Int) -> List<Find> {
  claim result.size == basket_size
  claim every slot, find in result { find.place == basket_start + slot }

  var rng = random.stream(seed, day)
  looks = assortment(edit rng, basket_size)
  List.filled_by(basket_size, i => Find { place: basket_start + i, look: looks[i] })
}

// The season opens after a storm, which has left these strewn over the stage.
pub fn storm_litter(seed: Int) -> List<Find> {
  var rng = random.stream(seed, 0)
  looks = assortment(edit rng, storm_leftovers)
  spots = rng.sample(List.filled_by(stage_size, spot => spot), storm_leftovers)
  List.filled_by(storm_leftovers, i => Find { place: spots[i], look: looks[i] })
}

fn assortment(edit rng: Rng, count: Size) -> List<Look> {
  colors = rng.sample(Color.all, Color.all.size)
  var looks = List<Look>()
  for i in 0..count {
    kind = Kind.all[rng.below(Kind.all.size)]
    bulk = Bulk.all[rng.below(Bulk.all.size)]
    looks.push(Look { kind, color: colors[i % colors.size], bulk })
  }

  rng.shuffle(edit looks)
  looks
}
