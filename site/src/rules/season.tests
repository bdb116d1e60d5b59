import ./samples { item, replace_wilted, sample_taste, season_of, three_greens, two_flowers }
import ./visitor { Stay, is_won, stay_on }

type Step = rearrange(Place, Place) | freshen(Place) | end_day

test "a season opens with a littered stage and a basket of every color" (seed: u32) {
  places = Season(seed).ground.places
  expect places[..basket_start].count(held => held is not none) == 8
  expect items.Color.all.all(color => places[basket_start..].any(held => held?.look.color == color))
}

test "every season has a bird with a taste of his own" {
  expect Set.of(List.filled_by(10, seed => Season(seed).taste)).size == 10
}

test "a flower wilts after three nights, and can be replaced before he throws it out" {
  var season = season_of(two_flowers())
  for _ in 0..3 {
    expect season.ground.at(0)?.name() == "small blue flower"
    season.freshen(0)
    season.end_day()
  }

  expect season.ground.at(0)?.name() == "wilted small blue flower"
  season.freshen(0)
  season.end_day()
  expect season.ground.at(0)?.name() == "small blue flower"
  expect season.heap.map(it => it.name()) == ["wilted small white flower"]
}

test "a berry is still fresh after three nights, and is replaced by a berry that lasts as long" {
  var season = season_of([(8, item(:medium, :blue, :berry))])
  for _ in 0..2 {
    for _ in 0..4 {
      expect season.ground.at(8)?.name() == "medium blue berry"
      season.freshen(8)
      season.end_day()
    }

    expect season.ground.at(8)?.name() == "wilted medium blue berry"
    season.freshen(8)
  }

  expect season.heap.is_empty()
}

test "nothing changes once the season is over" {
  // All four berries have wilted again by the last night, when he has time to throw out only three.
  var season = season_of([
    (0, item(:small, :blue, :berry)),
    (2, item(:small, :white, :berry)),
    (4, item(:small, :red, :berry)),
    (6, item(:small, :yellow, :berry)),
  ])
  for day in 1..last_day {
    if day == 5 { replace_wilted(edit season) }
    season.end_day()
  }

  ended = copy season
  expect ended.ground.count_wilted() == 1
  replace_wilted(edit season)
  season.rearrange(0, 1)
  season.end_day()
  expect season.is_over() and season == ended
}

test "the heap is all that he has rejected, whatever the player does" (
  seed: u32,
  steps: List<Step>,
) {
  var season = Season(seed)
  for step in steps {
    match step {
      :rearrange(from, to) => season.rearrange(from, to)
      :freshen(place) => season.freshen(place)
      :end_day => season.end_day()
    }
  }

  expect season.heap == season.nights.flat_map(night => night.rejected())
}

fn basket_of(season: Season) -> List<Item> {
  season.ground.places[basket_start..].filter_map(held => held)
}

test "each morning has six new finds in every color, and the last has none" (seed: Int) {
  var season = Season(seed), earlier = List<Item>()
  while not season.is_over() {
    finds = basket_of(season)
    expect finds.size == 6
    expect items.Color.all.all(color => finds.any(find => find.look.color == color))
    expect finds.all(find => find.nights_out == 0 and not earlier.any(it => it.id == find.id))
    earlier.append(finds)
    season.end_day()
  }

  expect basket_of(season) == []
}

test "the finds differ from day to day, and from season to season" {
  var baskets = Set<List<Look>>()
  for seed in 0..3 {
    var season = Season(seed)
    while not season.is_over() {
      baskets.add(basket_of(season).map(find => find.look))
      season.end_day()
    }
  }

  expect baskets.size == 3 * 9
  expect items.Kind.all.all(kind => baskets.any(looks => looks.any(look => look.kind == kind)))
  expect items.Bulk.all.all(bulk => baskets.any(looks => looks.any(look => look.bulk == bulk)))
}

test "a busy season reads back from its save at every dusk and dawn" {
  var season = Season(each(0..4))
  while not season.is_over() {
    for from in basket_start..places.place_count {
      season.rearrange(from, season.ground.places.find(none) else from)
    }

    expect json.try_decode<Season>(json.encode(season)) == season
    season.end_day()
    expect json.try_decode<Season>(json.encode(season)) == season
  }

  expect season.heap.size >= 9
}

test "the storm doesn't always leave a treasure in the color of his first wedge" {
  seasons = List.filled_by(20, seed => Season(seed))
  expect not seasons.all(season => {
    looks = season.ground.places[..basket_start].filter_map(held => held?.look)
    looks.any(look => look.kind == season.taste.treasure and look.color == season.taste.colors[0])
  })
}

// Clears the ground, lays out just these objects, and lets the night pass.
fn spend_night_with(edit season: Season, layout: [(Place, Item)]) {
  season.ground = Ground()
  for (place, thing) in layout { season.bring(place, thing.look) }

  season.end_day()
}

// This earns 348 once he has thrown out its three greens. Each feather adds 3, and each misfit
// costs 4.
fn nearly_perfect(feathers: Int, misfits: Int) -> List<(Place, Item)> {
  List.filled_by(basket_start, place => {
    if place is 0 | 32 | 33 { return (Place(place), item(:small, :green, :shell)) }
    bulk = if 8 <= place < 8 + misfits { :small } else { taste.bulk_for(:even, place / 8) }
    color = sample_taste.color_for(places.wedge_of(place))
    (Place(place), item(bulk, color, if place <= feathers { :feather } else { :shell }))
  })
}

test "it takes 400 seconds to win her, with each granted wish counted once" {
  (days, feathers, misfits, stay, wins) = each(
    ([5, 6, 8], 0, 2, Stay { score: 340, granted: 3 }, true),
    ([5, 7, 9], 1, 1, Stay { score: 340, granted: 3 }, true),
    ([5, 7, 9], 2, 2, Stay { score: 339, granted: 3 }, false),
    ([1, 2, 3], 17, 0, Stay { score: 399, granted: 0 }, false),
    ([1, 2, 3], 20, 2, Stay { score: 400, granted: 0 }, true),
  )

  var season = season_of([])
  for day in 1..last_day {
    var layout = if day == 9 { nearly_perfect(feathers, misfits) } else { three_greens() }
    if days.has(day) and season.wish_on(day) is some(wish) {
      layout.push((wish.spot, item(:large, wish.color, :shell)))
    }

    spend_night_with(edit season, layout)
  }

  expect stay_on(season, 10) == stay and is_won(season) == wins
}
