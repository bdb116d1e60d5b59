import random
import ./items { Look }
import ./places { Place, Spot, basket_start, place_count }
import ./samples { ground_of, item, sample_taste }

fn trips(layout: [(Place, Item)]) -> List<(Place, Spot?)> {
  tidy(sample_taste, ground_of(layout)).moves.map(move => (move.from, move.to))
}

test "he leaves alone an empty stage, a good one and the basket" {
  expect trips([]) == []
  expect trips([(0, item(:small, :blue, :cap)), (31, item(:large, :yellow, :shell))]) == []
  expect trips([(34, item(:small, :blue, :cap)), (39, item(:large, :green, :shell))]) == []
}

test "he carries an object to its own wedge and row, beside its own color" {
  (small, large) = (item(:small, :red, :cap), item(:large, :red, :cap))
  expect trips([(0, large)]) == [(0, 28)]
  expect trips([(5, small), (31, item(:medium, :red, :cap))]) == [(31, 13)]
}

test "he places a gift that he likes, and throws out one that he doesn't" {
  gifts: List<(Place, Item)> = [(32, item(:small, :white, :cap)), (33, item(:small, :green, :cap))]
  expect trips(gifts) == [(33, none), (32, 2)]
}

test "he deals with the three worst faults, and leaves the rest for another night" {
  night = tidy(sample_taste, ground_of([
    (0, item(:small, :white, :cap)),
    (4, item(:small, :red, :berry, nights_out: 4)),
    (7, item(:large, :blue, :cap)),
    (20, item(:small, :green, :cap)),
  ]))
  expect night.moves.map(move => (move.from, move.to)) == [(4, none), (20, none), (7, 24)]
  expect night.rejected().map(it => it.name())
    == ["wilted small red berry", "small green bottle cap"]
  expect night.dawn().at(0)?.id == 0
}

test "he trades two objects that are in each other's spots, in one move" {
  (yellow, blue) = (item(:large, :yellow, :shell), item(:small, :blue, :shell))
  night = tidy(sample_taste, ground_of([(0, yellow), (31, blue)]))
  expect night.moves == [Move { item: yellow, from: 0, to: 31, partner: Item { ..blue, id: 31 } }]
  expect night.dawn().at(0)?.look == blue.look and night.dawn().at(31)?.look == yellow.look
}

test "he doesn't trade if another move would gain as much" {
  (yellow, red) = (item(:small, :yellow, :shell), item(:small, :red, :shell))
  expect trips([(0, yellow), (6, red)]) == [(0, 7), (6, 4)]
  expect sample_taste.score(tidy(sample_taste, ground_of([(0, yellow), (6, red)])).dawn()) == 20
}

// A slow model of his choice. It ranks all that he may do by what it gains, then by whether it's a
// trade, and then by its places, among which the heap is -1.
fn model_choice(his: Taste, now: Ground) -> (Int, Int)? {
  var ranked = List<(Int, Bool, Int, Int)>()
  for from in 0..34 {
    for to in -1..32 {
      if now.at(from) is none or to == from { continue }
      is_trade = to >= 0 and now.at(to) is not none
      if is_trade and not (may_trade(his, now, from) and may_trade(his, now, to)) { continue }
      var after = copy now
      if to < 0 { after.put(from, none) } else { after.swap(from, to) }
      gain = his.score(after) - his.score(now)
      if gain > 0 { ranked.push((-gain, is_trade, from, to)) }
    }
  }

  ranked.min().map(best => (best.2, best.3))
}

fn may_trade(his: Taste, now: Ground, place: Place) -> Bool {
  place < 32 and now.fresh_look(place) is some(look) and his.colors.has(look.color)
}

test "on stages from bare to full, he chooses as a slow model does" {
  seed = each(0..=place_count)
  var rng = random.new(seed), layout = List<(Place, Item)>()
  his = taste.draw_taste(edit rng)
  for place in rng.sample(places.all(), seed) {
    // Eyesores are rare, or he'd have no time for anything else.
    color = if rng.chance(0.1) { items.Color.all[rng.below(5)] } else { his.colors[rng.below(4)] }
    (bulk, kind) = (items.Bulk.all[rng.below(3)], items.Kind.all[rng.below(5)])
    layout.push((place, item(bulk, color, kind, nights_out: if rng.chance(0.1) { 4 } else { 0 })))
  }

  var now = ground_of(layout)
  for _ in 0..3 {
    night = tidy(his, now)
    for i, before in night.grounds[..min(night.grounds.size, 3)] {
      made = night.moves.get(i).map(move => (Int(move.from), move.to.map(to => Int(to)) else -1))
      expect made == model_choice(his, before)
    }

    now = night.dawn()
  }
}

test "he never trades an eyesore, even where that would gain more than throwing it out" {
  eyesore = each(item(:small, :green, :cap), item(:small, :red, :flower, nights_out: 3))
  (small, medium) = (item(:small, :blue, :cap), item(:medium, :blue, :cap))

  // In spot 9, the stray would gain 9 for its wedge and row, and 4 for its neighbors.
  around: List<(Place, Item)> = [(1, small), (8, medium), (10, medium), (17, medium)]
  expect trips(around + [(Place(9), eyesore), (Place(each(7, 31)), medium)])[0] == (9, none)
}

test "left to himself he settles, and has lost nothing" (layout: List<(Place, Look)>, seed: u32) {
  var rng = random.new(seed)
  his_taste = taste.draw_taste(edit rng)
  start = ground_of(layout.map(((place, look)) => (place, Item { id: 0, look })))
  var now = start, heap = List<Item>()
  loop {
    night = tidy(his_taste, now)
    if night.moves.is_empty() { break }
    heap.append(night.rejected())
    now = night.dawn()
  }

  everything = now.places.filter_map(held => held) + heap
  expect everything.sorted_by(it => it.id) == start.places.filter_map(held => held)
  expect now.places[basket_start..place_count] == start.places[basket_start..place_count]
}
