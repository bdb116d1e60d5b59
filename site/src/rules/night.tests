import random
import ./items { Look }
import ./places { Place, Spot, basket_start, place_count }
import ./samples { ground_of, item, sample_taste }

fn trips(layout: [(Place, Item)]) -> List<(Place, Spot?)> {
  tidy(sample_taste, ground_of(layout)).moves.map(move => (move.from, move.to))
}

test "he leaves alone an empty stage, a good one and the basket" {
  expect trips([]) == []
  expect trips([(0, item(:small, :blue, :cap)), (31, item(:large, :yellow, :shell))]) == []
  expect trips([(34, item(:small, :blue, :cap)), (39, item(:large, :green, :shell))]) == []
}

test "he carries an object to its own wedge and row, beside its own color" {
  (small, large) = (item(:small, :red, :cap), item(:large, :red, :cap))
  expect trips([(0, large)]) == [(0, 28)]
  expect trips([(5, small), (31, item(:medium, :red, :cap))]) == [(31, 13)]
}

test "he places a gift that he likes, and throws out one that he doesn't" {
  gifts: List<(Place, Item)> = [(32, item(:small, :white, :cap)), (33, item(:small, :green, :cap))]
  expect trips(gifts) == [(33, none), (32, 2)]
}

test "he deals with the three worst faults, and leaves the rest for another night" {
  night = tidy(sample_taste, ground_of([
    (0, item(:small, :white, :cap)),
    (4, item(:small, :red, :berry, nights_out: 4)),
    (7, item(:large, :blue, :cap)),
    (20, item(:small, :green, :cap)),
  ]))
  expect night.moves.map(move => (move.from, move.to)) == [(4, none), (20, none), (7, 24)]
  expect night.rejected().map(it => it.name())
    == ["wilted small red berry", "small green bottle cap"]
  expect night.dawn().at(0)?.id == 0
}

test "left to himself he settles, and has lost nothing" (layout: List<(Place, Look)>, seed: u32) {
  var rng = random.new(seed)
  his_taste = taste.draw_taste(edit rng)
  start = ground_of(layout.map(((place, look)) => (place, Item { id: 0, look })))
  var now = start, heap = List<Item>()
  loop {
    night = tidy(his_taste, now)
    if night.moves.is_empty() { break }
    heap.append(night.rejected())
    now = night.dawn()
  }

  everything = now.places.filter_map(held => held) + heap
  expect everything.sorted_by(it => it.id) == start.places.filter_map(held => held)
  expect now.places[basket_start..place_count] == start.places[basket_start..place_count]
}
