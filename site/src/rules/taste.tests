import ./samples { ground_of, item, sample_taste }

fn score_of(layout: [(Place, Item)]) -> Int { sample_taste.score(ground_of(layout)) }

test "an object earns points for its wedge, its row and its kind" {
  expect score_of([]) == 0
  expect score_of([(31, item(:small, :blue, :shell))]) == 1
  expect score_of([(24, item(:small, :blue, :shell))]) == 6
  expect score_of([(7, item(:small, :blue, :shell))]) == 5
  expect score_of([(0, item(:small, :blue, :shell))]) == 10
  expect score_of([(0, item(:small, :blue, :feather))]) == 13
}

test "neighbors of one color earn a point, but not across the ends of two rows" {
  (small, medium) = (item(:small, :blue, :cap), item(:medium, :blue, :cap))
  expect score_of([(0, small), (1, small)]) == 21
  expect score_of([(0, small), (8, medium)]) == 21
  expect score_of([(0, small), (9, medium)]) == 20
  expect score_of([(7, small), (8, medium)]) == 15
}

test "the wrong color and a wilted object are eyesores, except in the basket" {
  expect score_of([(0, item(:small, :green, :feather))]) == -12
  expect score_of([(0, item(:small, :blue, :flower, nights_out: 2))]) == 10
  expect score_of([(0, item(:small, :blue, :flower, nights_out: 3))]) == -12
  expect score_of([(0, item(:small, :blue, :shell, nights_out: 99))]) == 10
  expect score_of([(33, item(:small, :green, :cap))]) == -12
  expect score_of([(33, item(:small, :blue, :cap)), (34, item(:small, :green, :cap))]) == 0
}

test "every bird gives four colors a wedge each, and has no use for the fifth" (seed: u32) {
  var rng = random.new(seed)
  drawn = draw_taste(edit rng)
  expect Color.all.count(color => drawn.colors.has(color)) == 4
}

test "a wilted object is no part of a display, and makes no pair" {
  wilted = item(:small, :blue, :berry, nights_out: 4)
  expect ground_of([(1, wilted)]).display()[1] is none
  expect score_of([(0, item(:small, :blue, :cap)), (1, wilted)]) == 10 - 12
}

test "every slope runs from small to large, and each is different" {
  sizes = Slope.all.map(slope => List.filled_by(4, row => bulk_for(slope, row).name).join(" "))
  expect sizes
    == ["small small medium large", "small medium medium large", "small medium large large"]
}

test "birds differ in their colors, their slope and their treasure" {
  tastes = List.filled_by(100, seed => {
    var rng = random.new(seed)
    draw_taste(edit rng)
  })

  expect Color.all.all(color => tastes.any(it => not it.colors.has(color)))
  expect Slope.all.all(slope => tastes.any(it => it.slope == slope))
  expect Kind.all.all(kind => tastes.any(it => it.treasure == kind))
}

test "he's proudest of the object that earns most, wherever it lies" {
  (plain, treasure) = (item(:small, :blue, :shell), item(:small, :blue, :feather))
  expect sample_taste.pride(ground_of([(0, plain), (1, treasure), (31, plain)])) == 1
  expect sample_taste.pride(ground_of([(32, treasure)])) is none
}
