// A proof that his moves never cancel out, so that there's something to put back. A ground's charm
// is its score without the eyesores' cost. A throw doesn't lower it, and any other move raises it.
// So the dawn can't just be the dusk with some objects gone, which would have no more charm.
import ./ground { Ground }
import ./items { Item }
import ./moves { Move, keeps_what_he_likes }
import ./night { Night }
import ./places { Place }
import ./taste { Taste }

pub proof fn leaves_something_elsewhere(taste: Taste, night: Night) {
  require night.only_improves(taste) and night.moves.any(move => not move.is_throw())
  claim not is_part_of(night.dawn(), night.dusk())

  prove every i, move in night.moves {
    charm(taste, night.grounds[i + 1]) >= charm(taste, night.grounds[i]) + Int(not move.is_throw())
  } by {
    move_adds_charm(taste, night.grounds[i], move)
  }

  part_has_no_more_charm(taste, night.dawn(), night.dusk())
}

proof fn part_has_no_more_charm(taste: Taste, part: Ground, whole: Ground) {
  claim if is_part_of(part, whole) { charm(taste, part) <= charm(taste, whole) }

  if is_part_of(part, whole) {
    sum_le(
      range_list(0, 34),
      place => charm_at(taste, part, place),
      place => charm_at(taste, whole, place),
    )
  }
}

spec fn is_part_of(part: Ground, whole: Ground) -> Bool {
  every place: Place { part.at(place) is none or part.at(place) == whole.at(place) }
}

spec fn charm_at(taste: Taste, ground: Ground, place: Place) -> Int {
  max(taste.points_at(ground, place), 0)
}

spec fn charm(taste: Taste, ground: Ground) -> Int {
  range_list(0, 34).sum(place => charm_at(taste, ground, place))
}

spec fn cost_of(taste: Taste, held: Item?) -> Int {
  if held is some(item) and taste.dislikes(item) { 12 } else { 0 }
}

spec fn cost(taste: Taste, ground: Ground) -> Int {
  range_list(0, 34).sum(place => cost_of(taste, ground.at(place)))
}

proof fn score_is_charm_less_cost(taste: Taste, ground: Ground) {
  claim taste.score(ground) == charm(taste, ground) - cost(taste, ground)
}

proof fn move_adds_charm(taste: Taste, ground: Ground, move: Move) {
  require move.is_possible(ground) and taste.score(move.applied_to(ground)) > taste.score(ground)
  claim charm(taste, move.applied_to(ground)) >= charm(taste, ground) + Int(not move.is_throw())

  after = move.applied_to(ground)
  if move.kind() is :plain(spot) | :trade(spot, _) {
    // The score rises and the cost doesn't change, so the gain is all charm.
    score_is_charm_less_cost(taste, ground)
    score_is_charm_less_cost(taste, after)
    swap_keeps_cost(taste, ground, after, move.from, spot)
  } else {
    if not taste.dislikes(move.item) { keeps_what_he_likes(taste, ground, move) }
    sum_le(
      range_list(0, 34),
      place => charm_at(taste, ground, place),
      place => charm_at(taste, after, place),
    )
  }
}

proof fn swap_keeps_cost(taste: Taste, before: Ground, after: Ground, a: Place, b: Place) {
  require a < 34 and b < 34 and after.at(a) == before.at(b) and after.at(b) == before.at(a)
  require every other: Place {
    other == a or other == b or after.at(other) == before.at(other)
  }

  claim cost(taste, after) == cost(taste, before)

  // The sum changes by one term at `a`, and changes back at `b`.
  sum_differs_at(
    range_list(0, 34),
    a,
    place => cost_of(taste, before.at(place)),
    place => cost_of(taste, if place == a { after.at(a) } else { before.at(place) }),
  )
  sum_differs_at(
    range_list(0, 34),
    b,
    place => cost_of(taste, if place == a { after.at(a) } else { before.at(place) }),
    place => cost_of(taste, after.at(place)),
  )
}
