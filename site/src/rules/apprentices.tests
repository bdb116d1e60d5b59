import ./items { Color, Look }

// A display with small shells of one color in these spots.
fn shells(color: Color, spots: [Spot]) -> Display {
  look = Look { kind: :shell, color, bulk: :small }
  List.filled_by(stage_size, spot => if spots.has(spot) { some(look) } else { none })
}

test "his stage stays bare until his first visit" {
  tuck = Apprentice(:tuck).after_morning(2, shells(:blue, [0, 1]))
  expect tuck.visits.is_empty() and tuck.practice == shells(:blue, [])
  expect tuck.next_visit(2) == 3 and tuck.next_visit(3) == 7 and tuck.next_visit(7) is none
}

test "he copies what he saw at his own pace, and not what has changed since" {
  seen = shells(:blue, [0, 1, 2, 9, 20, 31])
  first = Apprentice(:pip).after_morning(2, seen)
  expect first.practice == shells(:blue, [0, 1, 2, 9]) and first.copied_from(seen) == 4
  expect first.after_morning(3, shells(:red, [4, 5])).practice == seen
}

test "after another visit he clears away what has gone out of style" {
  first = Apprentice(:pip).after_morning(2, shells(:blue, [0, 1]))
  expect first.copied_from(shells(:red, [1, 5])) == 0
  expect first.after_morning(4, shells(:red, [1, 5])).practice == shells(:red, [1, 5])
}

test "in a day Pip puts four spots right, Tuck six and Wisp seven" {
  (who, day, pace) = each((Youngster.pip, 2, 4), (Youngster.tuck, 3, 6), (Youngster.wisp, 8, 7))
  full = shells(:blue, List.filled_by(stage_size, spot => spot))
  expect Apprentice(who).after_morning(day, full).copied_from(full) == pace
}
