import json
import ./items { Item }
import ./night { tidy }
import ./places { Place }
import ./samples { corner, ground_of, item, on_day, sample_taste, three_greens }
import ./season { Season }

const red_corner = Wish { spot: corner, color: :red }

fn wishes_so_far(season: Season) -> List<Wish> {
  List.filled_by(12, day => season.wish_on(day)).filter_map(wish => wish)
}

test "days 5 to 9 each bring one wish, and none shows before its day" {
  var season = Season(1), known = List<Int>(), wishing_days = List<Int>()
  for day in 1..=10 {
    known.push(wishes_so_far(season).size)
    if season.wish_on(day) is not none { wishing_days.push(day) }
    season.end_day()
  }

  expect known == [0, 0, 0, 0, 1, 2, 3, 4, 5, 5] and wishing_days == [5, 6, 7, 8, 9]
}

test "wishes differ between seasons, and neither play nor a reload changes them" {
  idle = List.filled_by(4, seed => wishes_so_far(on_day(10, seed)))
  expect Set.of(idle).size == 4
  var played = Season(3)
  while not played.is_over() {
    played.rearrange(34, played.wish_on(played.day())?.spot else 32)
    played.end_day()
    played = json.decode<Season>(json.encode(played))
  }

  expect wishes_so_far(played) == idle[3]
}

test "in any spot she may wish for any color but his, even the one that he can't stand" {
  var rng = random.new(1), seen = Set<Wish>()
  for _ in 0..400 {
    for wish in draw_wishes(edit rng, sample_taste) { seen.add(wish) }
  }

  expect seen.size == 32 * 4 and seen.has(Wish { spot: corner, color: :green })
}

fn night_of(layout: [(Place, Item)]) -> Night { tidy(sample_taste, ground_of(layout)) }

test "each eyesore puts off the undoing of a wish by one move" {
  (greens, number) = each((0, some(1)), (1, some(2)), (2, some(3)), (3, none))
  night = night_of(three_greens()[..greens] + [(Place(corner), item(:large, :red, :shell))])
  expect red_corner.undone_by(night) == number
  expect red_corner.is_shown_by(night.dawn()) == (greens == 3)
}

test "he doesn't undo a wish by moving something that wouldn't have granted it" {
  wrong = each(item(:large, :red, :flower, nights_out: 3), item(:large, :blue, :shell))
  night = night_of([(corner, wrong)])
  expect night.moves.size == 1 and red_corner.undone_by(night) is none
}
