import ./items { Item }
import ./places { Place, basket_start, place_count }
import ./samples {
  corner, day_5_with, item, replace_wilted, season_of, slept_until, three_greens, two_to_trade,
}
import ./season { Season }

fn morning_after(layout: [(Place, Item)]) -> Season { slept_until(2, season_of(layout)) }

// Names what's on the stage and the leaf.
fn laid_out(season: Season) -> List<Text> {
  places.all()[..basket_start]
    .filter_map(place => season.ground.at(place).map(it => "{place}: {it.name()}"))
}

test "what he threw out stays on his heap, and the object that took its spot goes back" {
  var season = morning_after([
    (0, item(:small, :green, :shell)),
    (1, item(:small, :blue, :shell)),
    (corner, item(:small, :blue, :cap)),
  ])
  expect laid_out(season) == ["0: small blue bottle cap", "1: small blue shell"]
  season.put_back()
  expect laid_out(season) == ["1: small blue shell", "31: small blue bottle cap"]
  expect season.heap.map(it => it.name()) == ["small green shell"]
}

test "a night of nothing but throwing out leaves nothing to put back" {
  var season = morning_after(three_greens())
  morning = copy season
  expect not season.can_put_back()
  season.put_back()
  expect season == morning
}

test "a second press doesn't make his trade again" {
  var season = morning_after(two_to_trade())
  season.put_back()
  season.put_back()
  expect laid_out(season) == ["0: large yellow shell", "31: small blue shell"]
}

test "an object that looks the same can stand in for his, and keeps its own age" {
  var season = day_5_with([
    (0, item(:small, :blue, :flower)),
    (corner, item(:large, :red, :flower, nights_out: 2)),
    (24, item(:large, :red, :flower)),
  ])
  season.end_day()
  expect laid_out(season)
    == ["0: small blue flower", "28: large red flower", "29: wilted large red flower"]
  season.rearrange(28, 29)
  season.put_back()
  expect laid_out(season)
    == ["0: small blue flower", "24: wilted large red flower", "31: large red flower"]
}

// A plain model, which knows nothing of his moves. It looks for each of dusk's objects in the dawn,
// and fetches whatever is in that place now.
fn put_back_by_hand(season: Season) -> List<Item?> {
  night = season.nights[season.nights.size - 1]
  List.filled_by(place_count, place => {
    if place >= basket_start { return season.ground.at(place) }
    season.ground.at(try night.dawn().places.find(some(try night.dusk().at(place))))
  })
}

test "all season long, a press does what the player would do by hand" (
  seed: u32,
  days: [([Place; 6], Bool); 8],
) {
  var season = Season(seed)
  for (targets, replaces_wilted) in days {
    for slot, target in targets { season.rearrange(basket_start + slot, target) }

    season.end_day()
    if replaces_wilted { replace_wilted(edit season) }

    night = season.nights[season.nights.size - 1]
    expect season.can_put_back() == (night.moves.size > night.rejected().size)
    morning = copy season
    season.put_back()
    expect season.ground.places == put_back_by_hand(morning)
    expect morning.can_put_back() == not season.ground.is_laid_out_like(morning.ground)
    expect season.nights == morning.nights and season.heap == morning.heap
    expect season.apprentices == morning.apprentices and season.taste == morning.taste
  }
}
