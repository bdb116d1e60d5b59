// Objects, seasons and players for the tests to share.
import json
import ./forage { Find }
import ./ground { Ground }
import ./items { Bulk, Color, Item, Kind, Look }
import ./places { Place, place_count }
import ./season { Season }
import ./taste { Taste }
import ./visitor { latest_stay }
import ./wishes { Wish }

// He wants blue, white, red and yellow from left to right, in rows of small, medium, medium and
// large. He treasures feathers, and can't stand green.
pub const sample_taste = Taste {
  colors: [:blue, :white, :red, :yellow],
  slope: :even,
  treasure: :feather,
}

// This is far right row 4, spot 2.
pub const corner = 31

pub const sample_wishes = [
  Wish { spot: corner, color: :red },
  Wish { spot: 4, color: :blue },
  Wish { spot: 30, color: :blue },
  Wish { spot: 29, color: :white },
  Wish { spot: 28, color: :yellow },
]

pub fn item(bulk: Bulk, color: Color, kind: Kind, nights_out: Int = 0) -> Item {
  Item { id: 0, look: Look { kind, color, bulk }, nights_out }
}

// Throwing these out takes him a whole night.
pub fn three_greens() -> List<(Place, Item)> {
  List.filled_by(3, spot => (Place(spot), item(:small, :green, :shell)))
}

// Each shell is where he wants the other, so he trades them.
pub fn two_to_trade() -> List<(Place, Item)> {
  [(0, item(:large, :yellow, :shell)), (corner, item(:small, :blue, :shell))]
}

// He's content with these until they wilt.
pub fn two_flowers() -> List<(Place, Item)> {
  [(0, item(:small, :blue, :flower)), (2, item(:small, :white, :flower))]
}

// He throws out the cap, places the gift and then moves the shell.
pub fn three_faults() -> List<(Place, Item)> {
  [
    (7, item(:large, :blue, :shell)),
    (20, item(:small, :green, :cap)),
    (32, item(:small, :white, :berry)),
  ]
}

// Each object gets the number of its place as its id.
pub fn ground_of(layout: [(Place, Item)]) -> Ground {
  var ground = Ground()
  for (place, thing) in layout {
    if not ground.holds(place) { ground.put(place, Item { ..thing, id: place }) }
  }

  ground
}

pub fn season_of(layout: [(Place, Item)], wishes: [Wish; 5]? = sample_wishes) -> Season {
  finds = layout.map(((place, thing)) => Find { place, look: thing.look })
  Season.starting_with(1, sample_taste, wishes, finds)
}

// Returns the morning of this day. On each day before it, the player plays and lets night fall.
pub fn played_until(day: Int, take season: Season, play: fn(edit Season)) -> Season {
  while season.day() < day {
    play(edit season)
    season.end_day()
  }

  season
}

pub fn slept_until(day: Int, take season: Season) -> Season {
  played_until(day, season, _ => {})
}

// Returns a season in which the player has done nothing but let night fall.
pub fn on_day(day: Int, seed: Int) -> Season { slept_until(day, Season(seed)) }

pub fn replace_wilted(edit season: Season) {
  for place in 0..place_count { season.freshen(place) }
}

// Returns a day on which the flowers of this layout are about to spend their third night out. That
// comes round every three days, since they're replaced whenever they wilt.
pub fn before_wilting(layout: [(Place, Item)], day: Int = 3) -> Season {
  require day % 3 == 0

  played_until(day, season_of(layout), it => replace_wilted(edit it))
}

// It's day 4. He has just moved a flower from the corner to spot 28, and it has wilted. So there's
// something to replace, a move to put back and a full basket.
pub fn busy_morning() -> Season {
  var season = before_wilting([(28, item(:large, :red, :flower))])
  season.rearrange(28, corner)
  slept_until(4, season)
}

// Returns the morning of her first wish, with only these objects. No play could lead to every such
// morning, so this edits a save.
pub fn day_5_with(layout: [(Place, Item)], wishes: [Wish; 5] = sample_wishes) -> Season {
  // These finds use up the ids that ground_of gives out, as a save's rules require.
  finds = List.filled(place_count, (Place(34), item(:small, :blue, :cap)))
  season = slept_until(5, season_of(finds, wishes: wishes))
  saved = json.encode(season).replace(json.encode(season.ground), json.encode(ground_of(layout)))
  json.try_decode<Season>(saved) else panic("the edited save was refused")
}

// A player who knows his taste keeps making the best change, until none helps.
pub fn arrange_well(edit season: Season) {
  replace_wilted(edit season)
  while best_swap(season) is some((from, to)) { season.rearrange(from, to) }
}

pub fn best_swap(season: Season) -> (Place, Place)? {
  var best: (Place, Place)? = none, best_score = season.taste.score(season.ground)
  for from in 0..place_count {
    for to in 0..from {
      var tried = copy season.ground
      tried.swap(from, to)
      score = season.taste.score(tried)
      if score > best_score { (best, best_score) = (some((from, to)), score) }
    }
  }

  best
}

// This player also grants the day's wish, if some decoys will keep him too busy to undo it.
pub fn outwit(edit season: Season) {
  arrange_well(edit season)
  wish = season.wish_on(season.day()) else return
  var plans: List<Season> = [season]
  for from in 0..place_count {
    if season.ground.fresh_look(from)?.color != wish.color { continue }
    var plan = season
    plan.rearrange(from, wish.spot)
    lay_decoys(edit plan, wish.spot)
    plans.push(plan)
  }

  season = copy plans.max_by(plan => worth(plan)) else panic("there's always a plan")
}

// Until the last night only the wish matters, since the stage can be put right the next day.
fn worth(take plan: Season) -> Int {
  plan.end_day()
  stay = latest_stay(plan) else panic("a night has passed")
  if plan.is_over() { stay.seconds() } else { stay.granted }
}

// Puts three pairs of objects at the wrong ends of the stage.
fn lay_decoys(edit season: Season, spared: Place) {
  pairs: List<(Place, Place)> = [(0, 31), (7, 24), (1, 30), (6, 25)]
  for (a, b) in pairs.filter(((a, b)) => a != spared and b != spared)[..3] {
    season.rearrange(a, b)
  }
}
