// A whole courtship season. The page can only change one through the methods here.
//
// A `day` is always the one that the page shows, and it begins at dawn. So a visit, a stay and the
// outcome of a wish all belong to the day of the dawn at which they happen.
import json { Json }
import random
import ./apprentices { Apprentice, Youngster, is_a_days_work }
import ./charm
import ./forage { Find }
import ./ground { Display, Ground }
import ./items { Item, Look, are_distinct }
import ./night { Night, tidy }
import ./places { Place, basket_size, basket_start }
import ./taste { Taste, draw_taste }
import ./wishes { Wish, are_her_own, draw_wishes, first_wish_day, wish_count }

// The female first looks in after the first night, and makes up her mind at dawn on the last day.
pub const first_visit_day = 2
pub const last_day = 10

pub type Season {
  pub readonly seed: Int,
  pub readonly taste: Taste,
  pub readonly ground: Ground,
  pub readonly nights: List<Night>,
  pub readonly heap: List<Item>,
  pub readonly apprentices: List<Apprentice>,
  next_id: Int,
  // These are private, so that the page can't show one before its day. A season that was saved
  // before she had wishes has none.
  wishes: [Wish; wish_count]? = none,
}
  claim @nights.size < last_day
  claim @taste.has_four_colors()
  // Every move that he has ever made was an improvement, by one and the same taste.
  claim every night in @nights { night.only_improves(@taste) }
  // The heap holds all that he has rejected, in order, and nothing else.
  claim @heap == @nights.flat_map(night => night.rejected())
  // allow(slow-guard): Nine nights put at most 27 objects on the heap.
  claim are_distinct(@heap)
  // Nothing on the heap is also on the stage, on the leaf or in the basket.
  claim every item in @heap { item.id < @next_id and not @ground.holds(item.id) }
  claim @ground.has_ids_below(@next_id)
  // There's one of each young male, who has come on each of his days so far and on no other.
  claim @apprentices.map(apprentice => apprentice.who) == Youngster.all
  // allow(slow-guard): A season has three apprentices, and fewer than ten dawns.
  claim every apprentice in @apprentices { apprentice.has_kept_his_days(@nights.size + 1) }
  // What an apprentice remembers of a visit is what was really on the stage at that dawn.
  // allow(slow-guard): A season has three apprentices, and fewer than ten dawns.
  claim every apprentice in @apprentices { remembers_truly(apprentice, @nights) }
  // No change, even one that's added later, alters his taste or takes anything off the heap.
  claim every method { @taste == old @taste and @heap.starts_with(old @heap) }
  // Nor does one alter the seed or rewrite the diary.
  claim every method { @seed == old @seed and @nights.starts_with(old @nights) }
  // Her wishes never change, and once one is granted or missed, it stays so.
  claim every method { @wishes == old @wishes }
  claim every method {
    every day in 2..=old @day() { @is_granted_on(day) == (old self).is_granted_on(day) }
  }
  // Once she has made up her mind, nothing changes at all.
  claim every pub method {
    if old @is_over() { identical(self, old self) }
  }

pub Season is Json

fn remembers_truly(apprentice: Apprentice, nights: [Night]) -> Bool {
  apprentice.visits.all(visit => display_on(visit.day, nights) == visit.display)
}

fn display_on(day: Int, nights: [Night]) -> Display? {
  (try night_before(day, nights)).dawn().display()
}

// Returns the night that ended at this day's dawn, if that has come.
pub fn night_before(day: Int, nights: [Night]) -> read Night? {
  claim result == if 2 <= day <= nights.size + 1 { some(nights[day - 2]) } else { none }

  if day < first_visit_day { none } else { nights.get(day - first_visit_day) }
}

// Returns the day before. The night in between has that day's number, and decides that day's wish.
pub fn eve_of(day: Int) -> Int { day - 1 }

pub fn Season.new(seed: Int) -> Season {
  claim result.wishes is some(all) and are_her_own(all, result.taste)

  // The forest has the streams from 0 up. One that he shared would give his taste away.
  var his = random.stream(seed, -1), hers = random.stream(seed, -2)
  taste = draw_taste(edit his)
  finds = forage.storm_litter(seed) + forage.basketful(seed, 1)
  Season.starting_with(seed, taste, draw_wishes(edit hers, taste), finds)
}

pub fn Season.starting_with(
  seed: Int,
  taste: Taste,
  wishes: [Wish; wish_count]?,
  finds: [Find],
) -> Season {
  proved require taste.has_four_colors()

  var season = Season {
    seed,
    taste,
    ground: Ground(),
    nights: [],
    heap: [],
    apprentices: Youngster.all.map(who => Apprentice(who)),
    next_id: 0,
    wishes,
  }

  for find in finds { season.bring(find.place, find.look) }

  season
}

pub fn Season.day(self) -> Int { @nights.size + 1 }

pub fn Season.is_over(self) -> Bool { @day() == last_day }

pub fn Season.has_wishes(self) -> Bool { @wishes is not none }

// Returns the wish that she made on this day, if that day has come.
pub fn Season.wish_on(self, day: Int) -> Wish? {
  claim (result is not none) == (@has_wishes() and 5 <= day <= 9 and day <= @day())
  claim if result is some(wish) { @wishes is some(all) and wish == all[day - 5] }

  if first_wish_day <= day <= @day() { (try @wishes).get(day - first_wish_day) } else { none }
}

// Returns the wish that this day's dawn grants or misses.
pub fn Season.wish_due_on(self, day: Int) -> Wish? {
  if day > first_wish_day { @wish_on(eve_of(day)) } else { none }
}

// A wish is granted exactly when the stage shows it at the dawn after she made it.
pub fn Season.is_granted_on(self, day: Int) -> Bool {
  claim result
    == (6 <= day <= 10
      and @wish_on(day - 1) is some(wish)
      and display_on(day, @nights) is some(display)
      and display[wish.spot]?.color == wish.color)

  wish = @wish_due_on(day) else return false
  night = night_before(day, @nights) else return false
  wish.is_shown_by(night.dawn())
}

// Returns the young males who have come to look this morning.
pub fn Season.onlookers(self) -> List<Youngster> {
  @apprentices.filter(young => young.visits.last()?.day == @day()).map(young => young.who)
}

// Moves an object, or trades it with the one that's already there.
pub fn Season.rearrange(edit self, from: Place, to: Place) {
  claim identical(self, Season { ..old self, ground: @ground })
  claim if not @is_over() {
    @ground.at(to) == (old @ground).at(from) and @ground.at(from) == (old @ground).at(to)
  }

  claim every other: Place {
    other == from or other == to or @ground.at(other) == (old @ground).at(other)
  }

  if not @is_over() { @ground.swap(from, to) }
}

// Exchanges a wilted object for a fresh one just like it.
pub fn Season.freshen(edit self, place: Place) {
  claim identical(self, Season { ..old self, ground: @ground, next_id: @next_id })
  claim if (old @ground).at(place) is some(was) and was.is_wilted() and not @is_over() {
    @ground.at(place) == Item { id: old @next_id, look: was.look, nights_out: 0 }
  } else {
    identical(self, old self)
  }

  claim every other: Place {
    other == place or @ground.at(other) == (old @ground).at(other)
  }

  item = @ground.at(place) else return
  if item.is_wilted() and not @is_over() { @bring(place, item.look) }
}

pub fn Season.can_put_back(self) -> Bool {
  claim result
    == (2 <= @day() <= 9
      and @nights.last() is some(last)
      and last.moves.any(move => not move.is_throw())
      and every place in 0..34 { @ground.at(place)?.look == last.dawn().at(place)?.look })

  night = @nights.last() else return false
  only_threw_out = night.moves.all(move => move.is_throw())
  not @is_over() and not only_threw_out and @ground.is_laid_out_like(night.dawn())
}

// Lays out the stage and the leaf as they were at dusk, but for what he threw out.
pub fn Season.put_back(edit self) {
  // All that has happened stays as it was, and so does his taste.
  claim identical(self, Season { ..old self, ground: @ground })
  claim if not old @can_put_back() { identical(self, old self) }
  claim every place in 34..40 { @ground.at(place) == (old @ground).at(place) }

  // Whenever it's offered, it moves something.
  claim if old @can_put_back() { @ground != old @ground }

  // No object is gained, lost or made any fresher.
  claim every item: Item { @ground.places.has(item) == (old @ground).places.has(item) }

  // Each place looks as it did at dusk, unless he threw out what was there. Then it's empty.
  claim if old @can_put_back() and @nights.last() is some(night) {
    every place in 0..34 {
      @ground.at(place)?.look
        == if night.dusk().at(place) is some(item) and not night.rejected().has(item) {
          some(item.look)
        } else {
          none
        }
    }
  }

  // Whatever stood where he left an object, such as its replacement, goes where that one was.
  claim if old @can_put_back() and @nights.last() is some(night) {
    every was: Place {
      every left: Place {
        if night.dusk().at(was) is some(item) and night.dawn().at(left) == item {
          @ground.at(was) == (old @ground).at(left)
        }
      }
    }
  }

  proof if @can_put_back() {
    charm.leaves_something_elsewhere(@taste, @nights[@nights.size - 1])
  }

  if @can_put_back() { @nights[@nights.size - 1].take_back(edit @ground) }
}

// Lets a night pass, and begins the next day.
pub fn Season.end_day(edit self) {
  claim if not old @is_over() {
    @nights == old @nights + [tidy(@taste, old @ground)]
      and @heap == old @heap + tidy(@taste, old @ground).rejected()
  }

  // The player finds the stage and the leaf just as he left them, with each object a night older.
  // The last dawn is left just as she saw it.
  spec dawn = tidy(old @taste, old @ground).dawn()
  claim if not old @is_over() {
    every place in 0..basket_start {
      @ground.at(place)
        == if @is_over() { dawn.at(place) } else { dawn.at(place).map(item => item.aged()) }
    }
  }

  // What was left in the basket is gone. It has the new day's finds, or on the last day nothing.
  claim if not old @is_over() {
    every slot in 0..basket_size {
      @ground.at(basket_start + slot)
        == if @is_over() {
          none
        } else {
          some(Item { id: old @next_id + slot, look: forage.basketful(@seed, @day())[slot].look })
        }
    }
  }

  // Each young male does one day's work, no more and no less.
  claim if not old @is_over() {
    every i, young in old @apprentices { is_a_days_work(young, @apprentices[i]) }
  }

  if @is_over() { return }
  @pass_night()
  if @is_over() {
    @ground.empty_basket()
  } else {
    @ground = @ground.aged()
    @fill_basket(forage.basketful(@seed, @day()))
  }
}

fn Season.fill_basket(edit self, finds: [Find]) {
  proved require finds.size == basket_size
  proved require every slot, find in finds { find.place == basket_start + slot }
  claim identical(self, Season { ..old self, ground: @ground, next_id: @next_id })
  claim every place in 0..basket_start { @ground.at(place) == (old @ground).at(place) }
  claim every slot, find in finds {
    @ground.at(basket_start + slot) == Item { id: old @next_id + slot, look: find.look }
  }

  for find in finds { @bring(find.place, find.look) }
}

fn Season.pass_night(edit self) {
  require not @is_over()
  claim every i, young in old @apprentices { is_a_days_work(young, @apprentices[i]) }

  night = tidy(@taste, @ground)
  (tomorrow, display) = (@day() + 1, night.dawn().display())
  @apprentices = @apprentices.map(apprentice => apprentice.after_morning(tomorrow, display))
  @heap.append(night.rejected())
  @ground = night.dawn()
  @nights.push(night)
}

// Puts a new object in a place, in exchange for whatever was there.
fn Season.bring(edit self, place: Place, look: Look) {
  @ground.put(place, Item { id: @next_id, look })
  @next_id += 1
}
