// The game in progress, which is kept in the browser.
import json { Json }
import storage
import ./playback { Playback, at_rest }
import ./rules/guesses { Guess, agree, toggle }
import ./rules/places { Place }
import ./rules/season { Season }

// stage.css gives the bird a little less than this to get anywhere.
const beat_length = 850ms

// This outlasts a double click that begins half a second after dawn.
const daybreak_length = 800ms

pub type Save {
  pub readonly season: Season,
  pub readonly guesses: List<Guess> = [],
  // The last day on which the player put things back, which rubs out that day's tracks.
  put_back_on: Int? = none,
}
  claim agree(@guesses)

pub Save is Json

pub fn Save.new(season: Season) -> Save { Save { season } }

fn new_seed() -> Int { Random.below(1_000_000_000) }

var first_seed = new_seed()
live saved = storage.slot("bowerbird", Save(Season(@first_seed)))

// The game as this tab last heard of it. In the night, that's already the next morning.
pub live known = @saved.value

// Until it's saved, a first season would be another one in each tab, and after each reload.
task save_first_season {
  if @saved.found is none and not @saved.is_unreadable {
    change(@known, _ => {})
  }
}

var playing: Playback? = none

pub live is_night = @playing is not none
pub live is_daybreak = break_day.running

// While a night is being acted out, the page doesn't give away how it ends.
pub live current = @playing?.evening else @known.season
pub live ground = @playing?.ground() else @current.ground
pub live heap = @playing?.heap() else @current.heap
pub live pose = @playing?.pose() else at_rest
pub live wish = @current.wish_on(@current.day())

pub live guesses = @known.guesses
pub live can_arrange = not @is_night and not @current.is_over()
pub live can_put_back = not @is_night and @current.can_put_back()
pub live was_put_back = @known.put_back_on == @current.day()

type Outdated {}

// A frozen tab misses what the others save, and a question can stay open while they play on. So a
// change is only made to the game that the player saw. Otherwise this tab just catches up.
fn change(seen: Save, make_change: pure fn(edit Save)) {
  @saved.change(it => if it == seen { make_change(edit it) } else { fail Outdated {} }) catch _ {
    @saved.read_again()
  }
}

pub fn rearrange(from: Place, to: Place) { change(@known, it => it.season.rearrange(from, to)) }

pub fn replace_wilted() {
  change(@known, it => {
    for place in places.all() { it.season.freshen(place) }
  })
}

pub fn put_back() {
  if not @can_put_back { return }
  change(@known, it => {
    it.season.put_back()
    it.put_back_on = it.season.day()
  })
}

// The notes stay open through the last night, until the page shows the ending.
pub fn toggle_guess(guess: Guess) {
  if not @current.is_over() { change(@known, it => toggle(edit it.guesses, guess)) }
}

pub fn begin_season(leaving: Save) {
  skip_to_dawn()
  next = Season(new_seed())
  change(leaving, it => it = Save(next))
}

// The whole night is saved at once, so a reload in the middle of it lands on the next morning.
pub action spend_night() {
  skip if running

  if not @can_arrange { return }
  evening = copy @current
  change(@known, it => it.season.end_day())

  // If this tab was behind, another may have spent the night instead, or gone on to another bird.
  if @known.season.seed != evening.seed { return }
  night = copy (@known.season.nights.get(evening.nights.size) else return)
  start = Playback { evening, night }
  for beat in 0..=start.last_beat() {
    @playing = Playback { ..start, beat }
    await sleep(beat_length)
  }

  break_day()
}

action break_day() {
  restart if running

  @playing = none
  await sleep(daybreak_length)
}

// Another tab can go on to another bird in the middle of a night.
task stop_watching_old_bird {
  run while @current.seed != @known.season.seed

  skip_to_dawn()
}

pub fn skip_to_dawn() {
  spend_night.stop()
  if @is_night { break_day() }
}
