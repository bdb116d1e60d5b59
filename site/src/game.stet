// The game in progress, which is kept in the browser.
import json { Json }
import storage
import ./playback { Playback, at_rest }
import ./rules/guesses { Guess, toggle }
import ./rules/places { Place }
import ./rules/season { Season }

// stage.css gives the bird a little less than this to get anywhere.
const beat_length = 850ms

pub data Save { season: Season, guesses: List<Guess> = [] }
pub Save is Json

fn new_seed() -> Int { Random.below(1_000_000_000) }

var first_seed = new_seed()
live saved = storage.slot("bowerbird", Save { season: Season(@first_seed) })

// Until it's saved, a first season would be another one in each tab, and after each reload.
task save_first_season {
  if @saved.found is none and not @saved.is_unreadable {
    @saved.change(_ => {})
  }
}

var playing: Playback? = none

pub live is_night = @playing is not none

// While a night is being acted out, the page doesn't give away how it ends.
pub live current = @playing?.evening else @saved.value.season
pub live ground = @playing?.ground() else @current.ground
pub live heap = @playing?.heap() else @current.heap
pub live pose = @playing?.pose() else at_rest

pub live guesses = @saved.value.guesses
pub live can_arrange = not @is_night and not @current.is_over()

pub fn rearrange(from: Place, to: Place) { @saved.change(it => it.season.rearrange(from, to)) }

pub fn replace_wilted() {
  @saved.change(it => {
    for place in places.all() { it.season.freshen(place) }
  })
}

pub fn toggle_guess(guess: Guess) {
  @saved.change(it => if not it.season.is_over() { toggle(edit it.guesses, guess) })
}

pub fn begin_season() {
  skip_to_dawn()
  @saved.set(Save { season: Season(new_seed()) })
}

// The whole night is saved at once, so a reload in the middle of it lands on the next morning.
pub action spend_night() {
  skip if running

  if not @can_arrange { return }
  evening = copy @current

  // Another tab may have spent this night already, or have gone on to another bird.
  @saved.change(it => {
    if it.season.seed == evening.seed and it.season.day() == evening.day() { it.season.end_day() }
  })

  if @saved.value.season.seed != evening.seed { return }
  night = copy (@saved.value.season.nights.get(evening.nights.size) else return)
  start = Playback { evening, night }
  for beat in 0..=start.last_beat() {
    @playing = Playback { ..start, beat }
    await sleep(beat_length)
  }

  @playing = none
}

pub fn skip_to_dawn() {
  spend_night.stop()
  @playing = none
}
