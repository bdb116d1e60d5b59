// The saved game, which is the same in every tab, and each change that the player can make to it.
// A view asks here what the player may do, and reads what to draw from shown.stet.
import json { Json }
import storage
import ./clock
import ./playback { Playback }
import ./rules/guesses { Guess, agree, toggle }
import ./rules/places { Place }
import ./rules/season { Season }

pub type Save {
  pub readonly season: Season,
  pub readonly guesses: List<Guess> = [],
  // The last day on which the player put things back, which rubs out that day's tracks.
  put_back_on: Int? = none,
}
  claim agree(@guesses)

pub Save is Json

pub fn Save.new(season: Season) -> Save { Save { season } }

pub fn Save.was_put_back_on(self, day: Int) -> Bool { @put_back_on == day }

fn new_seed() -> Int { Random.below(1_000_000_000) }

var first_seed = new_seed()
live slot = storage.slot("bowerbird", Save(Season(@first_seed)))

// The game as this tab last heard of it. In the night, that's already the next morning.
pub live latest = @slot.value

pub live can_arrange = not clock.is_night and not @latest.season.is_over()
pub live can_put_back = not clock.is_night and @latest.season.can_put_back()

// Until it's saved, a first season would be another one in each tab, and after each reload.
task save_first_season {
  if @slot.found is none and not @slot.is_unreadable {
    change(@latest, _ => {})
  }
}

// Another tab can go on to another bird in the middle of a night.
task stop_watching_old_bird {
  run while clock.playing is some(playing) and playing.evening.seed != @latest.season.seed

  clock.skip_to_dawn()
}

type Outdated {}

// A frozen tab misses what the others save, and a question can stay open while they play on. So a
// change is only made to the game that the player saw. Otherwise this tab just catches up.
fn change(seen: Save, make_change: pure fn(edit Save)) {
  @slot.change(it => if it == seen { make_change(edit it) } else { fail Outdated {} }) catch _ {
    @slot.read_again()
  }
}

pub fn rearrange(from: Place, to: Place) { change(@latest, it => it.season.rearrange(from, to)) }

pub fn replace_wilted() {
  change(@latest, it => {
    for place in places.all() { it.season.freshen(place) }
  })
}

pub fn put_back() {
  if not @can_put_back { return }
  change(@latest, it => {
    it.season.put_back()
    it.put_back_on = it.season.day()
  })
}

// The notes stay open through the last night, until the page shows the ending.
pub fn toggle_guess(guess: Guess) {
  if clock.is_night or not @latest.season.is_over() {
    change(@latest, it => toggle(edit it.guesses, guess))
  }
}

pub fn begin_season(leaving: Save) {
  clock.skip_to_dawn()
  next = Season(new_seed())
  change(leaving, it => it = Save(next))
}

// The whole night is saved at once, so a reload in the middle of it lands on the next morning.
pub fn spend_night() {
  if not @can_arrange { return }
  evening = copy @latest.season
  change(@latest, it => it.season.end_day())

  // If this tab was behind, another may have spent the night instead, or gone on to another bird.
  if @latest.season.seed != evening.seed { return }
  night = copy (@latest.season.nights.get(evening.nights.size) else return)
  clock.act_out(Playback { evening, night })
}
