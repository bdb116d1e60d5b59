// The game in progress, which is kept in the browser.
import json { Json }
import storage
import ./places { Place }
import ./season { Season }

pub data Save { season: Season }
pub Save is Json

var first_seed = Random.below(1_000_000_000)
live saved = storage.slot("bowerbird", Save { season: Season(@first_seed) })

pub live current = @saved.value.season
pub live can_arrange = not @current.is_over()

pub fn rearrange(from: Place, to: Place) { @saved.change(it => it.season.rearrange(from, to)) }
