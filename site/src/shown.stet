// The game as the player sees it, which is what every view should read. By day that's the saved
// game. A night is saved before it's acted out, so until dawn these don't give away how it ends.
import ./clock
import ./game
import ./playback { at_rest }

// In the night, this stays as it was at dusk.
pub live season = clock.playing?.evening else game.latest.season

// These keep up with his moves, so read them here and not from `season`.
pub live ground = clock.playing?.ground() else @season.ground
pub live heap = clock.playing?.heap() else @season.heap
pub live pose = clock.playing?.pose() else at_rest

pub live wish = @season.wish_on(@season.day())
pub live guesses = game.latest.guesses
pub live was_put_back = game.latest.was_put_back_on(@season.day())
