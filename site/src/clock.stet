// The clock that acts out a night, a beat at a time. It knows nothing of the save.
import ./playback { Playback }

// stage.css gives the bird a little less than this to get anywhere.
const beat_length = 850ms

// This outlasts a double click that begins half a second after dawn.
const daybreak_length = 800ms

pub var playing: Playback? = none
pub live is_night = @playing is not none

pub action act_out(start: Playback) {
  skip if running

  for beat in 0..=start.last_beat() {
    @playing = Playback { ..start, beat }
    await sleep(beat_length)
  }

  break_day()
}

pub fn skip_to_dawn() {
  act_out.stop()
  if @is_night { break_day() }
}

action break_day() {
  restart if running

  @playing = none
  await sleep(daybreak_length)
}

// At dawn another button takes the place of skipping, so a click or a tap just then was meant to
// skip. A key's click, whose count is 0, can't have missed.
pub fn is_late_skip(click: PointerEvent) -> Bool { break_day.running and click.click_count > 0 }
