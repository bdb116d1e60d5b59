// The last dawn, and the way on to another season.
import icons { Icon }
import widgets/dialog
import ./clock
import ./game
import ./rules/guesses { secret_count }
import ./rules/visitor { is_won, latest_stay }
import ./rules/wishes { wish_count }
import ./shown

pub view Outcome() {
  live right = shown.guesses.count(guess => guess.is_right(shown.season.taste))

  <section class="outcome" class.won={is_won(shown.season)}>
    if is_won(shown.season) {
      <h2>"She stays!"</h2>
      <p>"She steps into the avenue, and he takes all the credit."</p>
    } else {
      <h2>"She flies on"</h2>
      <p>"There's another bower down the gully. He blames you."</p>
    }
    if shown.season.has_wishes() and latest_stay(shown.season) is some(stay) {
      <p>"You granted {stay.granted} of her {wish_count} wishes."</p>
    }
    if shown.guesses.is_empty() {
      <p>"His secrets are all in your notes now."</p>
    } else {
      <p>"You worked out {@right} of his {secret_count} secrets. They're all in your notes now."</p>
    }
    <button class="primary" on.click={await start_over()}>"Help another bird"</button>
  </section>
}

pub view StartOver() {
  <button class="ghost small" aria-label="Start over" on.click={await start_over()}>
    <Icon name={icons.rotate_ccw}/><span class="wide-only">"Start over"</span>
  </button>
  <dialog.ConfirmDialog/>
}

fn start_over() {
  detail = "This stage and your notes will be lost, and the next bird will have a taste of his own."
  leaving = copy game.latest
  is_sure = (not clock.is_night and leaving.season.is_over())
    or await dialog.confirm(
      "Leave this bird?",
      detail: detail,
      accept: "Leave him",
      is_destructive: true,
    )
  if is_sure { game.begin_season(leaving) }
}
