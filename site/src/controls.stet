// The line under the picture, which says what to do next and has the day's buttons.
import icons { Icon }
import ./clock
import ./game
import ./hand
import ./rules/season { eve_of, last_day }
import ./shown

pub view Controls(is_at_stage: Bool) {
  <div class="controls">
    <p class="hint" role="status">{hint(is_at_stage)}</p>
    if not shown.season.is_over() { <Buttons/> }
  </div>
}

// Skipping has a button of its own, so that a late click on it can't spend another night. Putting
// back has a berth of its own for the same reason, which also keeps the focus when its button goes.
view Buttons() {
  live wilted = shown.ground.count_wilted()

  <div class="buttons" tabindex="-1">
    if clock.is_night {
      <button on.click={clock.skip_to_dawn()}>"Skip to dawn"</button>
    } else if @wilted > 0 {
      <button on.click={if not clock.is_late_skip(event) { game.replace_wilted() }}>
        <Icon name={icons.flower_2}/>"Replace {@wilted} wilted"
      </button>
    }
    <div class="berth" tabindex="-1">
      if game.can_put_back {
        <button on.click={put_back()}>"Put it back my way"</button>
      }
    </div>
    <button class="primary" aria-disabled={clock.is_night} on.click={game.spend_night()}>
      <Icon name={icons.moon}/>"Let night fall"
    </button>
  </div>
}

fn put_back() {
  hand.let_go()
  game.put_back()
}

// Only the stage gets advice, but things can be put back from any tab.
fn hint(is_at_stage: Bool) -> Text {
  rest = if is_at_stage { advice() } else { "" }
  if was_put_back_but_for_throws() { "What he threw out stays on his heap. {rest}" } else { rest }
}

fn was_put_back_but_for_throws() -> Bool {
  night = shown.season.nights.last() else return false
  shown.was_put_back and not clock.is_night and not night.rejected().is_empty()
}

fn advice() -> Text {
  if clock.is_night { return "Hush. He's at work." }
  if shown.season.is_over() {
    return "The season is over. See it through her eyes, or look in on the young males."
  }

  if hand.held_item is some(item) { return "Where should the {item.name()} go?" }
  if shown.ground.has_wilted_outside_basket() {
    return "Anything wilted will cost him a move to throw out, unless you replace it."
  }

  if shown.season.day() == eve_of(last_day) {
    return "She chooses at dawn, so this is your last chance to help."
  }

  match shown.ground.count_in_basket() {
    0 => "Your basket is empty. Move anything you like, or let him have his say."
    1..=3 => "What's still in your basket at dusk goes back to the forest."
    else => "Drag your finds onto the stage, or tap one and then a spot. Or leave one on the gift leaf for him to place."
  }
}
