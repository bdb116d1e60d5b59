// The line under the picture, which says what to do next and has the day's buttons.
import icons { Icon }
import ./game
import ./hand
import ./rules/season { eve_of, last_day }

pub view Controls(is_at_stage: Bool) {
  live threw_out = game.current.nights.last() is some(night) and not night.rejected().is_empty()

  <div class="controls">
    <p class="hint" role="status">
      if game.was_put_back and @threw_out and not game.is_night {
        "What he threw out stays on his heap. "
      }
      if is_at_stage { {hint()} }
    </p>
    if not game.current.is_over() { <Buttons/> }
  </div>
}

// Skipping has a button of its own, so that a late click on it can't spend another night. Putting
// back has a berth of its own for the same reason, which also keeps the focus when its button goes.
view Buttons() {
  live wilted = game.ground.count_wilted()

  <div class="buttons" tabindex="-1">
    if game.is_night {
      <button on.click={game.skip_to_dawn()}>"Skip to dawn"</button>
    } else if @wilted > 0 {
      <button on.click={if not is_stray(event) { game.replace_wilted() }}>
        <Icon name={icons.flower_2}/>"Replace {@wilted} wilted"
      </button>
    }
    <div class="berth" tabindex="-1">
      if game.can_put_back {
        <button on.click={put_back()}>"Put it back my way"</button>
      }
    </div>
    <button class="primary" aria-disabled={game.is_night} on.click={game.spend_night()}>
      <Icon name={icons.moon}/>"Let night fall"
    </button>
  </div>
}

// At dawn, replacing takes the place of skipping, so a click or a tap just then was meant to skip.
// A key's click, whose count is 0, can't have missed.
fn is_stray(click: PointerEvent) -> Bool { game.is_daybreak and click.click_count > 0 }

fn put_back() {
  hand.let_go()
  game.put_back()
}

fn hint() -> Text {
  if game.is_night { return "Hush. He's at work." }
  if game.current.is_over() {
    return "The season is over. See it through her eyes, or look in on the young males."
  }

  if hand.held_item is some(item) { return "Where should the {item.name()} go?" }
  if game.ground.has_wilted_outside_basket() {
    return "Anything wilted will cost him a move to throw out, unless you replace it."
  }

  if game.current.day() == eve_of(last_day) {
    return "She chooses at dawn, so this is your last chance to help."
  }

  match game.ground.count_in_basket() {
    0 => "Your basket is empty. Move anything you like, or let him have his say."
    1..=3 => "What's still in your basket at dusk goes back to the forest."
    else => "Drag your finds onto the stage, or tap one and then a spot. Or leave one on the gift leaf for him to place."
  }
}
