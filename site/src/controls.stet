// The line under the picture, which says what to do next.
import ./game
import ./hand

pub view Controls() {
  <div class="controls">
    <p class="hint" role="status">{hint()}</p>
  </div>
}

fn hint() -> Text {
  if hand.held_item is some(item) { return "Where should the {item.name()} go?" }
  match game.current.ground.count_in_basket() {
    0 => "Your basket is empty. Move anything you like, or let him have his say."
    else => "Drag your finds onto the stage, or tap one and then a spot. He'll place what you leave on the gift leaf."
  }
}
