// The player's hand. An object can be dragged, or picked up by one press and put down by another.
import ./art/plan { Point }
import ./clock
import ./game
import ./rules/places { Place }
import ./shown

// A press that travels no more of the screen's pixels than this is a click with a shaky hand.
const drag_threshold = 12.0

data Press { pointer: Int, place: Place, start: Point }

// The place of the object that has been picked up.
pub var held: Place? = none

// Where that object is, if it's being dragged.
pub var dragged_to: Point? = none

var press: Press? = none

// A browser follows a drag with a click, which mustn't pick the object up again.
var was_dragged = false

pub live held_item = if @held is some(place) { shown.ground.at(place) } else { none }
pub live drop_target = if @dragged_to is some(at) { plan.place_near(at) } else { none }

// The ground can change under the hand, as when another tab plays on, and night can fall.
task let_go_when_interrupted {
  restart on shown.ground, clock.is_night

  let_go()
}

pub fn let_go() {
  @held = none
  @dragged_to = none
  @press = none
}

// Picks up what's in a place, or puts down there what's being held.
pub fn choose(place: Place) {
  if not game.can_arrange { return }
  if @held is some(from) {
    let_go()
    game.rearrange(from, place)
  } else if shown.ground.at(place) is not none {
    @held = place
  }
}

pub fn click(target: Place?) {
  if not @was_dragged { choose_or_let_go(target) }
  @was_dragged = false
}

fn choose_or_let_go(target: Place?) {
  if target is some(place) { choose(place) } else { let_go() }
}

pub fn press_at(pointer: Int, at: Point) {
  // A second finger doesn't take over from one that's dragging.
  if @dragged_to is not none { return }
  @was_dragged = false
  place = plan.place_near(at) else return
  if game.can_arrange and shown.ground.at(place) is not none {
    @press = Press { pointer, place, start: at }
  }
}

// `zoom` is how many of the screen's pixels there are to each of the picture's units.
pub fn move_to(pointer: Int, at: Point, zoom: F64) {
  pressed = @press else return
  if pressed.pointer != pointer { return }
  if @dragged_to is not none or at.distance_to(pressed.start) * zoom > drag_threshold {
    @held = pressed.place
    @dragged_to = at
    @was_dragged = true
  }
}

pub fn release(pointer: Int) {
  if @press?.pointer != pointer { return }
  @press = none
  if @dragged_to is not none { choose_or_let_go(@drop_target) }
}
