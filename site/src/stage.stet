// The picture of the stage, where the player arranges things.
import ./arrows { Direction }
import ./art/bird_art { Bird }
import ./art/bride_art { Bride }
import ./art/item_art { ItemArt, scale_for }
import ./art/plan { Point }
import ./art/scenery { Clearing }
import ./art/wish_art { WishMark }
import ./chalk { Chalk }
import ./clock
import ./game
import ./hand
import ./pieces { Piece, pieces_of }
import ./rules/places { Place, basket_start, place_count }
import ./rules/visitor
import ./shown
import ./tracks { Tracks }
import ./wording
import ./young_males { Onlookers }

pub view Stage() {
  // allow(a11y): The click here is for near misses. Each place is a button with its own keys.
  <svg
    class="scene stage"
    class.open={game.can_arrange}
    class.night={clock.is_night}
    class.holding={hand.held is not none}
    viewBox="0 0 {plan.width} {plan.height}"
    role="group"
    aria-label="The stage, the gift leaf and your basket"
    on.pointerdown={press(event)}
    on.pointermove={hand.move_to(event.id, point_in_picture(event), event.width / plan.width)}
    on.pointerup={hand.release(event.id)}
    on.pointercancel={hand.let_go()}
    on.click={hand.click(plan.place_near(point_in_picture(event)))}
  >
    <g aria-hidden="true"><Clearing/><Chalk/></g>
    <Places/>
    <g class="actors" aria-hidden="true">
      <rect class="darkness" width={plan.width} height={plan.height}/>
      <Fireflies/>
      for piece in pieces_of(shown.ground, shown.heap) { <Lying piece={piece}/> }
      if shown.wish is some(wish) {
        <WishMark color={wish.color} at={plan.point_of(wish.spot)} radius={40.0}/>
      }
      if not clock.is_night {
        <g class="tracks"><Tracks/></g>
        <Onlookers/>
      }
      if visitor.is_won(shown.season) { <Bride/> }
      <Owner/>
      <Dragged/>
    </g>
  </svg>
}

fn point_in_picture(event: PointerEvent) -> Point {
  Point { x: event.x * plan.width / event.width, y: event.y * plan.height / event.height }
}

fn press(event: PointerEvent) {
  if event.button == 0 { hand.press_at(event.id, point_in_picture(event)) }
}

// The Tab key stops at just one of the places, and the arrow keys reach the others.
view Places() {
  var tab_stop: Place = basket_start

  fn use_key(place: Place, event: KeyEvent) {
    match event.key {
      "Enter" | " " => hand.choose(place)
      "ArrowLeft" => step(place, :left)
      "ArrowRight" => step(place, :right)
      "ArrowUp" => step(place, :up)
      "ArrowDown" => step(place, :down)
      else => return
    }

    event.prevent_default()
  }

  for place in 0..place_count {
    <g
      id="place-{place}"
      class="place"
      class.filled={shown.ground.at(place) is not none}
      class.target={hand.drop_target == place}
      transform="translate({plan.point_of(place).pair()})"
      role="button"
      tabindex={if place == @tab_stop { 0 } else { -1 }}
      aria-label={wording.place_label(shown.ground, place, shown.wish)}
      aria-pressed={hand.held == place}
      on.click={
        // A screen reader's click has no position, so the picture's own handler won't do.
        event.stop_propagation()
        hand.click(place)
      }
      on.focus={@tab_stop = place}
      on.keydown={use_key(place, event)}
    >
      <circle class="ring" r="33"/>
      <circle class="hollow" r="7"/>
    </g>
  }
}

fn step(from: Place, direction: Direction) {
  Window.focus("place-{arrows.neighbor(from, direction) else return}")
}

view Lying(piece: Piece) {
  live is_held = piece.place is not none and piece.place == hand.held
  live at = if @is_held { hand.dragged_to else piece.at } else { piece.at }

  <g
    class="piece"
    class.discarded={piece.place is none}
    class.held={@is_held}
    class.dragged={@is_held and hand.dragged_to is not none}
    style.transform="translate({@at.x}px, {@at.y}px) scale({scale_for(piece.radius)})"
  >
    <g><ItemArt item={piece.item}/></g>
    if piece.item.is_wilted() and piece.place is not none { <circle class="wilt-mark" r="12"/> }
  </g>
}

view Owner() {
  <g class="owner" style.transform="translate({shown.pose.at.x}px, {shown.pose.at.y}px)">
    <circle class="moonlight" r="78"/>
    <g class="facing" class.right={shown.pose.faces_right}><Bird plumage={:satin}/></g>
  </g>
}

view Fireflies() {
  if clock.is_night {
    for i in 0..16 {
      <circle
        class="firefly"
        cx={i * 367 % 940 + 10}
        cy={i * 211 % 690 + 15}
        r="2.5"
        style.animation-delay="{i * 170}ms"
      />
    }
  }
}

// An object that's being dragged is drawn again here, so that it passes over all the others.
view Dragged() {
  at = hand.dragged_to else return
  item = hand.held_item else return

  <g transform="translate({at.pair()}) scale({scale_for(plan.radius_of(item.look.bulk))})">
    <ItemArt item={item}/>
  </g>
}
