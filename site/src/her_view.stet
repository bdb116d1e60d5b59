// The stage as the female sees it, from between the walls of the avenue.
import ./art/bird_art { Bird }
import ./art/her_scenery { Forest, NearWalls }
import ./art/item_art { ItemArt, scale_for }
import ./art/perspective { Sight, even_spread }
import ./art/plan { height, width }
import ./art/wish_art { WishMark }
import ./shown
import ./wording { wish_name }

pub view HerView() {
  live seen = perspective.sights(shown.ground)
  live pride = shown.season.taste.pride(shown.ground)
  live shown_off = @seen.first_where(sight => sight.spot == @pride)
  live wish_words = shown.wish.map(wish => ". She wishes for {wish_name(wish)}.") else ""

  <div class="frame">
    <svg
      class="scene"
      viewBox="0 0 {width} {height}"
      role="img"
      aria-label="The stage, seen from the avenue{@wish_words}"
    >
      <Forest/>
      <Dancer x={(@shown_off?.at.x else 480.0).clamp(270.0, 690.0)}/>
      for sight in @seen {
        <Seen sight={sight} is_shown_off={sight.spot == @pride}/>
      }
      <NearWalls/>
      <WishedSpot/>
    </svg>
    <p class="caption">
      <span>{evenness(@seen)}</span>
      if @shown_off is some(sight) {
        <span>"Of all of it, he's proudest of the {sight.item.name()}."</span>
      }
    </p>
  </div>
}

fn evenness(seen: [Sight]) -> Text {
  spread = perspective.spread(seen) else return "There's hardly anything to look at yet."
  if spread < even_spread {
    return "From here everything looks about the same size. It's a fine illusion."
  }

  "From here the biggest thing looks {spread.to_fixed(1)} times as wide as the smallest."
}

// He dances behind the back row, and bows toward the object that he's proudest of.
view Dancer(x: F64) {
  <g transform="translate({x} 102) scale({if x > 480.0 { -1.6 } else { 1.6 }} 1.6)">
    <Bird plumage={:satin} is_dancing={true}/>
  </g>
}

view Seen(sight: Sight, is_shown_off: Bool) {
  <g
    class="sight"
    transform="translate({sight.center().pair()}) scale({scale_for(sight.radius).to_fixed(2)})"
  >
    if is_shown_off { <circle class="halo" r="13"/> }
    <ItemArt item={sight.item}/>
  </g>
}

// The ring goes around whatever is in the spot.
view WishedSpot() {
  wish = shown.wish else return
  bulk = shown.ground.at(wish.spot)?.look.bulk else :small

  <WishMark
    color={wish.color}
    at={perspective.center_of(wish.spot, bulk)}
    radius={perspective.radius_of(wish.spot, bulk) + 10.0}
  />
}
