// The marks of a wish, which are in the color that she wishes for.
import ../rules/items { Color }
import ./plan { Point }

pub const heart_outline = "M0 10C-20-4-8-18 0-7 8-18 20-4 0 10"

// A ring with a heart on its rim. It's drawn over the objects, so that nothing can hide it.
pub view WishMark(color: Color, at: Point, radius: F64) {
  <g class="wish-mark tint-{color.name}" transform="translate({at.pair()})">
    <circle class="edging" r={radius}/>
    <circle class="band" r={radius}/>
    <g transform="translate(0 {-radius}) scale(1.4)"><Heart/></g>
  </g>
}

// A small heart, to go beside the words for a wish.
pub view WishIcon(color: Color) {
  <svg class="wish-icon tint-{color.name}" viewBox="-14 -15 28 28" aria-hidden="true"><Heart/></svg>
}

view Heart() {
  <path class="heart" d={heart_outline}/>
}
