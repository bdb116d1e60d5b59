// The female, in the picture of the stage, once she has chosen him.
import ./bird_art { Bird }
import ./wish_art { heart_outline }

pub view Bride() {
  <g class="bride">
    <g transform="translate(524 586) scale(-0.9 0.9)"><Bird plumage={:olive}/></g>
    for i in 0..3 {
      <g transform="translate({528 + i * 18} {556 - i % 2 * 14})">
        <path class="heart" d={heart_outline} style.animation-delay="{-i}s"/>
      </g>
    }
  </g>
}
