// A small picture of a display.
import ../rules/ground { Display }
import ./item_art { LookArt, scale_for }
import ./plan

// The objects are drawn larger than life, or the small ones would be specks.
const exaggeration = 1.25

pub view Miniature(display: Display, caption: Str) {
  <figure class="miniature">
    <svg viewBox="0 40 {plan.width} 540" role="img" aria-label={describe(display)}>
      <path class="mat" d={plan.stage_outline()}/>
      <path
        class="avenue"
        d="M452 575q-26-50 6-92M436 575q-26-44-2-80M508 575q26-50-6-92M524 575q26-44 2-80"
      />
      for spot, held in display key spot {
        look = held else continue
        scale = scale_for(plan.radius_of(look.bulk) * exaggeration)
        <g data-spot={spot} transform="translate({plan.point_of(spot).pair()}) scale({scale})">
          <LookArt look={look}/>
        </g>
      }
    </svg>
    <figcaption>{caption}</figcaption>
  </figure>
}

fn describe(display: Display) -> Text {
  "A stage with {display.count(look => look is not none).with_noun("object", "objects")}"
}
