// The picture of the stage.
import ./bird_art { Bird }
import ./game
import ./item_art { ItemArt }
import ./pieces { Piece, pieces_of }
import ./places { place_count }
import ./plan
import ./scenery { Clearing }

pub view Stage() {
  <svg class="scene" viewBox="0 0 {plan.width} {plan.height}" role="group" aria-label="The stage">
    <g aria-hidden="true">
      <Clearing/>
      for place in 0..place_count {
        at = plan.point_of(place)
        <circle class="hollow" cx={at.x} cy={at.y} r="7"/>
      }
      for piece in pieces_of(game.current.ground, game.current.heap) { <Lying piece={piece}/> }
      <g transform="translate({plan.perch.pair()})"><Bird plumage={:satin}/></g>
    </g>
  </svg>
}

view Lying(piece: Piece) {
  <g
    class="piece"
    style.transform="translate({piece.at.x}px, {piece.at.y}px) scale({piece.radius / 10.0})"
  >
    <ItemArt item={piece.item}/>
  </g>
}
