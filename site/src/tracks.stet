// The tracks that show, by day, what he did last night.
import ./art/item_art { ItemArt, scale_for }
import ./art/numbering { number_radius, place_numbers }
import ./art/plan { Point }
import ./art/track { Track, tracks_of }
import ./rules/moves { Move }
import ./rules/night { Night }
import ./shown

pub view Tracks() {
  if shown.was_put_back { return }

  night = shown.season.nights.last() else return
  tracks = tracks_of(night, shown.season.heap.size - night.rejected().size)
  remaining =
    List.filled_by(tracks.size, i => i).filter(i => not is_rubbed_out(night.moves[i], night))

  // Rubbing one out doesn't move the other numbers, and no track is drawn over a number.
  numbers = place_numbers(tracks)

  for i in remaining { <TrackArt move={night.moves[i]} track={tracks[i]}/> }
  for i in remaining { <MoveNumber at={numbers[i]} number={i + 1}/> }
}

// A track is rubbed out when the player changes what's at its start. A trade's starts at both ends.
fn is_rubbed_out(move: Move, night: Night) -> Bool {
  move.legs().any(leg => shown.ground.at(leg.from)?.id != night.dawn().at(leg.from)?.id)
}

view TrackArt(move: Move, track: Track) {
  <g class="track">
    if not move.is_trade() and shown.ground.at(move.from) is none { <Ghost move={move}/> }
    <path class="dots" d={track.path()}/>
    for i, tip in track.tips() key i { <Arrow tip={tip} heading={track.heading_at(tip)}/> }
  </g>
}

// A faint copy of the object, where he picked it up.
view Ghost(move: Move) {
  scale = scale_for(plan.radius_of(move.item.look.bulk))

  <g class="ghost-item" transform="translate({plan.point_of(move.from).pair()}) scale({scale})">
    <ItemArt item={move.item}/>
  </g>
}

view Arrow(tip: Point, heading: F64) {
  <path class="arrow" d="M-13-8L2 0-13 8z" transform="translate({tip.pair()}) rotate({heading})"/>
}

view MoveNumber(at: Point, number: Int) {
  <g class="move-number" transform="translate({at.pair()})">
    <circle r={number_radius}/><text dy="5.5">"{number}"</text>
  </g>
}
