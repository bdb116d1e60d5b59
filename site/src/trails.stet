// The tracks that show, by day, what he did last night.
import math
import ./art/item_art { ItemArt }
import ./art/plan { Point }
import ./game
import ./playback { Trip }
import ./rules/moves { Move }

pub view Trails() {
  night = game.current.nights.last() else return
  trips = playback.trips(night, game.current.heap.size - night.rejected().size)

  for i, move in night.moves key i {
    // A track is rubbed out when the player covers its start.
    is_covered = game.ground.at(move.from)?.id != night.dawn().at(move.from)?.id
    if not is_covered { <Trail number={i + 1} move={move} trip={trips[i]}/> }
  }
}

view Trail(number: Int, move: Move, trip: Trip) {
  radius = plan.radius_of(move.item.look.bulk)
  bend = bend_of(trip)
  start = step_toward(trip.from, bend, radius + 4.0)
  end = step_toward(trip.to, bend, radius + 8.0)

  <g class="trail">
    if game.ground.at(move.from) is none {
      <g class="ghost-item" transform="translate({trip.from.pair()}) scale({radius / 10.0})">
        <ItemArt item={move.item}/>
      </g>
    }
    <path class="track" d="M{start.pair()}Q{bend.pair()} {end.pair()}"/>
    <path
      class="arrow"
      d="M-13-8L2 0-13 8z"
      transform="translate({end.pair()}) rotate({degrees(bend, trip.to)})"
    />
    <g transform="translate({start.pair()})"><circle r="12"/><text dy="5.5">"{number}"</text></g>
  </g>
}

// A track curves, so that even one between neighbors has room to be seen.
fn bend_of(trip: Trip) -> Point {
  (dx, dy) = (trip.to.x - trip.from.x, trip.to.y - trip.from.y)
  swing = (if dx > 0.0 { 70.0 } else { -70.0 }) / trip.from.distance_to(trip.to)
  trip.from.shifted(dx / 2.0 + dy * swing, dy / 2.0 - dx * swing)
}

fn step_toward(from: Point, to: Point, distance: F64) -> Point {
  share = distance / from.distance_to(to)
  from.shifted((to.x - from.x) * share, (to.y - from.y) * share)
}

fn degrees(from: Point, to: Point) -> F64 { (to.y - from.y).atan2(to.x - from.x) * 180.0 / math.pi }
