// The tracks that show, by day, what he did last night.
import math
import ./art/item_art { ItemArt }
import ./art/plan { Point }
import ./game
import ./playback { Trip }
import ./rules/moves { Move }

pub view Trails() {
  if game.was_put_back { return }

  night = game.current.nights.last() else return
  trips = playback.trips(night, game.current.heap.size - night.rejected().size)

  for i, move in night.moves key i {
    // A track is rubbed out when the player covers its start. A trade's starts at both ends.
    is_covered =
      move.legs().any(leg => game.ground.at(leg.from)?.id != night.dawn().at(leg.from)?.id)
    if is_covered { continue }
    if move.partner is none {
      <Trail number={i + 1} move={move} trip={trips[i]}/>
    } else {
      <TradeTrail number={i + 1} trip={trips[i]}/>
    }
  }
}

view Trail(number: Int, move: Move, trip: Trip) {
  radius = plan.radius_of(move.item.look.bulk)
  bend = bend_of(trip, 70.0)
  start = step_toward(trip.from, bend, radius + 4.0)
  end = step_toward(trip.to, bend, radius + 8.0)

  <g class="trail">
    if game.ground.at(move.from) is none {
      <g class="ghost-item" transform="translate({trip.from.pair()}) scale({radius / 10.0})">
        <ItemArt item={move.item}/>
      </g>
    }
    <path class="track" d="M{start.pair()}Q{bend.pair()} {end.pair()}"/>
    <Arrow from={bend} tip={end}/>
    <Badge at={start} number={number}/>
  </g>
}

// This swings wider, so that its number fits between its two arrows.
view TradeTrail(number: Int, trip: Trip) {
  bend = bend_of(trip, 110.0)
  start = step_toward(trip.from, bend, plan.radius_of(:large))
  end = step_toward(trip.to, bend, plan.radius_of(:large))
  middle = Point {
    x: (start.x + 2.0 * bend.x + end.x) / 4.0,
    y: (start.y + 2.0 * bend.y + end.y) / 4.0,
  }

  <g class="trail">
    <path class="track" d="M{start.pair()}Q{bend.pair()} {end.pair()}"/>
    <Arrow from={bend} tip={start}/>
    <Arrow from={bend} tip={end}/>
    <Badge at={middle} number={number}/>
  </g>
}

view Arrow(from: Point, tip: Point) {
  <path
    class="arrow"
    d="M-13-8L2 0-13 8z"
    transform="translate({tip.pair()}) rotate({degrees(from, tip)})"
  />
}

view Badge(at: Point, number: Int) {
  <g transform="translate({at.pair()})"><circle r="12"/><text dy="5.5">"{number}"</text></g>
}

// A track curves, so that even one between neighbors has room to be seen.
fn bend_of(trip: Trip, depth: F64) -> Point {
  (dx, dy) = (trip.to.x - trip.from.x, trip.to.y - trip.from.y)
  swing = (if dx > 0.0 { depth } else { -depth }) / trip.from.distance_to(trip.to)
  trip.from.shifted(dx / 2.0 + dy * swing, dy / 2.0 - dx * swing)
}

fn step_toward(from: Point, to: Point, distance: F64) -> Point {
  share = distance / from.distance_to(to)
  from.shifted((to.x - from.x) * share, (to.y - from.y) * share)
}

fn degrees(from: Point, to: Point) -> F64 { (to.y - from.y).atan2(to.x - from.x) * 180.0 / math.pi }
