// The tracks that show, by day, what he did last night.
import math
import ./art/item_art { ItemArt }
import ./art/plan { Point }
import ./game
import ./playback { Trip }
import ./rules/moves { Move }
import ./rules/places

const badge_radius = 12.0

pub view Trails() {
  if game.was_put_back { return }

  night = game.current.nights.last() else return
  trips = playback.trips(night, game.current.heap.size - night.rejected().size)

  for i, move in night.moves key i {
    // A track is rubbed out when the player covers its start. A trade's starts at both ends.
    is_covered =
      move.legs().any(leg => game.ground.at(leg.from)?.id != night.dawn().at(leg.from)?.id)
    if is_covered { continue }
    if move.partner is none {
      <Trail number={i + 1} move={move} trip={trips[i]}/>
    } else {
      <TradeTrail number={i + 1} trip={trips[i]}/>
    }
  }
}

view Trail(number: Int, move: Move, trip: Trip) {
  radius = plan.radius_of(move.item.look.bulk)
  bend = bend_of(trip, 70.0)
  start = step_toward(trip.from, bend, radius + 4.0)
  end = step_toward(trip.to, bend, radius + 8.0)

  <g class="trail">
    if game.ground.at(move.from) is none {
      <g class="ghost-item" transform="translate({trip.from.pair()}) scale({radius / 10.0})">
        <ItemArt item={move.item}/>
      </g>
    }
    <path class="track" d="M{start.pair()}Q{bend.pair()} {end.pair()}"/>
    <Arrow from={bend} tip={end}/>
    <Badge at={start} number={number}/>
  </g>
}

view TradeTrail(number: Int, trip: Trip) {
  track = trade_track(trip)

  <g class="trail">
    <path class="track" d="M{track.start.pair()}Q{track.bend.pair()} {track.end.pair()}"/>
    <Arrow from={track.bend} tip={track.start}/>
    <Arrow from={track.bend} tip={track.end}/>
    <Badge at={track.badge_point()} number={number}/>
  </g>
}

view Arrow(from: Point, tip: Point) {
  <path
    class="arrow"
    d="M-13-8L2 0-13 8z"
    transform="translate({tip.pair()}) rotate({degrees(from, tip)})"
  />
}

view Badge(at: Point, number: Int) {
  <g transform="translate({at.pair()})">
    <circle r={badge_radius}/><text dy="5.5">"{number}"</text>
  </g>
}

data Curve { start: Point, bend: Point, end: Point }

// This swings wider, so that its number fits between its two arrows.
fn trade_track(trip: Trip) -> Curve {
  bend = bend_of(trip, 110.0)
  Curve {
    start: step_toward(trip.from, bend, plan.radius_of(:large)),
    bend,
    end: step_toward(trip.to, bend, plan.radius_of(:large)),
  }
}

// `share` goes from 0 at the start to 1 at the end.
fn Curve.at(self, share: F64) -> Point {
  (a, b, c) = ((1.0 - share) * (1.0 - share), 2.0 * share * (1.0 - share), share * share)
  Point { x: a * @start.x + b * @bend.x + c * @end.x, y: a * @start.y + b * @bend.y + c * @end.y }
}

// A number on an object would seem to belong to it. So it slides from the middle of the track until
// it's clear of them all, or else to where there's most room. It stops short of the arrows.
fn Curve.badge_point(self) -> Point {
  steps = List.filled_by(31, i => i - 15).sorted_by(step => step.abs())
  points = steps.map(step => @at(0.5 + 0.02 * F64(step)))
  points.min_by(point => overlap_at(point)) else panic("there are points to choose from")
}

// Returns how far a number at this point would reach into a large object in the nearest place.
fn overlap_at(point: Point) -> F64 {
  reach = plan.radius_of(:large) + badge_radius
  var deepest = 0.0
  for place in places.all() {
    deepest = max(deepest, reach - plan.point_of(place).distance_to(point))
  }

  deepest
}

// A track curves, so that even one between neighbors has room to be seen.
fn bend_of(trip: Trip, depth: F64) -> Point {
  (dx, dy) = (trip.to.x - trip.from.x, trip.to.y - trip.from.y)
  swing = (if dx > 0.0 { depth } else { -depth }) / trip.from.distance_to(trip.to)
  trip.from.shifted(dx / 2.0 + dy * swing, dy / 2.0 - dx * swing)
}

fn step_toward(from: Point, to: Point, distance: F64) -> Point {
  share = distance / from.distance_to(to)
  from.shifted((to.x - from.x) * share, (to.y - from.y) * share)
}

fn degrees(from: Point, to: Point) -> F64 { (to.y - from.y).atan2(to.x - from.x) * 180.0 / math.pi }
