// The tracks that show, by day, what he did last night.
import math
import ./art/item_art { ItemArt }
import ./art/plan { Point }
import ./game
import ./playback { Trip }
import ./rules/items { Bulk }
import ./rules/moves { Move }
import ./rules/places

const badge_radius = 12.0

pub view Trails() {
  if game.was_put_back { return }

  night = game.current.nights.last() else return
  trips = playback.trips(night, game.current.heap.size - night.rejected().size)

  tracks = List.filled_by(trips.size, i => track_of(night.moves[i], trips[i]))
  numbers = place_numbers(tracks)

  for i, move in night.moves key i {
    // A track is rubbed out when the player covers its start. A trade's starts at both ends.
    is_covered =
      move.legs().any(leg => game.ground.at(leg.from)?.id != night.dawn().at(leg.from)?.id)
    if is_covered { continue }
    <g class="trail">
      <Trail move={move} track={tracks[i]}/>
      <Badge at={numbers[i]} number={i + 1}/>
    </g>
  }
}

view Trail(move: Move, track: Track) {
  if not track.is_trade and game.ground.at(move.from) is none {
    scale = plan.radius_of(move.item.look.bulk) / 10.0
    <g class="ghost-item" transform="translate({plan.point_of(move.from).pair()}) scale({scale})">
      <ItemArt item={move.item}/>
    </g>
  }
  <path class="track" d="M{track.start.pair()}Q{track.bend.pair()} {track.end.pair()}"/>
  if track.is_trade { <Arrow from={track.bend} tip={track.start}/> }
  <Arrow from={track.bend} tip={track.end}/>
}

view Arrow(from: Point, tip: Point) {
  <path
    class="arrow"
    d="M-13-8L2 0-13 8z"
    transform="translate({tip.pair()}) rotate({degrees(from, tip)})"
  />
}

view Badge(at: Point, number: Int) {
  <g transform="translate({at.pair()})">
    <circle r={badge_radius}/><text dy="5.5">"{number}"</text>
  </g>
}

data Track { start: Point, bend: Point, end: Point, is_trade: Bool = false }

fn track_of(move: Move, trip: Trip) -> Track {
  if move.partner is none { plain_track(trip, move.item.look.bulk) } else { trade_track(trip) }
}

fn plain_track(trip: Trip, bulk: Bulk) -> Track {
  bend = bend_of(trip, 70.0)
  Track {
    start: step_toward(trip.from, bend, plan.radius_of(bulk) + 4.0),
    bend,
    end: step_toward(trip.to, bend, plan.radius_of(bulk) + 8.0),
  }
}

// This swings wider, so that its number fits between its two arrows.
fn trade_track(trip: Trip) -> Track {
  bend = bend_of(trip, 110.0)
  Track {
    start: step_toward(trip.from, bend, plan.radius_of(:large)),
    bend,
    end: step_toward(trip.to, bend, plan.radius_of(:large)),
    is_trade: true,
  }
}

// `share` goes from 0 at the start to 1 at the end.
fn Track.at(self, share: F64) -> Point {
  (a, b, c) = ((1.0 - share) * (1.0 - share), 2.0 * share * (1.0 - share), share * share)
  Point { x: a * @start.x + b * @bend.x + c * @end.x, y: a * @start.y + b * @bend.y + c * @end.y }
}

// Returns where each track's number goes.
fn place_numbers(tracks: [Track]) -> List<Point> {
  tracks.map(track => if track.is_trade { track.badge_point() } else { track.start })
}

// A number on an object would seem to belong to it. So it slides from the middle of the track until
// it's clear of them all, or else to where there's most room. It stops short of the arrows.
fn Track.badge_point(self) -> Point {
  steps = List.filled_by(31, i => i - 15).sorted_by(step => step.abs())
  points = steps.map(step => @at(0.5 + 0.02 * F64(step)))
  points.min_by(point => overlap_at(point)) else panic("there are points to choose from")
}

// Returns how far a number at this point would reach into a large object in the nearest place.
fn overlap_at(point: Point) -> F64 {
  reach = plan.radius_of(:large) + badge_radius
  var deepest = 0.0
  for place in places.all() {
    deepest = max(deepest, reach - plan.point_of(place).distance_to(point))
  }

  deepest
}

// A track curves, so that even one between neighbors has room to be seen.
fn bend_of(trip: Trip, depth: F64) -> Point {
  (dx, dy) = (trip.to.x - trip.from.x, trip.to.y - trip.from.y)
  swing = (if dx > 0.0 { depth } else { -depth }) / trip.from.distance_to(trip.to)
  trip.from.shifted(dx / 2.0 + dy * swing, dy / 2.0 - dx * swing)
}

fn step_toward(from: Point, to: Point, distance: F64) -> Point {
  share = distance / from.distance_to(to)
  from.shifted((to.x - from.x) * share, (to.y - from.y) * share)
}

fn degrees(from: Point, to: Point) -> F64 { (to.y - from.y).atan2(to.x - from.x) * 180.0 / math.pi }
