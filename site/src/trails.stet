// The tracks that show, by day, what he did last night.
import math
import ./art/item_art { ItemArt }
import ./art/plan { Point }
import ./game
import ./playback { Trip }
import ./rules/items { Bulk }
import ./rules/moves { Move }
import ./rules/places

const badge_radius = 12.0

// How close the middle of a number may come to that of another, and to the tip of its own arrow.
const badge_spacing = 25.0
const arrow_room = 25.0

// How far a number may reach over an arrow, or toward a spot, at each try to fit them all in.
const squeezes = [0.0, 4.0, 8.0, 12.0]

pub view Trails() {
  if game.was_put_back { return }

  night = game.current.nights.last() else return
  trips = playback.trips(night, game.current.heap.size - night.rejected().size)
  tracks = List.filled_by(trips.size, i => track_of(night.moves[i], trips[i]))

  // A track is rubbed out when the player covers its start. A trade's starts at both ends.
  shown = List.filled_by(tracks.size, i => i).filter(i => {
    night.moves[i].legs().all(leg => game.ground.at(leg.from)?.id == night.dawn().at(leg.from)?.id)
  })

  // Rubbing one out doesn't move the other numbers, and no track is drawn over a number.
  numbers = place_numbers(tracks)

  for i in shown {
    <g class="trail"><Trail move={night.moves[i]} track={tracks[i]}/></g>
  }
  for i in shown { <Badge at={numbers[i]} number={i + 1}/> }
}

view Trail(move: Move, track: Track) {
  if not track.is_trade and game.ground.at(move.from) is none {
    scale = plan.radius_of(move.item.look.bulk) / 10.0
    <g class="ghost-item" transform="translate({plan.point_of(move.from).pair()}) scale({scale})">
      <ItemArt item={move.item}/>
    </g>
  }
  <path class="track" d="M{track.start.pair()}Q{track.bend.pair()} {track.end.pair()}"/>
  if track.is_trade { <Arrow from={track.bend} tip={track.start}/> }
  <Arrow from={track.bend} tip={track.end}/>
}

view Arrow(from: Point, tip: Point) {
  <path
    class="arrow"
    d="M-13-8L2 0-13 8z"
    transform="translate({tip.pair()}) rotate({degrees(from, tip)})"
  />
}

view Badge(at: Point, number: Int) {
  <g class="move-number" transform="translate({at.pair()})">
    <circle r={badge_radius}/><text dy="5.5">"{number}"</text>
  </g>
}

data Track { start: Point, bend: Point, end: Point, is_trade: Bool = false }

fn track_of(move: Move, trip: Trip) -> Track {
  if move.partner is none { plain_track(trip, move.item.look.bulk) } else { trade_track(trip) }
}

fn plain_track(trip: Trip, bulk: Bulk) -> Track {
  bend = bend_of(trip, 70.0)
  Track {
    start: step_toward(trip.from, bend, plan.radius_of(bulk) + 4.0),
    bend,
    end: step_toward(trip.to, bend, plan.radius_of(bulk) + 8.0),
  }
}

// This swings wider, so that its number fits between its two arrows.
fn trade_track(trip: Trip) -> Track {
  bend = bend_of(trip, 110.0)
  Track {
    start: step_toward(trip.from, bend, plan.radius_of(:large)),
    bend,
    end: step_toward(trip.to, bend, plan.radius_of(:large)),
    is_trade: true,
  }
}

// `share` goes from 0 at the start to 1 at the end.
fn Track.at(self, share: F64) -> Point {
  (a, b, c) = ((1.0 - share) * (1.0 - share), 2.0 * share * (1.0 - share), share * share)
  Point { x: a * @start.x + b * @bend.x + c * @end.x, y: a * @start.y + b * @bend.y + c * @end.y }
}

// Returns where each track's number goes. Where they're crowded, the numbers come a little closer
// to the spots and the arrows, and never to each other.
fn place_numbers(tracks: [Track]) -> List<Point> {
  claim result.size == tracks.size and are_apart(result)

  for squeeze in squeezes {
    if spread(tracks.map(track => track.berths(squeeze)), []) is some(points) { return points }
  }

  panic("the tightest squeeze has room for any night")
}

spec fn are_apart(points: [Point]) -> Bool {
  every later in 0..points.size {
    every earlier in 0..later { points[earlier].distance_to(points[later]) >= 25.0 }
  }
}

// Gives each number that isn't yet placed the first of its berths that leaves room for the rest.
fn spread(berths: [List<Point>], placed: [Point]) -> List<Point>? {
  claim if are_apart(placed) and placed.size <= berths.size and result is some(points) {
    points.size == berths.size and are_apart(points)
  }

  choices = berths.get(placed.size) else return placed
  for point in choices {
    is_free = placed.all(other => other.distance_to(point) >= badge_spacing)
    if is_free and spread(berths, placed + [point]) is some(points) { return points }
  }

  none
}

// Returns where this track's number can go, with the best first. A plain move's belongs at its
// start. Anywhere else, a number on an object would seem to belong to it. So it slides from the
// middle of the track until it's clear of them all, or else to where there's most room. It stops
// short of the arrows.
fn Track.berths(self, squeeze: F64) -> List<Point> {
  steps = List.filled_by(31, i => i - 15).sorted_by(step => step.abs())
  tips: List<Point> = if @is_trade { [@start, @end] } else { [@end] }
  points = steps
    .map(step => @at(0.5 + 0.02 * F64(step)))
    .filter(point => overlap_at(point) < badge_radius + squeeze)
    .filter(point => tips.all(tip => tip.distance_to(point) > arrow_room - squeeze))
    .sorted_by(point => overlap_at(point))
  if @is_trade { points } else { [@start] + points }
}

// Returns how far a number at this point would reach into a large object in the nearest place.
fn overlap_at(point: Point) -> F64 {
  reach = plan.radius_of(:large) + badge_radius
  var deepest = 0.0
  for place in places.all() {
    deepest = max(deepest, reach - plan.point_of(place).distance_to(point))
  }

  deepest
}

// A track curves, so that even one between neighbors has room to be seen.
fn bend_of(trip: Trip, depth: F64) -> Point {
  (dx, dy) = (trip.to.x - trip.from.x, trip.to.y - trip.from.y)
  swing = (if dx > 0.0 { depth } else { -depth }) / trip.from.distance_to(trip.to)
  trip.from.shifted(dx / 2.0 + dy * swing, dy / 2.0 - dx * swing)
}

fn step_toward(from: Point, to: Point, distance: F64) -> Point {
  share = distance / from.distance_to(to)
  from.shifted((to.x - from.x) * share, (to.y - from.y) * share)
}

fn degrees(from: Point, to: Point) -> F64 { (to.y - from.y).atan2(to.x - from.x) * 180.0 / math.pi }
