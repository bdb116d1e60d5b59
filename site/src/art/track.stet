// The shape of the track that each of his moves leaves in the picture of the stage.
import math
import ../rules/items { Bulk }
import ../rules/night { Night }
import ./plan { Point }

pub data Trip { from: Point, to: Point }

// Returns where each move begins and ends in the picture, given how large the heap was at dusk.
pub fn trips(night: Night, heap_size: Int) -> List<Trip> {
  var found = List<Trip>(), top = heap_size
  for move in night.moves {
    to = match move.kind() {
      :throw => plan.on_heap(top)
      :plain(spot) | :trade(spot, _) => plan.point_of(spot)
    }

    if move.is_throw() { top += 1 }
    found.push(Trip { from: plan.point_of(move.from), to })
  }

  found
}

// A curve from `start` to `end`, which is pulled toward `bend`.
pub data Track { start: Point, bend: Point, end: Point, is_trade: Bool = false }

// Returns the track of each move, given how large the heap was at dusk.
pub fn tracks_of(night: Night, heap_size: Int) -> List<Track> {
  var tracks = List<Track>()
  for i, trip in trips(night, heap_size) {
    move = night.moves[i]
    tracks.push(
      if move.is_trade() { trade_track(trip) } else { one_way_track(trip, move.item.look.bulk) }
    )
  }

  tracks
}

pub fn one_way_track(trip: Trip, bulk: Bulk) -> Track {
  bend = bend_of(trip, 70.0)
  Track {
    start: step_toward(trip.from, bend, plan.radius_of(bulk) + 4.0),
    bend,
    end: step_toward(trip.to, bend, plan.radius_of(bulk) + 8.0),
  }
}

// This swings wider, so that its number fits between its two arrows.
pub fn trade_track(trip: Trip) -> Track {
  bend = bend_of(trip, 110.0)
  Track {
    start: step_toward(trip.from, bend, plan.radius_of(:large)),
    bend,
    end: step_toward(trip.to, bend, plan.radius_of(:large)),
    is_trade: true,
  }
}

// `share` goes from 0 at the start to 1 at the end.
pub fn Track.at(self, share: F64) -> Point {
  (a, b, c) = ((1.0 - share) * (1.0 - share), 2.0 * share * (1.0 - share), share * share)
  Point { x: a * @start.x + b * @bend.x + c * @end.x, y: a * @start.y + b * @bend.y + c * @end.y }
}

// Returns the track as an SVG path.
pub fn Track.path(self) -> Text { "M{@start.pair()}Q{@bend.pair()} {@end.pair()}" }

// Returns the tip of each arrow. A trade's track has one at each end.
pub fn Track.tips(self) -> List<Point> {
  if @is_trade { [@start, @end] } else { [@end] }
}

// Returns the way that the arrow at this tip points, in degrees.
pub fn Track.heading_at(self, tip: Point) -> F64 {
  (tip.y - @bend.y).atan2(tip.x - @bend.x) * 180.0 / math.pi
}

// A track curves, so that even one between neighbors has room to be seen.
fn bend_of(trip: Trip, depth: F64) -> Point {
  (dx, dy) = (trip.to.x - trip.from.x, trip.to.y - trip.from.y)
  swing = (if dx > 0.0 { depth } else { -depth }) / trip.from.distance_to(trip.to)
  trip.from.shifted(dx / 2.0 + dy * swing, dy / 2.0 - dx * swing)
}

fn step_toward(from: Point, to: Point, distance: F64) -> Point {
  share = distance / from.distance_to(to)
  from.shifted((to.x - from.x) * share, (to.y - from.y) * share)
}
