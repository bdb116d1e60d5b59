// The search that places a night's numbers, each on its own track and clear of the others.
import ../rules/places
import ./plan { Point }
import ./track { Track }

pub const number_radius = 12.0

// How close the middle of a number may come to that of another, and to the tip of its own arrow.
const number_spacing = 25.0
const arrow_room = 25.0

// How far a number may reach over an arrow, or toward a spot, at each try to fit them all in.
const squeezes = [0.0, 4.0, 8.0, 12.0]

// A number slides from the middle of its track by a fiftieth of the track at a time, and by this
// many steps at most. So it keeps to the middle three fifths, and leaves the ends to the arrows.
const step_share = 0.02
const steps_each_way = 15

// Returns where each track's number goes. Where they're crowded, the numbers come a little closer
// to the spots and the arrows, and never to each other.
pub fn place_numbers(tracks: [Track]) -> List<Point> {
  claim result.size == tracks.size and are_apart(result)

  for squeeze in squeezes {
    options = tracks.map(track => options_on(track, squeeze))
    if choose_apart(options, []) is some(points) { return points }
  }

  panic("the tightest squeeze has room for any night")
}

spec fn are_apart(points: [Point]) -> Bool {
  every later in 0..points.size {
    every earlier in 0..later { points[earlier].distance_to(points[later]) >= 25.0 }
  }
}

// Gives each number that isn't yet placed the first of its options that leaves room for the rest.
fn choose_apart(options: [List<Point>], placed: [Point]) -> List<Point>? {
  claim if are_apart(placed) and placed.size <= options.size and result is some(points) {
    points.size == options.size and are_apart(points)
  }

  next = options.get(placed.size) else return placed
  for point in next {
    is_free = placed.all(other => other.distance_to(point) >= number_spacing)
    if is_free and choose_apart(options, placed + [point]) is some(points) { return points }
  }

  none
}

// Returns where this track's number can go, with the best first. Except in a trade, it belongs at
// the start. Anywhere else, a number on an object would seem to belong to it. So it slides from the
// middle of the track until it's clear of them all, or else to where there's most room. It stops
// short of the arrows.
fn options_on(track: Track, squeeze: F64) -> List<Point> {
  steps = List.filled_by(2 * steps_each_way + 1, i => i - steps_each_way)
  tips = track.tips()
  points = steps
    .sorted_by(step => step.abs())
    .map(step => track.at(0.5 + step_share * F64(step)))
    .filter(point => overlap_at(point) < number_radius + squeeze)
    .filter(point => tips.all(tip => tip.distance_to(point) > arrow_room - squeeze))
    .sorted_by(point => overlap_at(point))
  if track.is_trade { points } else { [track.start] + points }
}

// Returns how far a number at this point would reach into a large object in the nearest place.
fn overlap_at(point: Point) -> F64 {
  reach = plan.radius_of(:large) + number_radius
  var deepest = 0.0
  for place in places.all() {
    deepest = max(deepest, reach - plan.point_of(place).distance_to(point))
  }

  deepest
}
