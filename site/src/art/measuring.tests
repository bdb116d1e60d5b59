// Measures of where a number lies. They keep figures of their own, apart from the search that they
// check.
import ../rules/places
import ./plan { Point }
import ./track { Track }

fn between(a: Point, b: Point, share: F64) -> Point {
  a.shifted((b.x - a.x) * share, (b.y - a.y) * share)
}

// This traces the curve its own way, and not by Track.at.
pub fn is_on(track: Track, point: Point) -> Bool {
  List.filled_by(501, i => F64(i) / 500.0).any(share => {
    (near, far) = (between(track.start, track.bend, share), between(track.bend, track.end, share))
    between(near, far, share).distance_to(point) < 1.0
  })
}

// A large object's radius is 32.
pub fn is_off_every_spot(point: Point, clearance: F64 = 32.0) -> Bool {
  places.all().all(spot => plan.point_of(spot).distance_to(point) > clearance)
}
