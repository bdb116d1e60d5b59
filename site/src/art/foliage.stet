// SVG paths for leaves, ferns, straw and twigs. Many strokes share a path, to keep the page light.
import math { tau }
import random { Rng }
import ./plan { Point }

fn between(edit rng: Rng, low: F64, high: F64) -> F64 { low + (high - low) * rng.float() }

pub fn leaf(stem: Point, angle: F64, length: F64, fullness: F64 = 0.5) -> Text {
  tip = stem.toward(angle, length)
  left = stem.toward(angle - fullness, length * 0.55)
  right = stem.toward(angle + fullness, length * 0.55)
  "M{stem.pair()}Q{left.pair()} {tip.pair()}Q{right.pair()} {stem.pair()}"
}

// Scatters leaves over the whole width of the picture, between two heights.
pub fn leaves(
  seed: Int,
  count: Int,
  top: F64,
  bottom: F64,
  length: F64,
  fullness: F64 = 0.5,
) -> Text {
  var rng = random.new(seed), path = ""
  for _ in 0..count {
    stem = Point { x: between(edit rng, 0.0, plan.width), y: between(edit rng, top, bottom) }
    angle = between(edit rng, 0.0, tau)
    path.add(leaf(stem, angle, length * between(edit rng, 0.6, 1.2), fullness: fullness))
  }

  path
}

pub fn fern(x: F64, y: F64, angle: F64, length: F64, curl: F64) -> Text {
  pairs = 15
  var path = "", stem = Point { x, y }
  for i in 0..pairs {
    along = F64(i) / F64(pairs)
    heading = angle + curl * along
    blade = length * 0.26 * (1.08 - along)
    path.add(leaf(stem, heading - 1.15, blade, fullness: 0.3))
    path.add(leaf(stem, heading + 1.15, blade, fullness: 0.3))
    path.add(leaf(stem, heading, length / 8.0, fullness: 0.2))
    stem = stem.toward(heading, length / F64(pairs))
  }

  path
}

// Strews short straws over the stage.
pub fn straw(seed: Int, count: Int) -> Text {
  var rng = random.new(seed), path = ""
  for _ in 0..count {
    row = between(edit rng, -0.7, 3.55)
    start = plan.on_fan(row, between(edit rng, -0.55, 7.55))
    angle = between(edit rng, 0.0, tau)
    path.add("M{start.pair()}L{start.toward(angle, between(edit rng, 10.0, 30.0)).pair()}")
  }

  path
}

// One wall of the avenue. Its twigs are planted along a line, and bow outward before they lean in.
pub data Wall { from: Point, to: Point, thickness: F64, tallest: F64, lean: F64 }

pub fn twigs(seed: Int, count: Int, wall: Wall) -> Text {
  var rng = random.new(seed), path = ""
  for _ in 0..count {
    along = rng.float()
    foot = wall.from.shifted(
      (wall.to.x - wall.from.x) * along + wall.thickness * (rng.float() - 0.5),
      (wall.to.y - wall.from.y) * along,
    )
    tall = wall.tallest * between(edit rng, 0.65, 1.0)
    bow = foot.shifted(-wall.lean * between(edit rng, 0.6, 1.5), -tall * 0.55)
    tip = foot.shifted(wall.lean * between(edit rng, -0.5, 1.2), -tall)
    path.add("M{foot.pair()}Q{bow.pair()} {tip.pair()}")
  }

  path
}
