// The parts of her view that never change.
import ../rules/places { stage_size }
import ./foliage { Wall, fern, leaves, twigs }
import ./perspective
import ./plan { Point, height, width }

// All that lies behind and under the objects.
pub view Forest() {
  <rect width={width} height={height} fill="#55703f"/>
  <ellipse class="sunlight" cx="480" cy="60" rx="300" ry="190" fill="#f1e7a4"/>
  for i in 0..9 {
    <rect
      x={i * 337 % 900 + 20}
      width={14 + i * 17 % 30}
      height="300"
      fill="#33482c"
      opacity="0.{3 + i % 3}"
    />
  }
  <path d={leaves(6, 130, -20.0, 50.0, 64.0)} fill="#3d6236" opacity="0.85"/>
  <rect y="220" width={width} height="500" fill="#454022"/>
  <path d={leaves(7, 260, 195.0, 270.0, 46.0)} fill="#2f4c2b"/>
  <path
    d={fern(90.0, 330.0, 0.2, 260.0, 0.8) + fern(880.0, 330.0, -0.2, 270.0, -0.8)}
    fill="#4f8546"
  />
  <ellipse cx="480" cy="640" rx="680" ry="408" fill="#6a5433"/>
  <ellipse cx="480" cy="640" rx="660" ry="396" fill="#9b7c50"/>
  <path d={leaves(8, 420, 320.0, height, 44.0, fullness: 0.05)} fill="#c4a56e" opacity="0.6"/>
  <path d={leaves(9, 300, 320.0, height, 44.0, fullness: 0.05)} fill="#75593a" opacity="0.6"/>
  for spot in 0..stage_size {
    at = perspective.point_of(spot)
    <ellipse cx={at.x} cy={at.y} rx="10" ry="4" fill="#2c1c0a" opacity="0.2"/>
  }
}

// The two walls of the avenue, which frame what she sees.
pub view NearWalls() {
  <NearWall seed={30} side={-1.0}/>
  <NearWall seed={40} side={1.0}/>
}

view NearWall(seed: Int, side: F64) {
  wall = Wall {
    from: Point { x: 480.0 + side * 425.0, y: 730.0 },
    to: Point { x: 480.0 + side * 470.0, y: 800.0 },
    thickness: 70.0,
    tallest: 900.0,
    lean: -side * 90.0,
  }

  <path class="twigs" d={twigs(seed, 50, wall)} stroke="#2b1d0f" stroke-width="13"/>
  <path class="twigs" d={twigs(seed + 1, 26, wall)} stroke="#6b4f2c" stroke-width="8"/>
  <path class="twigs" d={twigs(seed + 2, 14, wall)} stroke="#b6955f" stroke-width="4.5"/>
}
