// The stage as the female sees it, from between the walls of the avenue.
import ./art/bird_art { Bird }
import ./art/foliage { Wall, fern, leaves, twigs }
import ./art/item_art { ItemArt }
import ./art/perspective { Sight, even_spread }
import ./art/plan { Point, height, width }
import ./art/wish_art { WishMark }
import ./rules/places { stage_size }
import ./shown
import ./wording { wish_name }

pub view HerView() {
  live seen = perspective.sights(shown.ground)
  live pride = shown.season.taste.pride(shown.ground)
  live shown_off = @seen.first_where(sight => sight.spot == @pride)
  live wish_words = shown.wish.map(wish => ". She wishes for {wish_name(wish)}.") else ""

  <div class="frame">
    <svg
      class="scene"
      viewBox="0 0 {width} {height}"
      role="img"
      aria-label="The stage, seen from the avenue{@wish_words}"
    >
      <Forest/>
      <Dancer x={(@shown_off?.at.x else 480.0).clamp(270.0, 690.0)}/>
      for sight in @seen {
        <Seen sight={sight} is_shown_off={sight.spot == @pride}/>
      }
      <NearWall seed={30} side={-1.0}/>
      <NearWall seed={40} side={1.0}/>
      <WishedSpot/>
    </svg>
    <p class="caption">
      <span>{evenness(@seen)}</span>
      if @shown_off is some(sight) {
        <span>"Of all of it, he's proudest of the {sight.item.name()}."</span>
      }
    </p>
  </div>
}

fn evenness(seen: [Sight]) -> Text {
  spread = perspective.spread(seen) else return "There's hardly anything to look at yet."
  if spread < even_spread {
    return "From here everything looks about the same size. It's a fine illusion."
  }

  "From here the biggest thing looks {spread.to_fixed(1)} times as wide as the smallest."
}

view Forest() {
  <rect width={width} height={height} fill="#55703f"/>
  <ellipse class="sunlight" cx="480" cy="60" rx="300" ry="190" fill="#f1e7a4"/>
  for i in 0..9 {
    <rect
      x={i * 337 % 900 + 20}
      width={14 + i * 17 % 30}
      height="300"
      fill="#33482c"
      opacity="0.{3 + i % 3}"
    />
  }
  <path d={leaves(6, 130, -20.0, 50.0, 64.0)} fill="#3d6236" opacity="0.85"/>
  <rect y="220" width={width} height="500" fill="#454022"/>
  <path d={leaves(7, 260, 195.0, 270.0, 46.0)} fill="#2f4c2b"/>
  <path
    d={fern(90.0, 330.0, 0.2, 260.0, 0.8) + fern(880.0, 330.0, -0.2, 270.0, -0.8)}
    fill="#4f8546"
  />
  <ellipse cx="480" cy="640" rx="680" ry="408" fill="#6a5433"/>
  <ellipse cx="480" cy="640" rx="660" ry="396" fill="#9b7c50"/>
  <path d={leaves(8, 420, 320.0, height, 44.0, fullness: 0.05)} fill="#c4a56e" opacity="0.6"/>
  <path d={leaves(9, 300, 320.0, height, 44.0, fullness: 0.05)} fill="#75593a" opacity="0.6"/>
  for spot in 0..stage_size {
    at = perspective.point_of(spot)
    <ellipse cx={at.x} cy={at.y} rx="10" ry="4" fill="#2c1c0a" opacity="0.2"/>
  }
}

// He dances behind the back row, and bows toward the object that he's proudest of.
view Dancer(x: F64) {
  <g transform="translate({x} 102) scale({if x > 480.0 { -1.6 } else { 1.6 }} 1.6)">
    <Bird plumage={:satin} is_dancing={true}/>
  </g>
}

view Seen(sight: Sight, is_shown_off: Bool) {
  <g
    class="sight"
    transform="translate({sight.center().pair()}) scale({(sight.radius / 10.0).to_fixed(2)})"
  >
    if is_shown_off { <circle class="halo" r="13"/> }
    <ItemArt item={sight.item}/>
  </g>
}

// The ring goes around whatever is in the spot.
view WishedSpot() {
  wish = shown.wish else return
  bulk = shown.ground.at(wish.spot)?.look.bulk else :small

  <WishMark
    color={wish.color}
    at={perspective.center_of(wish.spot, bulk)}
    radius={perspective.radius_of(wish.spot, bulk) + 10.0}
  />
}

view NearWall(seed: Int, side: F64) {
  wall = Wall {
    from: Point { x: 480.0 + side * 425.0, y: 730.0 },
    to: Point { x: 480.0 + side * 470.0, y: 800.0 },
    thickness: 70.0,
    tallest: 900.0,
    lean: -side * 90.0,
  }

  <path class="twigs" d={twigs(seed, 50, wall)} stroke="#2b1d0f" stroke-width="13"/>
  <path class="twigs" d={twigs(seed + 1, 26, wall)} stroke="#6b4f2c" stroke-width="8"/>
  <path class="twigs" d={twigs(seed + 2, 14, wall)} stroke="#b6955f" stroke-width="4.5"/>
}
