// The parts of the stage's picture that never change.
import ../rules/places { Wedge, row_count }
import ./foliage { Wall, fern, leaves, straw, twigs }
import ./plan { Point, height, on_fan, stage_outline, width }

pub view Clearing() {
  <rect width={width} height={height} fill="#2f3520"/>
  <path d={leaves(1, 240, 0.0, height, 52.0)} fill="#454022"/>
  <path d={leaves(2, 150, 0.0, height, 44.0)} fill="#5b4a27"/>
  <path d={leaves(3, 130, 0.0, height, 40.0)} fill="#38492a"/>
  <ellipse cx="480" cy="600" rx="170" ry="170" fill="#7d6340"/>
  <path class="mat edge" d={stage_outline()}/>
  <path class="mat" d={stage_outline()}/>
  <path class="straw" d={straw(4, 520)} stroke="#c4a56e"/>
  <path class="straw" d={straw(5, 380)} stroke="#75593a"/>
  <Ferns/>
  <Markings/>
  <Avenue/>
  <Basket/>
  <GiftLeaf/>
  <HeapMound/>
}

view Ferns() {
  <path
    fill="#24492c"
    d={fern(-20.0, 60.0, 1.3, 290.0, 0.2) + fern(980.0, 50.0, -1.35, 290.0, -0.1)}
  />
  <path
    fill="#3f7240"
    d={fern(-20.0, -10.0, 1.7, 250.0, 0.6) + fern(985.0, -10.0, -1.8, 240.0, -0.6)}
  />
  <path
    fill="#4f8546"
    d={fern(-30.0, 520.0, 1.0, 170.0, 0.5) + fern(990.0, 410.0, -1.0, 150.0, -0.3)}
  />
}

// These name the wedges and rows, so that the morning's report can be followed.
view Markings() {
  for line in 1..4 {
    column = F64(line * 2) - 0.5
    <path class="divide" d="M{on_fan(-0.5, column).pair()}L{on_fan(3.5, column).pair()}"/>
  }
  for wedge in Wedge.all {
    middle = F64(Int(wedge) * 2) + 0.5
    at = on_fan(3.85, middle)
    <text class="label" transform="translate({at.pair()}) rotate({(middle - 3.5) * 9.85})">
      {wedge.label}
    </text>
  }
  for row in 0..row_count {
    at = on_fan(F64(row) + 0.05, -0.72 - 0.07 * F64(row_count - row))
    <text class="label" x={at.x} y={at.y} dy="8">"{row + 1}"</text>
  }
}

view Avenue() {
  <ellipse cx="480" cy="652" rx="108" ry="76" fill="#4a371f" opacity="0.55"/>
  <path d="M462 540q18-10 36 0l14 180h-64z" fill="#b39562"/>
  <AvenueWall seed={10} side={-1.0}/>
  <AvenueWall seed={20} side={1.0}/>
}

view AvenueWall(seed: Int, side: F64) {
  wall = Wall {
    from: Point { x: 480.0 + side * 38.0, y: 596.0 },
    to: Point { x: 480.0 + side * 52.0, y: 706.0 },
    thickness: 34.0,
    tallest: 128.0,
    lean: -side * 24.0,
  }

  <path class="twigs" d={twigs(seed, 70, wall)} stroke="#3b2916" stroke-width="3.4"/>
  <path class="twigs" d={twigs(seed + 1, 45, wall)} stroke="#8a6a3e" stroke-width="2.2"/>
  <path class="twigs" d={twigs(seed + 2, 26, wall)} stroke="#d0b27c" stroke-width="1.5"/>
}

view Basket() {
  <rect x="26" y="536" width="260" height="166" rx="44" fill="#120c05" opacity="0.4"/>
  <rect x="22" y="530" width="260" height="166" rx="44" fill="#6c4a26"/>
  for strand in 0..8 {
    <path class="weave" d="M36 {550 + strand * 18}H270" stroke-dashoffset={strand * 19}/>
  }
  <rect class="rim" x="22" y="530" width="260" height="166" rx="44"/>
  <rect class="rim binding" x="22" y="530" width="260" height="166" rx="44"/>
  <text class="label" x="152" y="708">"your basket"</text>
}

view GiftLeaf() {
  outline = "M748 484Q780 422 866 432T952 476Q920 530 846 528T748 484"
  veins = "M790 481l30-38m-30 38l34 38M840 477l30-36m-30 36l32 40M888 476l22-26m-22 26l22 28"

  <path d={outline} fill="#120c05" opacity="0.4" transform="translate(3 6)"/>
  <path d={outline} fill="#a8703a" stroke="#6d4520" stroke-width="2"/>
  <path class="twigs" d="M732 488Q840 474 948 476{veins}" stroke="#8a5929" stroke-width="2.5"/>
  <text class="label" x="848" y="544">"gift leaf"</text>
}

view HeapMound() {
  <g transform="translate({plan.heap_center.pair()})">
    <ellipse cy="10" rx="120" ry="62" fill="#120c05" opacity="0.45"/>
    <ellipse cy="2" rx="114" ry="58" fill="#45331f"/>
    <ellipse cx="-4" cy="-6" rx="86" ry="40" fill="#524027"/>
    <path
      class="twigs"
      d="M-112 20l58 28M-96 44l44-12M60 52l58-34M84-38l34 40M-104-20l50-34M-20 58l56-8"
      stroke="#7a5d38"
      stroke-width="3"
    />
    <text class="label" y="78">"his discard heap"</text>
  </g>
}
