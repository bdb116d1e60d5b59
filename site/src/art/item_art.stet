// Drawings of the objects. Each is centered on the origin.
import ../rules/items { Item, Kind, Look }

// The shapes below all reach about this far.
const drawn_radius = 10.0

// Returns how much to scale a drawing by, to give it this radius.
pub fn scale_for(radius: F64) -> F64 { radius / drawn_radius }

pub view ItemArt(item: Item) {
  <LookArt look={item.look} is_wilted={item.is_wilted()} tilt={item.id * 47 % 70 - 35}/>
}

pub view LookArt(look: Look, is_wilted: Bool = false, tilt: Int = 0) {
  <g class="art tint-{look.color.name}" class.wilted={is_wilted}>
    <ellipse class="shadow" cx="1" cy="6.5" rx="9" ry="4.2"/>
    <g class="shape">
      <g transform="rotate({tilt})"><Shape kind={look.kind}/></g>
    </g>
  </g>
}

// A small picture of an object, to go beside its name.
pub view Thumbnail(look: Look, is_wilted: Bool = false) {
  <svg class="thumbnail" viewBox="-13 -13 26 26" aria-hidden="true">
    <LookArt look={look} is_wilted={is_wilted}/>
  </svg>
}

view Shape(kind: Kind) {
  match kind {
    :berry => <Berry/>
    :flower => <Flower/>
    :shell => <Shell/>
    :cap => <Cap/>
    :feather => <Feather/>
  }
}

view Berry() {
  <circle class="body" r="8.8"/>
  <path class="shade" d="M8.2-3.2A8.8 8.8 0 0 1-6.6 5.8 10 10 0 0 0 8.2-3.2"/>
  <ellipse class="shine" cx="-3.8" cy="-2.4" rx="1.5" ry="2.6" transform="rotate(20 -3.8 -2.4)"/>
  <path class="stalk" d="M1-6.2l-3-1.4 2.6-.7.8-3.2 1.2 3 3 .6-2.6 1.4.2 2.4z"/>
}

view Flower() {
  for petal in 0..5 {
    <g transform="rotate({petal * 72})">
      <path class="body" d="M0 0C-7-4-5-10.5 0-10.5S7-4 0 0"/>
      <path class="line" d="M0-3v-4.5"/>
    </g>
  }
  <circle class="pollen" r="2.6"/>
}

view Shell() {
  <path class="body" d="M-3.5 6l-1 3.2h9L3.5 6z"/>
  <path
    class="body"
    d="M0 8.5L-9.5 0q-1.5-3.5 1.5-4.8.3-3.4 4-3.2 1.7-2.4 4-1.4 2.3-1 4 1.4 3.7-.2 4 3.2Q11-3.5 9.5 0z"
  />
  <path class="line" d="M0 8L-8-4.8M0 8L-4-8M0 8V-9.4M0 8L4-8M0 8L8-4.8"/>
  <path class="shine" d="M-6.4-4.6q.4-1.8 1.8-2L-3-1z"/>
}

view Cap() {
  <circle class="crimp" r="8.8"/>
  <circle class="body" r="8.3"/>
  <circle class="line" r="6.2"/>
  <path class="shine" d="M0-4.2l1.2 2.7 2.9.3-2.2 1.9.7 2.9L0 2.1l-2.6 1.5.7-2.9-2.2-1.9 2.9-.3z"/>
}

view Feather() {
  <path class="body" d="M-6 7C-10-1-2-9.5 8.5-9.5 9.5-5 8-1 6 1.5L3 1.7l1.6 1.5C1.5 6.5-2.5 8-6 7"/>
  <path class="line" d="M-3.5 4l-2-5M-.5.5L-2-5M3-3.5L2.4-7.8M-3.5 4l4.5.6M2-2.4l4.6-.2"/>
  <path class="quill" d="M-9 10.5Q-2 1.5 6.5-7.3"/>
}
