// A satin bowerbird, facing left, with the tip of its beak at the origin.

// Only a grown male is blue-black. Females and young males are olive, with a scalloped breast.
pub type Plumage = satin | olive

pub view Bird(plumage: Plumage, is_dancing: Bool = false) {
  <g class="bird {plumage.name}" class.dancing={is_dancing}>
    <ellipse class="shadow" cx="62" cy="88" rx="40" ry="7"/>
    <path class="legs" d="M54 62l-3 24-9 2m9-2l6 2M68 62l3 12-4 12-9 3m9-3l7 2"/>
    <g class="torso">
      <path class="dark" d="M88 36l50 22q2 8-7 10L84 56z"/>
      <path
        class="coat"
        d="M12-4C17-19 42-21 49-3 54 9 84 14 101 42 104 58 80 70 58 68 33 66 19 48 19 27 19 17 13 13 12-4"
      />
      <path
        class="breast"
        d="M19 24C19 48 33 66 58 68 70 69 82 66 90 61 60 60 40 44 36 22 30 26 24 26 19 24"
      />
      <path
        class="scallops"
        d="M23 32q3 4 6 0 3 4 6 0M27 42q3 4 6 0 3 4 6 0M33 52q3 4 6 0 3 4 6 0 3 4 6 0M46 60q3 4 6 0 3 4 6 0 3 4 6 0"
      />
      <path
        class="sheen"
        d="M22-11C31-17 42-13 46-1 50 8 60 11 70 17 52 14 44 10 39-1 36-8 30-11 22-11"
      />
      <g class="wing">
        <path class="dark" d="M44 20C64 12 94 28 112 56 84 60 46 50 44 20"/>
        <path class="quills" d="M54 24q26 2 48 26M54 32q18 6 38 20M58 41q10 6 22 10"/>
      </g>
      <path class="beak" d="M0 1Q6-7 16-6l1 12Q7 7 0 1"/>
      <circle class="iris" cx="26" cy="-3" r="4.6"/>
      <circle cx="25.6" cy="-3" r="2.3" fill="#0a0a14"/>
      <circle cx="24.6" cy="-4.4" r="1" fill="white"/>
    </g>
  </g>
}
