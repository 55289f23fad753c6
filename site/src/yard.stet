// The building site next door, which is the left part of the scene.

// How far the hammer is raised, from 0 to 1. It rests on the pile, is wound up, and falls.
fn hammer_lift(phase: F64) -> F64 {
  if phase < 0.12 { return 0.0 }
  if phase < 0.72 {
    wound = (phase - 0.12) / 0.6
    return wound * wound * (3.0 - 2.0 * wound)
  }

  fallen = (phase - 0.72) / 0.28
  1.0 - fallen * fallen
}

pub view Yard(phase: F64, last_force: Int, next_force: Int) {
  live drop = if next_force == 0 { 0.0 } else { 12.0 + 1.4 * F64(next_force) }
  live hammer_top = 246.0 - hammer_lift(phase) * @drop

  <Skyline/>
  <Rig/>
  <line x1="118" y1="56" x2="118" y2={@hammer_top} stroke="#2b2733" stroke-width="2"/>
  <g class="hammer" transform="translate(118 {@hammer_top.to_fixed(1)})">
    <rect x="-20" width="40" height="44" rx="4" fill="#c8452d"/>
    <rect x="-20" y="28" width="40" height="10" fill="#f2c14e"/>
    <path
      d="M-16 38 l6 -10 h6 l-6 10Z M-3 38 l6 -10 h6 l-6 10Z M10 38 l6 -10 h4 v3 l-4 7Z"
      fill="#2b2733"
    />
  </g>
  if last_force > 0 {
    <Dust phase={phase} size={0.4 + F64(last_force) / 100.0}/>
  }
}

view Skyline() {
  <linearGradient id="sky" x2="0" y2="1">
    <stop offset="0" stop-color="#8fbccb"/>
    <stop offset="0.8" stop-color="#fbdcae"/>
  </linearGradient>
  <rect width="190" height="400" fill="url(#sky)"/>
  <circle cx="40" cy="205" r="24" fill="#fff3d1"/>
  <path
    d="M10 84 h44 M24 74 h20 M150 130 h40"
    stroke="#fff"
    stroke-width="13"
    stroke-linecap="round"
    opacity="0.5"
  />
  <path
    d="M0 350 V250 l18 -16 l18 16 v-28 h26 v44 h20 v-18 l24 -18 l24 18 v22 h22 v-56 h8 v30 h30 V350Z"
    fill="#d3ad9c"
  />
  <rect y="348" width="190" height="52" fill="#6d4c38"/>
  <rect y="346" width="190" height="6" fill="#8d6a4a"/>
}

view Rig() {
  <rect x="108" y="292" width="20" height="96" fill="#c99a5f"/>
  <path d="M108 388 h20 l-10 12Z M104 290 h28 v8 h-28Z" fill="#3b3645"/>
  <g fill="none" stroke="#3b3645" stroke-linejoin="round">
    <path d="M95 346 V50 H141 V346 M95 58 L36 306" stroke-width="5"/>
    <path d="M95 110 H83 L95 160 H71 L95 210 H59 L95 260 H47 L95 310" stroke-width="2"/>
  </g>
  <circle cx="118" cy="50" r="10" fill="#f2c14e" stroke="#3b3645" stroke-width="4"/>
  <path d="M12 330 v-26 h30 v-18 h30 l10 22 v22Z" fill="#eeb23c"/>
  <path d="M49 292 h19 l7 16 h-26Z" fill="#d8ecef"/>
  <rect x="8" y="329" width="80" height="18" rx="9" fill="#2b2733"/>
  <path
    d="M18 338 h61"
    stroke="#8b8594"
    stroke-width="9"
    stroke-linecap="round"
    stroke-dasharray="0 15"
  />
}

// The puffs from the head of the pile, and the shock that spreads through the ground.
view Dust(phase: F64, size: F64) {
  live spread = phase.sqrt() * size
  live reach = 14.0 + 70.0 * phase.sqrt()

  <g class="flourish" opacity={max(0.8 - 1.4 * phase, 0.0)} fill="#fff6e4">
    <circle cx={98.0 - 26.0 * @spread} cy={290.0 - 8.0 * @spread} r={3.0 + 11.0 * @spread}/>
    <circle cx={138.0 + 26.0 * @spread} cy={290.0 - 8.0 * @spread} r={3.0 + 11.0 * @spread}/>
    <path
      d="M{118.0 - @reach} 353 a{@reach} {@reach * 0.6} 0 0 0 {2.0 * @reach} 0"
      fill="none"
      stroke="#f2c14e"
      stroke-width={3.0 * size}
    />
  </g>
}
