// The picture of the pile driver, the wall and the shelf.
import ./china { China, Saucer }
import ./cups { Cup }
import ./player
import ./shelf { Landing, Place }
import ./yard { Yard }

const plank_left = 222.0
const plank_length = 524.0
const saucer_level = 322.0

// How long a landing's rings take to fade, in nanoseconds.
const ring_time = 450_000_000

fn across(cup: Cup) -> F64 { plank_left + plank_length * F64(cup.position) / 100.0 }

// Great heights are squeezed, so that a small hop shows and the wildest stays in the picture.
fn level(height: Int) -> F64 { saucer_level - 275.0 * F64(height) / (F64(height) + 1e13) }

pub view Scene() {
  <svg
    id="scene"
    class="scene"
    viewBox="0 0 760 400"
    role="img"
    aria-label="A pile driver, and five cups on a shelf next door"
  >
    <Yard
      phase={player.tea_shelf.phase()}
      last_force={player.tea_shelf.setting.force}
      next_force={player.next_blow.force}
    />
    <Room/>
    <Sampler
      force={player.tea_shelf.setting.force}
      jolt={saucer_level - level(player.tea_shelf.places[0].saucer.height)}
    />
    <Plank levels={player.tea_shelf.places.map(place => level(place.saucer.height) + 13.0)}/>
    for landing in player.recent_landings key (landing.tick, landing.cup) {
      age = player.tea_shelf.time - landing.time
      if age < ring_time {
        <Rings landing={landing} faded={F64(age) / F64(ring_time)}/>
      }
    }
    <g id="cups">
      for place in player.tea_shelf.places key place.cup {
        <CupAndSaucer place={place} seconds={F64(player.tea_shelf.time) / 1e9}/>
      }
    </g>
  </svg>
}

view Room() {
  <pattern id="wallpaper" width="56" height="72" patternUnits="userSpaceOnUse">
    <rect width="56" height="72" fill="#1f4a48"/>
    <path d="M0 0 v72 M28 0 v72 M56 0 v72" stroke="#265653"/>
    <path
      d="M14 26 q-10 -5 -8 -12 q6 2 8 9 q-4 -10 0 -16 q4 6 0 16 q2 -7 8 -9 q2 7 -8 12"
      fill="#2a5d58"
    />
    <path d="M42 49 l4 5 l-4 5 l-4 -5Z" fill="#2f645c"/>
  </pattern>
  <pattern id="bricks" width="24" height="24" x="186" patternUnits="userSpaceOnUse">
    <rect width="24" height="24" fill="#a5533c"/>
    <path d="M0 1 h24 M0 13 h24 M12 1 v12" stroke="#d9b99b" stroke-width="1.5"/>
  </pattern>
  <radialGradient id="lamplight" cy="0.65" r="0.75">
    <stop offset="0" stop-color="#ffe2a0" stop-opacity="0.16"/>
    <stop offset="1" stop-color="#03100f" stop-opacity="0.5"/>
  </radialGradient>
  <rect x="210" width="550" height="400" fill="url(#wallpaper)"/>
  <rect x="210" width="550" height="400" fill="url(#lamplight)"/>
  <path d="M210 0 H760 V12 H222 q0 10 -12 12Z" fill="#e4d8c0"/>
  <rect x="186" width="24" height="400" fill="url(#bricks)"/>
}

// It twitches at each blow, and the harder they are, the more crooked it hangs.
view Sampler(force: Int, jolt: F64) {
  <g transform="translate(484 38) rotate({(jolt / 25.0).to_fixed(1)})">
    <g class="sampler" style.rotate="{force / 8}deg">
      <path d="M-38 24 L0 0 L38 24" fill="none" stroke="#b7a67f"/>
      <circle r="2.5" fill="#d9a938"/>
      <rect x="-62" y="26" width="130" height="74" fill="#000" opacity="0.2"/>
      <rect
        x="-62"
        y="24"
        width="124"
        height="68"
        fill="#b9b398"
        stroke="#5d3c24"
        stroke-width="6"
      />
      <rect
        x="-53"
        y="33"
        width="106"
        height="50"
        fill="none"
        stroke="#55755c"
        stroke-width="2"
        stroke-dasharray="2 3"
      />
      <text y="55">"Peace"</text>
      <text y="72">"and Quiet"</text>
    </g>
  </g>
}

// A line that's flat under each saucer, and bends between them.
fn plank_path(levels: [F64]) -> Text {
  var path = "M{plank_left + 10.0} {levels[0].to_fixed(1)}"
  for i in 1..levels.size {
    (from, to) = (across(Cup.all[i - 1]) + 8.0, across(Cup.all[i]) - 8.0)
    (before, after) = (levels[i - 1].to_fixed(1), levels[i].to_fixed(1))
    middle = (from + to) / 2.0
    path.add(" H{from} C{middle} {before} {middle} {after} {to} {after}")
  }

  path + " H{plank_left + plank_length - 10.0}"
}

view Plank(levels: List<F64>) {
  live path = plank_path(levels)

  <g fill="none" stroke-linecap="round">
    <path d={@path} stroke="#000" stroke-width="16" opacity="0.22" transform="translate(3 10)"/>
    for cup in [Cup.mug, Cup.gilt] {
      <g transform="translate({across(cup)} {levels[Int(cup)]})">
        <path
          d="M-13 4 h26 v10 q-6 3 -5 14 q0 14 -8 20 q-8 -6 -8 -20 q1 -11 -5 -14Z"
          fill="#7c4e2a"
        />
        <circle cy="26" r="2.5" fill="#e9c46a"/>
      </g>
    }
    <path d={@path} stroke="#a9713d" stroke-width="13"/>
    <path d={@path} stroke="#d29c5f" stroke-width="3" transform="translate(0 -5)"/>
    <path d={@path} stroke="#8a5730" stroke-dasharray="60 25 15 40" transform="translate(0 2)"/>
  </g>
}

view CupAndSaucer(place: Place, seconds: F64) {
  live cup_y = level(place.motion.height)
  live saucer_y = level(place.saucer.height)

  // The wobble is only for show, and dies away as the cup nears its saucer.
  live tilt = min((@saucer_y - @cup_y) * 0.7, 9.0) * (seconds * 7.0 + across(place.cup)).sin()

  <g class={place.cup.name} transform="translate({across(place.cup)} 0)">
    <g class="cup" transform="translate(0 {@cup_y.to_fixed(1)})">
      <g transform="rotate({@tilt.to_fixed(1)} 0 -20)"><China cup={place.cup}/></g>
    </g>
    <g class="saucer" transform="translate(0 {@saucer_y.to_fixed(1)})"><Saucer cup={place.cup}/></g>
  </g>
}

view Rings(landing: Landing, faded: F64) {
  <circle
    class="flourish"
    cx={across(landing.cup)}
    cy={saucer_level - 22.0}
    r={30.0 + (14.0 + 60.0 * landing.strength()) * faded.sqrt()}
    fill="none"
    stroke="#ffe2a0"
    stroke-width="2"
    opacity={0.7 * (1.0 - faded)}
  />
}
