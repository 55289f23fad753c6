// A line for each cup, with its latest landings and what its rhythm is called.
import ./china { Portrait }
import ./cups { Cup }
import ./plank { ticks_per_blow }
import ./player { blows_remembered }
import ./rhythm { Verdict, longest_round, rounds_needed }
import ./swatch { Swatch }

const blow_width = 30
const lane_width = blows_remembered * blow_width

fn along(tick: Int) -> F64 { F64(tick * blow_width) / F64(ticks_per_blow) }

fn evidence(verdict: Verdict) -> Text {
  match verdict {
    :listening(rounds) => "{rounds} of {rounds_needed} rounds"
    :still => "in its saucer"
    :repeating(round) => {
      landings = round.sum(bar => bar.landings.size).with_noun("landing", "landings")
      "repeats {landings} in {round.size.with_noun("blow", "blows")}"
    }
    :drifting | :clatter => "no round of {longest_round} blows or fewer"
  }
}

pub view Score() {
  <ul class="score" aria-label="What each cup is playing">
    for place in player.tea_shelf.places key place.cup {
      <li class={place.cup.name}>
        <Portrait cup={place.cup}/>
        <div class="traits">
          <b>{place.cup.title}</b>
          <small>"{place.cup.grams} g, {place.cup.bounce}% bounce"</small>
        </div>
        <Lane cup={place.cup}/>
        <Label verdict={place.listener.verdict}/>
      </li>
    }
  </ul>
}

// The present is at the right, and each upright line is a blow.
view Lane(cup: Cup) {
  live landings = player.recent_landings.filter(landing => landing.cup == cup)
  live now = player.tea_shelf.tick

  <svg
    class="lane"
    viewBox="{-lane_width} -16 {lane_width + 8} 32"
    preserveAspectRatio="xMaxYMid slice"
    aria-hidden="true"
  >
    <path d="M{-lane_width} 0 H0"/>
    <path
      d="M{0.5 - along(@now % ticks_per_blow)} 0 H{-lane_width}"
      stroke-width="26"
      stroke-dasharray="1 {blow_width - 1}"
    />
    <g transform="translate({-along(@now)} 0)" fill={china.trim(cup)}>
      for landing in @landings key landing.tick {
        <circle cx={along(landing.tick)} r={1.5 + 6.0 * landing.strength()}/>
      }
    </g>
  </svg>
}

view Label(verdict: Verdict) {
  if verdict.rhythm() is some(rhythm) {
    <Swatch rhythm={rhythm}/>
  } else if verdict is :listening(rounds) {
    <svg class="swatch rounds" viewBox="-8 -8 16 16" aria-hidden="true">
      <circle r="5.5"/>
      <circle r="5.5" pathLength={rounds_needed} stroke-dasharray="{rounds} {rounds_needed}"/>
    </svg>
  }
  <div class="verdict">
    <b>{verdict.rhythm()?.title else "Listening…"}</b>
    <small>{evidence(verdict)}</small>
  </div>
}
