// The player's one control, which is a knob on a pad.
import widgets/shortcuts { Command }
import ./geometry { Point, height, point_of, setting_at, width }
import ./glaze
import ./player
import ./rhythm { Rhythm }
import ./setting { Setting }

// The frame leaves room for the knob at the pad's edges.
const frame = 22.0
const knob_radius = 21.0

// The knob stays where it is until it's pulled this far across the pad.
const knob_slack = 6.0

// A press anywhere else is a click until it has wandered this many pixels. A finger slips just as
// far on a small pad as on a large one.
const click_slack_pixels = 10.0

type Move = nudge(faster: Int, harder: Int) | choose

const commands: List<Command<Move>> = [
  Command { id: :nudge(-1, 0), label: "Slower", keys: "left" },
  Command { id: :nudge(1, 0), label: "Faster", keys: "right" },
  Command { id: :nudge(0, -1), label: "Softer", keys: "down" },
  Command { id: :nudge(0, 1), label: "Harder", keys: "up" },
  Command { id: :nudge(-10, 0), label: "Much slower", keys: "shift+left" },
  Command { id: :nudge(10, 0), label: "Much faster", keys: "shift+right" },
  Command { id: :nudge(0, -10), label: "Much softer", keys: "shift+down" },
  Command { id: :nudge(0, 10), label: "Much harder", keys: "shift+up" },
  Command { id: :choose, label: "Go to this region", keys: "enter" },
  Command { id: :choose, label: "Go to this region", keys: "space" },
]

// A pointer that's down. A drag moves the knob from `anchor`, as far as the pointer is from
// `start`, once that's as far as `slack`.
data Grip { pointer: Int, start: Point, anchor: Point, slack: F64, is_dragging: Bool = false }

// The length on the pad of one of the screen's pixels.
fn pixel_length(event: PointerEvent) -> F64 { (width + 2.0 * frame) / event.width }

fn point_under(event: PointerEvent) -> Point {
  scale = pixel_length(event)
  Point { x: event.x * scale - frame, y: event.y * scale - frame }
}

// `children` are drawn under the knob, and `on.choose` hears where the pad is clicked. Enter and
// Space click what's under the knob.
pub view Pad(children: view(), on.choose: Point) {
  var grip: Grip? = none
  var keys = shortcuts.Listener()

  fn press(event: PointerEvent) {
    if event.button != 0 or (@grip is some(held) and held.pointer != event.id) { return }
    (start, knob) = (point_under(event), point_of(player.control))

    // Taking hold of the knob mustn't move it, or the rhythm would be lost.
    if start.distance(knob) <= knob_radius {
      @grip = Grip { pointer: event.id, start, anchor: knob, slack: knob_slack }
    } else {
      slack = click_slack_pixels * pixel_length(event)
      @grip = Grip { pointer: event.id, start, anchor: start, slack }
      on.choose(start)
    }

    player.start()
  }

  fn drag(event: PointerEvent) {
    held = @grip else return
    if held.pointer != event.id { return }
    point = point_under(event)
    if not held.is_dragging and point.distance(held.start) < held.slack { return }
    @grip = Grip { ..held, is_dragging: true }
    knob = Point {
      x: held.anchor.x + point.x - held.start.x,
      y: held.anchor.y + point.y - held.start.y,
    }

    player.move_control(setting_at(knob))
  }

  fn release(event: PointerEvent) {
    held = @grip else return
    if held.pointer != event.id { return }
    @grip = none

    // A phone allows sound only once the finger has lifted.
    player.allow_sound()
  }

  fn press_key(event: KeyEvent) {
    move = @keys.press(event, commands) else return
    from = player.control
    match move {
      :nudge(faster, harder) =>
        player.move_control(Setting.nearest(from.speed + faster, from.force + harder))
      :choose => on.choose(point_of(from))
    }

    player.start()
  }

  <svg
    class="pad"
    class.held={@grip is not none}
    viewBox="{-frame} {-frame} {width + 2.0 * frame} {height + 2.0 * frame}"
    role="application"
    aria-label="Pile driver control. Left and right set the speed, and up and down the force. Enter goes to the region under the knob."
    tabindex="0"
    on.pointerdown={press(event)}
    on.pointermove={drag(event)}
    on.pointerup={release(event)}
    on.lostpointercapture={if @grip?.pointer == event.id { @grip = none }}
    on.keydown={press_key(event)}
  >
    <Axes/>
    children()
    <Knob at={point_of(player.control)}/>
  </svg>
}

view Axes() {
  <pattern id="pad-dots" width="20" height="20" patternUnits="userSpaceOnUse">
    <circle cx="10" cy="10" r="1" fill="#544a42"/>
  </pattern>
  <rect width={width} height={height} rx="3" fill="#29231f"/>
  <rect width={width} height={height} fill="url(#pad-dots)"/>
  <g class="axes">
    <text y={height + 15.5}>"slow"</text>
    <text x={width / 2.0} y={height + 15.5} text-anchor="middle">"speed →"</text>
    <text x={width} y={height + 15.5} text-anchor="end">"fast"</text>
    <g transform="translate(-7 {height}) rotate(-90)">
      <text>"soft"</text>
      <text x={height / 2.0} text-anchor="middle">"force →"</text>
      <text x={height} text-anchor="end">"hard"</text>
    </g>
  </g>
}

view Knob(at: Point) {
  <radialGradient id="brass" cx="0.35" cy="0.3" r="0.8">
    <stop offset="0" stop-color="#fff2c2"/>
    <stop offset="0.45" stop-color="#e2b34c"/>
    <stop offset="1" stop-color="#8a5f16"/>
  </radialGradient>
  <path class="crosshair" d="M0 {at.y} H{width} M{at.x} 0 V{height}"/>
  <g class="knob" transform="translate({at.x} {at.y})">
    <circle r={knob_radius} fill="#1b1613" opacity="0.85"/>
    <circle r="13" fill="url(#brass)"/>
    for i, place in player.tea_shelf.places key i {
      <Lamp turn={72 * i} rhythm={place.listener.verdict.rhythm()}/>
    }
    if not player.is_running { <circle class="beacon flourish" r={knob_radius}/> }
  </g>
}

// The knob has a lamp for each cup, which lights when that cup's rhythm is named.
view Lamp(turn: Int, rhythm: Rhythm?) {
  live color = (rhythm.map(named => glaze.of_rhythm(named)) else glaze.unlit).color()

  <path
    d="M1.8 -16.9 A17 17 0 0 1 15.5 -6.9"
    transform="rotate({turn})"
    fill="none"
    stroke-width="4"
    stroke="{@color}"
  />
}
