// The control, on the map of what it has discovered.
import icons { Icon }
import widgets/tabs
import ./china { Portrait }
import ./cups { Cup }
import ./discoveries
import ./geometry { Point }
import ./mosaic { Mosaic }
import ./pad { Pad }
import ./player

// The map shows the whole shelf, or one cup.
const layers: List<Cup?> = [none, :mug, :willow, :celadon, :rose, :gilt]

fn choose(point: Point) {
  claim player.control == (old discoveries.found).setting_for(geometry.spot_at(point))

  player.move_control(discoveries.found.setting_for(geometry.spot_at(point)))
}

pub view RhythmMap() {
  var layer: Cup? = none

  <section class="map" aria-label="The control and its map">
    <dl class="readings" aria-live={if player.is_playing_tune { "off" } else { "polite" }}>
      <div><dt>"Blows a minute"</dt><dd>"{player.control.speed}"</dd></div>
      <div><dt>"Force"</dt><dd>"{player.control.force}%"</dd></div>
      <div><dt>"Patterns found"</dt><dd>"{discoveries.found.pattern_count()}"</dd></div>
    </dl>
    <tabs.Panel id="layers">
      <Pad on.choose={choose(value)}><Mosaic finds={discoveries.found.finds} cup={@layer}/></Pad>
    </tabs.Panel>
    <Advice/>
    <small class="caption" aria-hidden="true">"Color the map by"</small>
    <tabs.Tabs
      id="layers"
      aria-label="Color the map by"
      items={layers}
      selected={@layer}
      on.select={@layer = value}
    >
      view label(choice) { <LayerName layer={choice}/> }
    </tabs.Tabs>
  </section>
}

view Advice() {
  <p class="advice" role="status">
    if not player.is_running {
      "Drag the brass knob: right for faster, up for harder."
    } else if player.is_paused {
      "The tune is paused. Press Resume to go on."
    } else if player.is_waiting {
      "Waiting for the cups to settle…"
    } else if discoveries.playing is none and player.is_playing_tune {
      "A tune is playing. Press the map to take over."
    } else if discoveries.playing is none {
      "Hold it there while the cups find their rhythms…"
    } else if discoveries.blows_to_go > 0 {
      "Hold it for "

      // A screen reader couldn't keep up with every blow.
      <span aria-live="off">{discoveries.blows_to_go.with_noun("more blow", "more blows")}</span>
      ", to see if it lasts…"
    } else {
      "It’s on the map. Move on, or click a region to go back."
    }
  </p>
}

view LayerName(layer: Cup?) {
  if layer is some(cup) {
    <Portrait cup={cup}/>
    {cup.title}
  } else {
    <Icon name={icons.map}/>
    "All cups"
  }
}
