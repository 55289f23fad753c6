// The control, with its readings.
import ./geometry
import ./pad { Pad }
import ./player

pub view RhythmMap() {
  <section class="map" aria-label="The control and its map">
    <dl class="readings" aria-live="polite">
      <div><dt>"Blows a minute"</dt><dd>"{player.control.speed}"</dd></div>
      <div><dt>"Force"</dt><dd>"{player.control.force}%"</dd></div>
    </dl>
    <Pad on.choose={player.move_control(geometry.setting_at(value))}></Pad>
  </section>
}
