import ./glaze
import ./rhythm { Rhythm }

// A dot of a rhythm's color.
pub view Swatch(rhythm: Rhythm) {
  live color = glaze.of_rhythm(rhythm).color()

  <svg class="swatch" viewBox="-8 -8 16 16" aria-hidden="true">
    <circle r="7" fill="{@color}"/>
  </svg>
}
