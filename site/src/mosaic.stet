// Draws the regions of the map.
import ./atlas { Find, Pattern }
import ./cups { Cup }
import ./geometry
import ./glaze
import ./shards { Shard }

fn describe(find: Find) -> Text {
  lines = Cup.all.map(cup => "{cup.title}: {find.rhythm_of(cup).title}")
  "{find.setting.speed} blows a minute at {find.setting.force}% force\n{lines.join("\n")}"
}

// With a `cup`, each region has the color of that cup's rhythm alone.
pub view Mosaic(finds: List<Find>, cup: Cup?) {
  var pieces = shards.cut(finds)

  task follow_finds {
    restart on finds

    // This frame has had the save to do.
    _ = await Window.next_frame()
    shards.recut(edit @pieces, finds)
  }

  <clipPath id="mosaic-edge">
    <rect width={geometry.width} height={geometry.height} rx="3"/>
  </clipPath>
  if finds.is_empty() {
    <text x={geometry.width / 2.0} y="130">"Every pattern that you discover"</text>
    <text x={geometry.width / 2.0} y="156">"is set here, as a piece of china."</text>
  }
  <g clip-path="url(#mosaic-edge)">
    for shard in @pieces key shard.find.setting { <Piece shard={shard} cup={cup}/> }
  </g>
}

view Piece(shard: Shard, cup: Cup?) {
  live color = match cup {
    some(only) => glaze.of_rhythm(shard.find.rhythm_of(only)).color()
    none => glaze.of_pattern(shard.find.pattern).color()
  }

  <g class="shard">
    <title>{describe(shard.find)}</title>
    <path d={shard.path()} fill="{@color}"/>
    if cup is none and shard.room >= 8.0 {
      <g transform="translate({shard.center.x} {shard.center.y}) scale({min(shard.room / 20.0, 1.0)})">
        <Flower pattern={shard.find.pattern}/>
      </g>
    }
  </g>
}

// There's a petal for each cup, clockwise from the top.
view Flower(pattern: Pattern) {
  for i, rhythm in pattern key i {
    color = glaze.of_rhythm(rhythm).color()
    <ellipse cy="-7" rx="4.2" ry="5.6" transform="rotate({36 + 72 * i})" fill="{color}"/>
  }
  <circle r="3" fill="#fffaf0"/>
}
