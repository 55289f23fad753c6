// The key to the map's colors, which is also the collection of rhythms that have been found.
import ./china { Portrait }
import ./cups { Cup }
import ./discoveries
import ./player
import ./rhythm { Rhythm }
import ./swatch { Swatch }

table description(rhythm: Rhythm) -> Str {
  :still       => "The shelf never drops faster than the cup can fall."
  :once        => "One hop and one clean chime for every blow."
  :rattle      => "It lands, and bounces before the next blow."
  :limp        => "Two unequal steps, over two blows."
  :waltz       => "A little figure that takes three blows."
  :phrase      => "A tune that takes four, five or six blows."
  :every_other => "Thrown so high that it misses a blow."
  :every_third => "Two whole blows pass without a chime."
  :drift       => "Nearly steady, but the landings wander."
  :clatter     => "Each landing upsets the next."
}

table hint(rhythm: Rhythm) -> Str {
  :still       => "Be a good neighbor."
  :once        => "Give just enough force to lift a cup."
  :rattle      => "Go a little harder, and watch the bouncy cups."
  :limp        => "Go fast and hard, and watch the Celadon."
  :waltz       => "Look around the middle of the map."
  :phrase      => "Go fast, at a little over half force."
  :every_other => "Throw the Stoneware as hard as you can."
  :every_third => "Use full force, at a middling speed."
  :drift       => "It’s rare. Try the Stoneware near 180 and 70%."
  :clatter     => "Give it everything."
}

pub view Book() {
  live count = Rhythm.all.count(rhythm => discoveries.found.has_rhythm(rhythm))

  <section class="book">
    <header>
      <h2>"The rhythm book"</h2>
      <p>
        <b>"{@count} of {Rhythm.all.size} found."</b>
        " Press a cup to go back to where it played that rhythm."
      </p>
    </header>
    <ul>
      for rhythm in Rhythm.all { <Entry rhythm={rhythm}/> }
    </ul>
  </section>
}

view Entry(rhythm: Rhythm) {
  live is_found = discoveries.found.has_rhythm(rhythm)

  <li class={rhythm.name} class.found={@is_found}>
    <h3><Swatch rhythm={rhythm}/>{rhythm.title}</h3>
    <p>
      if @is_found { {description(rhythm)} } else { "Hint: {hint(rhythm)}" }
    </p>
    <div class="players">
      for cup in Cup.all { <Encore cup={cup} rhythm={rhythm}/> }
    </div>
  </li>
}

view Encore(cup: Cup, rhythm: Rhythm) {
  live find = discoveries.found.latest_with(cup, rhythm)

  fn go_back() {
    player.move_control(@find?.setting else return)
    player.start()
  }

  <button
    class="ghost"
    class.playing={@find is not none and discoveries.playing?.rhythm_of(cup) == rhythm}
    aria-label="{cup.title}: {rhythm.title}"
    disabled={@find is none}
    on.click={go_back()}
  >
    <Portrait cup={cup}/>
  </button>
}
