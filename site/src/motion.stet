// How one cup moves above its saucer. Everything is a whole number, so a rhythm that repeats does
// so exactly. Speeds are in units of height for each tick, and upward is positive.

pub type Percent = Int where 0 <= it <= 100

// Where a saucer is at the end of a tick, and how fast it moved to get there.
pub data Saucer { height: Int, speed: Int }

// `gravity` is the speed that a falling cup gains in a tick. A landing gives back `bounce` percent
// of its impact, less `grip`, without which a cup would go on making ever smaller bounces.
pub data Physics { gravity: Size, bounce: Percent, grip: Size }

pub data Motion { height: Int = 0, speed: Int = 0, is_seated: Bool = true }

// Whether a cup that fell freely for a tick would still be above its saucer.
pub spec fn clears(cup: Motion, saucer_height: Int, gravity: Int) -> Bool {
  fall = gravity - cup.speed
  drop = cup.height - saucer_height
  drop > fall
}

// Moves the cup on by one tick. If it lands, this returns the speed at which it met the saucer.
pub fn Motion.step(edit self, saucer: Saucer, physics: Physics) -> Size? {
  spec is_clear = clears(old self, saucer.height, physics.gravity)
  spec was_in_air = not old @is_seated and old @height > saucer.height - saucer.speed

  // A cup stays seated until the shelf drops away faster than it can fall.
  claim if old @is_seated { @is_seated == not is_clear }

  // A landing is a cup in the air meeting its saucer, so a cup that never left it has none.
  claim (result is not none) == (was_in_air and not is_clear)

  // Only gravity acts on a cup in the air.
  claim if is_clear {
    not @is_seated and @speed == old @speed - physics.gravity and @height == old @height + @speed
  }

  // A cup never sinks through its saucer, and a seated one never hovers.
  claim @height >= saucer.height
  claim if @is_seated { @height == saucer.height and @speed == saucer.speed }

  // A cup never leaves a landing faster than it arrived.
  claim if result is some(impact) { 0 <= @speed - saucer.speed <= impact }

  // A cup that has just bounced is still on its saucer, and may be too slow to leave it.
  was_touching = @is_seated or @height <= saucer.height - saucer.speed
  @speed -= physics.gravity
  @height += @speed
  if @height > saucer.height {
    @is_seated = false
    return none
  }

  impact = max(saucer.speed - @speed, 0)
  rebound = if was_touching { 0 } else { max(impact * physics.bounce / 100 - physics.grip, 0) }
  @height = saucer.height
  @speed = saucer.speed + rebound
  @is_seated = rebound == 0
  if was_touching { none } else { impact }
}
