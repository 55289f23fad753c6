// How far the driver has got through a tune. It goes by blows, so no clock or frame can hurry it.
import ./draft { Draft, Row }
import ./setting { Setting, Speed, fastest }

// The blow that's under way. At :called it's still the one from before "Play", at :waiting it has
// no force, and at :playing it's the step's `blow`th.
pub type Stage = called | waiting | playing(step: Size, blow: Size)

// It has its own copy of the tune, as it was at "Play", so it plays on whatever becomes of that.
pub type Performance {
  pub readonly draft: Draft,
  pub readonly stage: Stage = :called,
  pub readonly is_paused: Bool = false,
  lull: Setting,
}
  claim @draft.rows.size > 0
  claim if @stage is :playing(at, blow) {
    at < @draft.rows.size and 1 <= blow <= @draft.rows[at].step.blows
  }
  // The wait has no force, and is never one hold with the first step.
  claim @lull.force == 0 and @lull != @draft.rows[0].step.setting

// The wait keeps the driver's `speed`. An empty tune can't be played.
pub fn Performance.of(draft: Draft, speed: Speed) -> Performance? {
  claim (result is none) == draft.rows.is_empty()
  claim if result is some(it) {
    it.draft == draft and it.stage is :called and not it.is_paused
  }

  first = try draft.rows.first()
  var lull = Setting { speed, force: 0 }

  // Otherwise the wait would count toward naming a rest that opens the tune.
  if lull == first.step.setting {
    lull.speed = if speed == fastest { speed - 1 } else { speed + 1 }
  }

  Performance { draft, lull }
}

pub fn Performance.switch_pause(edit self) { @is_paused = not @is_paused }

pub fn Performance.is_waiting(self) -> Bool { @stage is not :playing(_, _) }

pub fn Performance.setting(self) -> Setting {
  if @stage is :playing(at, _) { @draft.rows[at].step.setting } else { @lull }
}

// Every blow of the steps, one after another.
pub spec fn written_out(rows: [Row]) -> [Setting] {
  rows.flat_map(row => range_list(0, row.step.blows).map(_ => row.step.setting))
}

// How many blows of this pass have been struck, counting the one that's under way.
pub spec fn struck(now: Performance) -> Int {
  if now.stage is :playing(at, blow) { written_out(now.draft.rows[..at]).size + blow } else { 0 }
}

// Whether `now` is one blow on from `was`. Only the last blow of all can lead to none.
pub spec fn follows(
  was: Performance,
  now: Performance?,
  is_settled: Bool,
  is_looping: Bool,
) -> Bool {
  blows = written_out(was.draft.rows)
  next = now else return struck(was) == blows.size and not is_looping
  next.draft == was.draft
    and next.is_paused == was.is_paused
    and next.stage is not :called
    and if was.stage is :called or (was.stage is :waiting and not is_settled) {
      next.stage is :waiting and next.setting().force == 0
    } else {
      struck(next) == (if struck(was) == blows.size and is_looping { 1 } else { struck(was) + 1 })
        and 1 <= struck(next) <= blows.size
        and next.setting() == blows[struck(next) - 1]
    }
}

// Where the next blow will take it, or none if the tune ends there.
pub fn Performance.next(self, is_settled: Bool, is_looping: Bool) -> Performance? {
  claim follows(self, result, is_settled, is_looping)

  stage: Stage = match @stage {
    :called => :waiting
    :waiting => if is_settled { :playing(0, 1) } else { :waiting }
    :playing(at, blow) if blow < @draft.rows[at].step.blows => :playing(at, blow + 1)
    :playing(at, _) if at + 1 < @draft.rows.size => :playing(at + 1, 1)
    :playing(_, _) => if is_looping { :playing(0, 1) } else { return none }
  }

  // A step's blows come straight after those of the steps before it.
  if stage is :playing(at, _) {
    spec rows = @draft.rows
    prove written_out(rows)
      == written_out(rows[..at]) + written_out([rows[at]]) + written_out(rows[at + 1..])
  }

  Performance { ..self, stage }
}
