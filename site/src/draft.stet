// A tune as it's written and saved, and the edits that can be made to it.
import json { Json }
import unicode
import extra/sortable/moves { Move }
import ./setting { Setting }
import ./tune { Blows, Name, Step, Tune, longest_name, most_blows, most_steps }

const first_blows = 8

// An edit names its step by `id`, since another tab may have moved the steps meanwhile.
pub data Row is Json { key id: Size, step: Step }

pub type Draft {
  pub readonly name: Name = "Untitled",
  pub readonly rows: List<Row> = [],
  next_id: Size = 0,
}
  claim @rows.size <= most_steps
  // An id isn't used again, even once its step has been removed.
  claim every row in @rows { row.id < @next_id }
  // allow(slow-guard): there are 32 rows at most.
  claim every later in 0..@rows.size {
    every earlier in 0..later { @rows[earlier].id != @rows[later].id }
  }

pub Draft is Json

pub fn Draft.new() -> Draft { Draft {} }

pub fn Draft.of(sent: Tune) -> Draft {
  claim result.tune() == sent

  rows = List.filled_by(sent.steps.size, id => Row { id, step: sent.steps[id] })
  Draft { name: sent.name, rows, next_id: rows.size }
}

pub fn Draft.tune(self) -> Tune { Tune { name: @name, steps: @rows.map(row => row.step) } }

pub fn Draft.with_name(self, name: Name) -> Draft { Draft { ..self, name } }

pub type Edit =
  | rename(Text)
  | add(Setting)
  | set_blows(id: Size, blows: Int)
  | move(Move<Size>)
  | remove(id: Size)

pub type Refusal = bad_name | too_many_steps | bad_blows | missing_step

pub fn Refusal.sentence(self) -> Text {
  match self {
    :bad_name => "A tune’s name takes 1 to {longest_name} characters."
    :too_many_steps => "A tune can’t have more than {most_steps} steps."
    :bad_blows => "A step takes a whole number of blows, from 1 to {most_blows}."
    :missing_step => "That step has been removed in another tab."
  }
}

spec fn is_allowed(change: Edit, rows: [Row]) -> Bool {
  match change {
    :rename(name) => 1 <= unicode.grapheme_count(name) <= 40
    :add(_) => rows.size < 32
    :set_blows(id, blows) => 1 <= blows <= 64 and any row in rows { row.id == id }
    :move(move) => any row in rows { row.id == move.id }
    :remove(id) => any row in rows { row.id == id }
  }
}

spec fn has_made(change: Edit, was: [Row], now: [Row]) -> Bool {
  match change {
    :rename(_) => now == was
    :add(chosen) => now.size == was.size + 1
      and now[..was.size] == was
      and now[was.size].step == Step { setting: chosen, blows: 8 }
    :set_blows(id, blows) => now.size == was.size and every i in 0..was.size {
      now[i].id == was[i].id
        and now[i].step.setting == was[i].step.setting
        and now[i].step.blows == if was[i].id == id { blows } else { was[i].step.blows }
    }
    :move(_) => is_permutation(now, was)
    :remove(id) => any i in 0..was.size { was[i].id == id and now == was.without(i) }
  }
}

pub fn Draft.apply(edit self, change: Edit) {
  // Just what's past a limit is refused, and it changes nothing.
  claim succeeds == is_allowed(change, old @rows)
  claim if fails { identical(self, old self) } else { has_made(change, old @rows, @rows) }
  claim if succeeds {
    @name == if change is :rename(name) { name } else { old @name }
  }

  match change {
    :rename(name) => @name = Name.of(name) else fail Refusal.bad_name
    :add(chosen) => {
      if @rows.size == most_steps { fail Refusal.too_many_steps }
      @rows.push(Row { id: @next_id, step: Step { setting: chosen, blows: first_blows } })
      @next_id += 1
    }
    :set_blows(id, count) => {
      blows = Blows.of(count) else fail Refusal.bad_blows
      at = @position_of(id)
      @rows[at].step.blows = blows
    }
    :move(move) => {
      _ = @position_of(move.id)
      move.apply(edit @rows, row => row.id)
    }
    :remove(id) => _ = @rows.remove(@position_of(id))
  }
}

fn Draft.position_of(self, id: Size) -> Size {
  @rows.find_where(row => row.id == id) else fail Refusal.missing_step
}
