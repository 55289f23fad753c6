import extra/sortable/moves { Place }

const gentle = Setting { speed: 170, force: 30 }

// Each step's id is the same as its force.
fn draft_with(count: Int) -> Draft {
  var draft = Draft()
  for force in 0..count { draft.apply(:add(Setting.nearest(120, force))) }
  draft
}

fn forces(draft: Draft) -> List<Int> { draft.tune().steps.map(step => Int(step.setting.force)) }

fn move_before(id: Size, before: Size?) -> Edit {
  somewhere = Place { list: 0, index: 0 }
  :move(Move { id, from: somewhere, to: somewhere, before })
}

test "a new step lasts eight blows, and the tune's length follows its steps" {
  var draft = Draft()
  expect draft.name == "Untitled" and draft.tune().seconds() == 0.0
  draft.apply(:add(Setting { speed: 120, force: 0 }))
  draft.apply(:add(Setting { speed: 240, force: 50 }))
  expect draft.tune().seconds() == 6.0
  draft.apply(:set_blows(0, 1))
  draft.apply(:set_blows(1, 64))
  expect draft.tune().seconds() == 16.5
}

test "an edit finds its step, wherever that has been moved" {
  var draft = draft_with(4)
  draft.apply(move_before(0, none))
  draft.apply(move_before(3, 1))
  expect forces(draft) == [3, 1, 2, 0]
  draft.apply(:remove(2))
  draft.apply(:set_blows(0, 5))
  expect forces(draft) == [3, 1, 0] and draft.rows.map(row => Int(row.step.blows)) == [8, 8, 5]
}

test "an edit to a step that has gone doesn't reach the one that took its place" {
  var draft = draft_with(2)
  draft.apply(:remove(1))
  draft.apply(:add(gentle))
  expect draft.apply(each(Edit.remove(1), :set_blows(1, 3), move_before(1, 0))) fails :missing_step
  expect forces(draft) == [0, 30]
}

test "an edit past a limit is refused, and leaves the draft as it was" {
  var draft = draft_with(32)
  expect draft.apply(:add(gentle)) fails :too_many_steps
  expect draft.apply(:set_blows(0, each(-1, 0, 65))) fails :bad_blows
  expect draft.apply(:rename("")) fails :bad_name
  expect draft.apply(:rename("a".repeat(41))) fails :bad_name
  expect draft == draft_with(32)
}

test "a name may have forty characters of any kind" {
  var draft = Draft()
  character = each("a", " ", "☕", "e\u{301}", "🇬🇧", "👨‍👩‍👧‍👦", "\n")
  draft.apply(:rename(character.repeat(40)))
  expect draft.apply(:rename(character.repeat(41))) fails :bad_name
  expect draft.name == character.repeat(40)
}

test "a saved draft is read back whole, and isn't read if it's past a limit" {
  saved = json.encode(draft_with(3))
  expect json.try_decode<Draft>(saved) == draft_with(3)
  (good, bad) = each((`"blows":8`, `"blows":65`), ("Untitled", ""), (`"id":2`, `"id":3`))
  expect json.try_decode<Draft>(saved.replace(good, bad)) is none
}
