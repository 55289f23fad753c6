// Why every Play of a tune lands alike: a settled shelf has forgotten what was playing before.
part of shelf

// Whether two shelves are at the same point of like blows, with their cups moving alike. Their
// clocks, and what they've heard, may differ.
spec fn are_alike(one: Shelf, other: Shelf) -> Bool {
  one.setting == other.setting
    and one.tick % ticks_per_blow == other.tick % ticks_per_blow
    and every i in 0..one.places.size {
      one.places[i].motion == other.places[i].motion
        and one.places[i].saucer.height == other.places[i].saucer.height
    }
}

spec fn ticks_to_go(shelf: Shelf) -> Int { ticks_per_blow - shelf.tick % ticks_per_blow }

// Whether the shelf gets through that many ticks without a panic.
spec fn runs(shelf: Shelf, wanted: Setting, ticks: Int) -> Bool {
  every tick in 0..ticks { stepped(after_ticks(shelf, wanted, tick), wanted) returns _ }
}

// Any two settled shelves are alike as a tune's first blow is struck.
pub proof fn settled_shelves_start_alike(one: Shelf, other: Shelf, first: Setting) {
  require one.is_settled(), runs(one, first, ticks_to_go(one))
  require other.is_settled(), runs(other, first, ticks_to_go(other))
  claim are_alike(
    after_ticks(one, first, ticks_to_go(one)),
    after_ticks(other, first, ticks_to_go(other)),
  )

  stays_still(one, first, ticks_to_go(one))
  stays_still(other, first, ticks_to_go(other))
}

// From then on, so long as they're given the same blows, the same cups land in each tick, and that
// tick comes just as long after the first blow.
pub proof fn like_shelves_land_alike(one: Shelf, other: Shelf, wanted: Setting, ticks: Int) {
  spec (later, other_later) = (after_ticks(one, wanted, ticks), after_ticks(other, wanted, ticks))

  require are_alike(one, other), runs(one, wanted, ticks), runs(other, wanted, ticks)

  claim are_alike(later, other_later) and later.time - one.time == other_later.time - other.time
  claim every i in 0..later.places.size {
    lands(later.places[i], next_swing(later))
      == lands(other_later.places[i], next_swing(other_later))
  }

  if ticks > 0 {
    like_shelves_land_alike(one, other, wanted, ticks - 1)
    a_tick_keeps_them_alike(
      after_ticks(one, wanted, ticks - 1),
      after_ticks(other, wanted, ticks - 1),
      wanted,
    )
  }
}

proof fn a_tick_keeps_them_alike(one: Shelf, other: Shelf, wanted: Setting) {
  require are_alike(one, other)
  claim if stepped(one, wanted) returns next and stepped(other, wanted) returns other_next {
    are_alike(next, other_next) and next.time - one.time == other_next.time - other.time
  }
}

// Whether `later` is some ticks on from a settled shelf, up to its next blow, and nothing has
// moved.
spec fn is_still(shelf: Shelf, later: Shelf, wanted: Setting, ticks: Int) -> Bool {
  later.tick == shelf.tick + ticks
    and later.setting == (if ticks == ticks_to_go(shelf) { wanted } else { shelf.setting })
    and every place in later.places { place.motion == Motion {} }
}

proof fn stays_still(shelf: Shelf, wanted: Setting, ticks: Int) {
  require shelf.is_settled(), 0 <= ticks <= ticks_to_go(shelf), runs(shelf, wanted, ticks)
  claim is_still(shelf, after_ticks(shelf, wanted, ticks), wanted, ticks)

  if ticks > 0 {
    stays_still(shelf, wanted, ticks - 1)
    a_tick_leaves_it_still(after_ticks(shelf, wanted, ticks - 1), wanted)
  }
}

proof fn a_tick_leaves_it_still(shelf: Shelf, wanted: Setting) {
  require shelf.is_settled()
  claim if stepped(shelf, wanted) returns next { is_still(shelf, next, wanted, 1) }
}
