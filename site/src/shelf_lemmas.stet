// Why each cup's record keeps up with the landings that the shelf reports.
part of shelf

proof fn a_landing_adds_one_slot(earlier: [Landing], landing: Landing) {
  claim every cup: Cup {
    every blow: Int {
      slots_of(earlier + [landing], cup, blow)
        == slots_of(earlier, cup, blow)
          + if landing.cup == cup and blow_of(landing) == blow { [slot_of(landing)] } else { [] }
    }
  }
}

proof fn a_blow_starts_a_bar(was: Place, now: Place, landings: [Landing], since: Int, blow: Int) {
  spec bars = was.listener.bars

  require has_heard(was, landings, since, blow - 1)
  require every landing in landings { 0 < landing.tick <= blow * ticks_per_blow }
  require now.cup == was.cup, now.bar.landings.is_empty()

  claim if now.listener.bars.is_empty() { has_heard(now, landings, blow, blow) }
  claim if now.listener.bars == bars[if bars.size < 30 { 0 } else { 1 }..] + [was.bar] {
    has_heard(now, landings, since, blow)
  }
}
