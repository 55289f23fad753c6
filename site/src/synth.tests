// How much of one frequency there is in a sound's first fifth of a second.
fn amount_of(frequency: F64, samples: [F32]) -> F64 {
  var along = 0.0, across = 0.0
  for i, sample in samples[..8820] {
    angle = tau * frequency * F64(i) / 44100.0
    along += F64(sample) * angle.cos()
    across += F64(sample) * angle.sin()
  }

  (along * along + across * across).sqrt()
}

test "each cup rings at its own pitch" {
  cup = Cup.all[each(0..5)]
  samples = chime(cup)
  for other in Cup.all {
    expect other == cup or amount_of(cup.pitch, samples) > 10.0 * amount_of(other.pitch, samples)
  }
}

test "a sound is loud enough, doesn't clip, and starts and ends without a click" {
  for samples in Cup.all.map(cup => chime(cup)) + [thud()] {
    expect samples.any(sample => sample.abs() > 0.4) and samples.all(sample => sample.abs() < 1.0)
    expect samples[0] == 0.0 and samples[samples.size - 1].abs() < 0.001
  }
}
