const rate = 22_050.0

fn peak(samples: [F32]) -> F64 { samples.map(sample => F64(sample).abs()).max() else 0.0 }

// How much of the sound is at this frequency.
fn strength(samples: [F32], hertz: F64) -> F64 {
  var sine = 0.0, cosine = 0.0
  for index, sample in samples {
    angle = tau * hertz * F64(index) / rate
    sine += F64(sample) * angle.sin()
    cosine += F64(sample) * angle.cos()
  }

  sine.hypot(cosine)
}

test "each instrument's A is in tune" {
  (instrument, hertz) = each(
    (Instrument.chimes, 880.0),
    (Instrument.harp, 440.0),
    (Instrument.reed, 440.0),
    (Instrument.bass, 220.0),
  )
  samples = instrument.samples(9, rate)
  for wrong in [0.5, 0.995, 1.005, 2.0] {
    expect strength(samples[..20_000], hertz) > strength(samples[..20_000], hertz * wrong)
  }
}

test "a note starts from silence, is heard without clipping, and dies away" {
  for instrument in Instrument.all {
    samples = instrument.samples(16, rate)
    expect peak(samples[..2]) < 0.02
    expect 0.25 < peak(samples) < 1.0
    expect peak(samples[samples.size - 200..]) < 0.005
  }
}
