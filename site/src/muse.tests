import ./helpers { tune_of }

test "an invented tune is varied, and isn't mostly rests" {
  for seed in 0..50 {
    melody = invent(tune_of("3-{"0".repeat(26)}"), [], u32(seed)).notes
    expect Set.of(melody).size >= 5 and melody.count(note => note == :rest) <= 8
  }
}
